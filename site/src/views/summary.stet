// The season's main figures.
import ../study
import ../words

pub view Summary() {
  live rides = study.current.bikes.map((_, bike) => bike.rides()).sum()
  live still_out = study.suspects.count(spell => spell.outcome == :waiting)
  live hollow_time = study.stocks.map((_, stock) => stock.hollow_time()).sum()

  <ul class="summary">
    <li class="of-suspects">
      <b>"{@still_out}"</b> if @still_out == 1 {
        " suspect still out"
      } else {
        " suspects still out"
      }
    </li>
    <li class="of-hollows"><b>{words.hours(@hollow_time)}</b>" hours only looked stocked"</li>
    <Figure count={@rides} one="ride" many="rides"/>
    <Figure count={study.current.bikes.size} one="bike" many="bikes"/>
    <Figure count={study.stocks.size} one="station" many="stations"/>
    <Figure count={study.current.depots.size} one="depot" many="depots"/>
    <Figure count={study.gaps.size} one="gap" many="gaps"/>
    if study.rows_left_out > 0 {
      <Figure count={study.rows_left_out} one="row left out" many="rows left out"/>
    }
  </ul>
}

view Figure(count: Int, one: Str, many: Str) {
  <li><b>{count.with_commas()}</b>" {if count == 1 { one } else { many }}"</li>
}
