// A row for each station, showing how many bikes stood there.
import ../chart/frame { chart_width }
import ../chart/shapes { Stretch, area, bars }
import ../focus
import ../rules/stock { Level }
import ../study
import ../words
import ./followed { FollowedThread }
import ./surface { Surface, Tap }

pub view CityChart() {
  <div class="rows city">
    for name in study.station_names row_height 28 { <StationRow name={name}/> }
    <FollowedThread/>
    <Surface
      label="Timeline of all stations"
      rows={study.station_names.size}
      on.tap={choose(value)}
    />
  </div>
}

fn choose(tap: Tap) {
  station = tap.row.map(row => study.station_names[row]) else focus.cursor.station
  focus.point_at(station, tap.at)
}

view StationRow(name: Str) {
  live stock = study.stocks.get(name)
  live most = max(@stock?.levels.map(level => level.standing + level.locked).max() else 1, 1)
  live has_locks = @stock?.levels.any(level => level.locked > 0) else false
  live hollows = @stock?.hollows.map(one => Stretch { start: one.start, end: one.end }) else []
  live hollow_time = @stock?.hollow_time() else 0

  <div class="lane" class.chosen={focus.cursor.station == name} data-station={name}>
    <div class="lane-name">
      <button class="link" data-tip="See the docks at {name}" on.click={focus.show_station(name)}>
        {name}
      </button>
      if @hollow_time > 0 {
        <small class="hollow-total" data-tip="Hours this season when it only looked stocked">
          "{words.hours(@hollow_time)} h"
        </small>
      }
    </div>
    if @stock is some(stock) {
      <svg
        class="upward"
        viewBox="0 0 {chart_width} {@most}"
        preserveAspectRatio="none"
        aria-hidden="true"
      >
        <path class="standing" d={area(focus.shown, stock.levels, level => level.standing)}/>
        <path class="hollow" d={bars(focus.shown, @hollows)}/>
        <path class="doubtful" d={area(focus.shown, stock.levels, level => level.suspect)}/>
        if @has_locks { <path class="locked-stock" d={locked_band(stock.levels)}/> }
      </svg>
    }
  </div>
}

// The locked bikes are drawn above the rest, between these two outlines.
fn locked_band(levels: [Level]) -> Text {
  area(focus.shown, levels, level => level.standing + level.locked)
    + area(focus.shown, levels, level => level.standing)
}
