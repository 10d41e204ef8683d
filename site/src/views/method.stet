// Explains how a bike comes to be suspect.
import widgets/dialog
import ../rules/evidence { longest_quick_return, most_points_per_rider }
import ../study
import ../words
import ./bicycle { Bicycle }

pub view Method() {
  var is_open = false

  <button class="ghost" on.click={@is_open = true}>"How it works"</button>
  if @is_open {
    <dialog.Dialog
      class="method stack"
      aria-label="How a bike becomes suspect"
      on.close={@is_open = false}
    >
      <h2 class="row" tabindex="-1" autofocus>
        <Bicycle is_flat={true} has_rider={false}/>"How a bike becomes suspect"
      </h2>
      <Steps/>
      <footer class="row"><button class="end" on.click={@is_open = false}>"Close"</button></footer>
    </dialog.Dialog>
  }
}

view Steps() {
  <p>
    <b>"It's passed over. "</b>
    "That's when a rider takes another bike from the station where it stands. If nobody comes, "
    "nothing counts, however long it waits."
  </p>
  <p>
    <b>"Each pass is weighed. "</b>
    "One point is as unlucky as losing a coin toss. So losing to the only other bike is 1 point, "
    "and being one of ten is 0.15. It's less in a dock that riders seldom choose, and "
    "nothing if the bike that was taken wasn't known to be there. A bike with no recorded dock "
    "is weighed as if it stood in the station's average one."
  </p>
  <p>
    <b>"It's brought straight back. "</b>
    "A ride that's back at the same station within {words.duration(longest_quick_return)} "
    "adds {most_points_per_rider} points."
  </p>
  <p>
    <b>"The points reach {study.strictness.points}. "</b>
    "They start over at each proper ride, when the crew logs it as mended or sound, and when a van "
    "takes the bike to a depot, which is any place that no trip uses."
  </p>
  <p>
    <b>"A lock holds the count. "</b>
    "While the crew's log has a bike locked, it keeps its points, but it isn't passed over, isn't "
    "one of the choices and isn't stock."
  </p>
  <p>
    <b>"A sighting ends a gap. "</b>
    "Nothing counts against a bike in a gap. Once the crew logs it as seen, it stands at that "
    "station, and keeps its points and any lock."
  </p>
  <p class="muted">
    "A suspect is worth a look, and isn't certain to be broken. A bike that was locked or "
    "taken away with no record can look just the same."
  </p>
}
