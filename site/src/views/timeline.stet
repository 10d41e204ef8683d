// The timeline, with its axis and the controls that zoom it.
import ../chart/shapes { percent }
import ../chart/ticks { ticks_of }
import ../focus
import ../rules/journey { day, hour, minute }
import ../words
import ./city_chart { CityChart }

table Zoom | label: Str | length: Int {
  one_week | "Week"     | 7 * day
  one_day  | "Day"      | day
  one_hour | "Hour"     | hour
  minutes  | "10 min"   | 10 * minute
}

pub view Timeline() {
  <section class="panel timeline" aria-label="Timeline">
    <header>
      <ZoomButtons/>
    </header>
    <Axis/>
    <div class="scroller"><CityChart/></div>
    <footer>
      <ul class="legend">
        <li><i class="key-bike"></i>"Bikes standing"</li>
        <li><i class="key-suspect"></i>"Suspects"</li>
        <li><i class="key-hollow"></i>"Only looked stocked"</li>
      </ul>
      <small class="muted">"Drag to move. Pinch, double-click or Ctrl-scroll to zoom."</small>
    </footer>
  </section>
}

view ZoomButtons() {
  <div class="segmented" role="group" aria-label="Zoom">
    <button class="small" aria-pressed={focus.shown.is_whole()} on.click={focus.show_season()}>
      "Season"
    </button>
    for zoom in Zoom.all {
      <button
        class="small"
        aria-pressed={focus.shown.length() == zoom.length}
        on.click={focus.zoom_to(zoom.length)}
      >
        {zoom.label}
      </button>
    }
  </div>
}

view Axis() {
  <div class="lane axis">
    <p class="period">{words.period(focus.shown.start(), focus.shown.end())}</p>
    <div class="track">
      for tick in ticks_of(focus.shown) {
        <span
          class="tick"
          class.minor={tick.is_minor}
          style.left="{percent(focus.shown, tick.at)}%"
        >
          {tick.label}
        </span>
      }
    </div>
  </div>
}
