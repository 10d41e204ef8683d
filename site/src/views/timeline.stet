// The timeline, with its axis and the controls that zoom it.
import widgets/tabs
import ../chart/dock_rows { most_marked_riders, riders_in }
import ../chart/shapes { percent }
import ../chart/ticks { ticks_of }
import ../focus { Chart }
import ../rules/journey { day, hour, minute }
import ../words
import ./city_chart { CityChart }
import ./dock_chart { DockChart }
import ./followed { FollowedRow }

table Zoom | label: Str | length: Int {
  one_week | "Week"     | 7 * day
  one_day  | "Day"      | day
  one_hour | "Hour"     | hour
  minutes  | "10 min"   | 10 * minute
}

pub view Timeline() {
  <section class="panel timeline" aria-label="Timeline">
    <header>
      <tabs.Tabs
        id="charts"
        aria-label="Charts"
        items={Chart.all}
        selected={focus.chart}
        on.select={focus.show_chart(value)}
      >
        view label(chart) {
          if chart == :city { "All stations" } else { "Docks at {focus.cursor.station}" }
        }
      </tabs.Tabs>
      <ZoomButtons/>
    </header>
    <Axis/>
    <FollowedRow/>
    <tabs.Panel id="charts" class="scroller">
      if focus.chart == :city { <CityChart/> } else { <DockChart/> }
    </tabs.Panel>
    <footer>
      <Legend/>
      <small class="muted">
        "Click to choose a moment. Drag to move. Pinch, double-click or Ctrl-scroll to zoom. "
        "With the keys, Left and Right move, + and - zoom, and Enter chooses the middle."
      </small>
    </footer>
  </section>
}

view ZoomButtons() {
  <div class="segmented" role="group" aria-label="Zoom">
    <button class="small" aria-pressed={focus.shown.is_whole()} on.click={focus.show_season()}>
      "Season"
    </button>
    for zoom in Zoom.all {
      <button
        class="small"
        aria-pressed={focus.shown.length() == zoom.length and not focus.shown.is_whole()}
        on.click={focus.zoom_to(zoom.length)}
      >
        {zoom.label}
      </button>
    }
  </div>
}

view Axis() {
  // A period that needs two lines breaks at its dash.
  period = words.period(focus.shown.start(), focus.shown.end())
  (from, until) = period.cut_text(" – ")

  <div class="lane axis">
    <p class="period">"{from} – "<span>{until else ""}</span></p>
    <div class="track">
      for tick in ticks_of(focus.shown) {
        <span
          class="tick"
          class.minor={tick.is_minor}
          style.left="{percent(focus.shown, tick.at)}%"
        >
          {tick.label}
        </span>
      }
    </div>
  </div>
}

view Legend() {
  live riders = focus.station.map(station => riders_in(focus.shown, station).size) else 0

  <ul class="legend">
    <li><i class="key-bike"></i>"Standing"</li>
    <li><i class="key-suspect"></i>"Suspect"</li>
    <li><i class="key-lock"></i>"Locked"</li>
    if focus.chart == :city {
      <li><i class="key-hollow"></i>"Only looked stocked"</li>
    } else if @riders > most_marked_riders {
      <li class="muted">"Zoom in to see each rider"</li>
    } else {
      <li><i class="key-pickup"></i>"Taken"</li>
      <li><i class="key-pass"></i>"Passed over"</li>
    }
    if focus.chart == :docks or focus.bike_name is not none {
      <li><i class="key-quick-return"></i>"Quick return"</li>
      <li><i class="key-gap"></i>"Gap"</li>
    }
    if focus.bike_name is not none {
      <li><i class="key-ride"></i>"Ride"</li>
      <li><i class="key-van"></i>"Van"</li>
      <li><i class="key-entry"></i>"Crew's entry"</li>
    }
  </ul>
}
