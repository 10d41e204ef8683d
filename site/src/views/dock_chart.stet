// One station, with a row for each dock and a bar for each bike that stood in it.
import ../chart/dock_rows { DockRow, dock_rows_of, snapped }
import ../chart/shapes { Stretch, bars }
import ../focus
import ../study
import ./surface { Surface, Tap }
import ./track { Track }

// The rows for hollow hours and for gaps come before the docks.
const heading_rows = 2

live stock = study.stocks.get(focus.cursor.station)
live hollows = @stock?.hollows.map(one => Stretch { start: one.start, end: one.end }) else []
live station_name = focus.cursor.station

live gaps = study.gaps
  .filter(gap => gap.span.from.station == @station_name or gap.span.to.station == @station_name)
  .map(gap => Stretch { start: gap.span.start, end: gap.span.end })

pub view DockChart() {
  live rows = if focus.station is some(station) and focus.layout is some(layout) {
    dock_rows_of(focus.shown, station, layout, @stock?.stands else [])
  } else {
    List<DockRow>()
  }

  <div class="rows docks">
    <div class="lane">
      <div class="lane-name muted"><span>"Only looked stocked"</span></div>
      <Track><path class="hollow" d={bars(focus.shown, @hollows)}/></Track>
    </div>
    <div class="lane">
      <div class="lane-name muted"><span>"Gaps to or from here"</span></div>
      <Track><path class="gap" d={bars(focus.shown, @gaps)}/></Track>
    </div>
    for i, row in @rows key i { <DockLane row={row}/> }
    <Surface label="Timeline of docks" rows={heading_rows + @rows.size} on.tap={choose(value)}/>
  </div>
}

view DockLane(row: DockRow) {
  <div class="lane" data-dock={row.name}>
    <div class="lane-name">
      <span>
        if row.name is some(name) { "Dock {name}" } else { "Dock not recorded" }
      </span>
      if row.is_unpopular { <small class="muted wide-only">"unpopular"</small> }
    </div>
    <Track labels={row.labels}>
      <path class="stay" d={row.stays}/>
      <path class="suspect-stay" d={row.suspects}/>
      <path class="lock" d={row.locks}/>
      <path class="pass" d={row.passes}/>
      <path class="pickup" d={row.pickups}/>
      <path class="quick-return" d={row.quick_returns}/>
    </Track>
  </div>
}

fn choose(tap: Tap) {
  station = focus.station else return
  if tap.row is some(row)
      and focus.layout?.berths.get(row - heading_rows)?.stay_at(tap.at) is some(stay) {
    focus.choose_bike(stay.bike)
  }

  focus.point_at(station.name, snapped(focus.shown, station, tap.at))
}
