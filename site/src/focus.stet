// What the person is looking at: a stretch of time, a bike, and one moment at one station.
import page
import ./chart/berths { layout_of }
import ./chart/frame { Frame }
import ./rules/bike { Spell }
import ./rules/entry { Entry }
import ./rules/journey { hour }
import ./rules/season { Gap }
import ./study

const replay_pace = 800ms

// A replay that starts after the last rider first goes back by this many.
const replay_rewind = 40

// Several riders may leave in one second, so `pickup` says which of the station's is meant.
pub data Cursor { station: Text, at: Int, pickup: Int? }

pub type Chart = city | docks

pub var chart = Chart.city
pub var shown = whole_season()
pub var cursor = first_cursor()
pub var bike_name: Text? = study.suspects.first()?.bike
pub var is_replaying = false

pub live station = study.current.stations.get(@cursor.station)
pub live layout = @station.map(one => layout_of(one))
pub live previous_pickup = existing_pickup((@cursor.pickup else pickups_before(@cursor.at)) - 1)

pub live next_pickup =
  existing_pickup(@cursor.pickup.map(one => one + 1) else pickups_before(@cursor.at))

fn pickups_before(at: Int) -> Int {
  @station?.pickups.all.partition_point(one => one.at < at) else 0
}

fn existing_pickup(position: Int) -> Int? { @station?.pickups.all.get(position).map(_ => position) }

fn whole_season() -> Frame { Frame(study.current.start, study.current.end) }

// A season opens on its chief suspect being refused.
fn first_cursor() -> Cursor {
  if study.suspects.first() is some(spell) { return cursor_at(spell.refused_in, spell.refused_at) }
  cursor_at(study.station_names.first() else "", whole_season().time_at(0.5))
}

fn cursor_at(name: Str, wanted: Int) -> Cursor {
  at = max(min(wanted, study.current.end - 1), study.current.start)
  pickup = study.current.stations.get(name)?.pickups.all.find_where(one => one.at == at)
  Cursor { station: name, at, pickup }
}

pub fn start_over() {
  @chart = :city
  @shown = whole_season()
  @cursor = first_cursor()
  @is_replaying = false
  @bike_name = study.suspects.first()?.bike
}

pub fn pan_and_zoom(from: F64, to: F64, scale: F64) { @shown.pan_and_zoom(from, to, scale) }

pub fn zoom_to(length: Int) {
  middle = if @shown.has(@cursor.at) { @cursor.at } else { @shown.time_at(0.5) }
  @shown.show(middle - length / 2, middle + length / 2)
}

pub fn show_season() { @shown = @shown.whole() }

pub fn point_at(name: Str, at: Int) {
  @cursor = cursor_at(name, at)
  @is_replaying = false
}

pub fn choose_bike(name: Text?) { @bike_name = name }

pub fn show_chart(chosen: Chart) { @chart = chosen }

pub fn show_station(name: Str) {
  @chart = :docks
  point_at(name, @cursor.at)
}

pub fn show_spell(spell: Spell) {
  @chart = :docks
  @bike_name = spell.bike
  point_at(spell.refused_in, spell.refused_at)
  show_around(spell.start, spell.end)
}

pub fn show_hollow(name: Str, start: Int, end: Int) {
  @chart = :docks
  point_at(name, (start + end) / 2)
  show_around(start, end)
}

pub fn show_gap(gap: Gap) {
  @chart = :city
  @bike_name = gap.bike
  point_at(gap.span.from.station, (gap.span.start + gap.span.end) / 2)
  show_around(gap.span.start, gap.span.end)
}

pub fn show_entry(entry: Entry) {
  history = study.current.bikes.get(entry.bike)?.history else return
  span = history.span_at(entry.at) else history.spans[0]
  @bike_name = entry.bike
  point_at(span.from.station, entry.at)
  show_around(@cursor.at - 6 * hour, @cursor.at + 6 * hour)
}

pub fn show_bike(name: Str) {
  if study.current.bikes.get(name)?.worst_spell() is some(spell) {
    show_spell(spell)
  } else {
    @bike_name = name
    show_around(study.current.start, study.current.end)
  }
}

fn show_around(start: Int, end: Int) {
  margin = (end - start) / 5
  @shown.show(start - margin, end + margin)
  if page.rect("#scene") is some(box) and not (0.0 <= box.y < F64(Window.size().1) / 2.0) {
    Window.scroll_to("scene")
  }
}

pub fn step_to(pickup: Int?) {
  position = pickup else return
  at = @station?.pickups.all.get(position)?.at else return
  @cursor = Cursor { station: @cursor.station, at, pickup: position }
  if not @shown.has(at) { @shown.center_on(at) }
}

pub fn toggle_replay() {
  @is_replaying = not @is_replaying
  if @is_replaying {
    step_to(@next_pickup else max(pickups_before(@cursor.at) - replay_rewind, 0))
  }
}

task replay {
  run while @is_replaying

  while @next_pickup is not none {
    await sleep(replay_pace)
    step_to(@next_pickup)
  }

  @is_replaying = false
}
