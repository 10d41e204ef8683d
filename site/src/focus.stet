// What the person is looking at: a stretch of time, a bike, and one moment at one station.
import ./chart/frame { Frame }
import ./rules/bike { Spell }
import ./study

pub data Cursor { station: Text, at: Int }

pub var shown = whole_season()
pub var cursor = first_cursor()
pub var bike_name: Text? = study.suspects.first()?.bike

fn whole_season() -> Frame { Frame(study.current.start, study.current.end) }

// A season opens on its chief suspect being refused.
fn first_cursor() -> Cursor {
  if study.suspects.first() is some(spell) { return cursor_at(spell.refused_in, spell.refused_at) }
  cursor_at(study.station_names.first() else "", whole_season().time_at(0.5))
}

fn cursor_at(station: Str, at: Int) -> Cursor {
  Cursor { station, at: max(min(at, study.current.end - 1), study.current.start) }
}

pub fn start_over() {
  @shown = whole_season()
  @cursor = first_cursor()
  @bike_name = study.suspects.first()?.bike
}

pub fn follow(from: F64, to: F64, scale: F64) { @shown.follow(from, to, scale) }

pub fn zoom_to(length: Int) {
  middle = if @shown.has(@cursor.at) { @cursor.at } else { @shown.time_at(0.5) }
  @shown.show(middle - length / 2, middle + length / 2)
}

pub fn show_season() { @shown = @shown.whole() }

pub fn point_at(station: Str, at: Int) { @cursor = cursor_at(station, at) }

pub fn choose_bike(name: Text?) { @bike_name = name }

pub fn show_spell(spell: Spell) {
  @bike_name = spell.bike
  @cursor = cursor_at(spell.refused_in, spell.refused_at)
  show_around(spell.start, spell.end)
}

fn show_around(start: Int, end: Int) {
  margin = (end - start) / 5
  @shown.show(start - margin, end + margin)
}
