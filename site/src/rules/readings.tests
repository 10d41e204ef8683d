// Short ways to read a season's findings in tests.
import ./evidence { Strictness }
import ./journey { minute }
import ./season { Season }
import ./stock { stocks_of }

// A bike's passes, and the points of its worst spell.
pub fn tally(season: Season, name: Str) -> (Int, Int) {
  bike = season.bikes.get(name) else panic("no such bike")
  (bike.passes(), bike.worst_spell()?.evidence.points() else 0)
}

// The suspects, and the minutes that only looked stocked.
pub fn verdict(season: Season, strictness: Strictness = :balanced) -> (Text, Int) {
  suspects = season.suspects(strictness)
  hollow_time = stocks_of(season, suspects).values().sum(stock => stock.hollow_time())
  (suspects.map(spell => "{spell.bike} {spell.outcome.label}").join(", "), hollow_time / minute)
}
