// The season that's open, and what has been found in it.
import extra/text_order
import ./files/combining { combine }
import ./files/sheet { Sheet, SkippedRow }
import ./rules/evidence { Strictness }
import ./rules/season { Season, analyze }
import ./rules/stock { stocks_of }
import ./sample/simulation

pub data Source { name: Text, skipped: List<SkippedRow> }

pub var current = Frozen.of(sample())
pub var sources: List<Source> = []
pub var strictness = Strictness.balanced

// Views use this as a key, so that one season's searches and filters aren't applied to the next.
pub var seasons_opened = 1

pub live is_sample = @sources.is_empty()
pub live suspects = @current.suspects(@strictness)
pub live uncleared = @suspects.filter(spell => not spell.is_cleared())
pub live gaps = @current.gaps()
pub live stocks = stocks_of(@current.value, @suspects)
pub live station_names = @stocks.keys().sorted_by(name => text_order.sort_key(name))

pub live rows_left_out =
  @current.clashes.size + @current.strays.size + @sources.sum(source => source.skipped.size)

fn sample() -> Season {
  town = simulation.run_season(simulation.usual_seed)
  analyze(town.journeys, [], town.entries)
}

pub fn open_sample() {
  @current = Frozen.of(sample())
  @sources = []
  @seasons_opened += 1
}

pub fn open_sheets(sheets: [Sheet]) {
  // Every row reaches the analysis, even one that's incomplete.
  claim before analyze(journeys, fragments, entries) {
    journeys == combine(sheets).journeys
      and fragments == combine(sheets).fragments
      and entries == combine(sheets).entries
  }

  records = combine(sheets)
  @current = Frozen.of(analyze(records.journeys, records.fragments, records.entries))
  @sources = sheets.map(one => Source { name: one.name, skipped: one.skipped })
  @seasons_opened += 1
}

pub fn set_strictness(chosen: Strictness) { @strictness = chosen }
