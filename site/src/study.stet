// The season that's open, and what has been found in it.
import ./rules/evidence { Strictness }
import ./rules/season { analyze }
import ./rules/stock { stocks_of }
import ./sample/simulation

pub var current = Frozen.of(analyze(simulation.run_season(simulation.usual_seed).journeys))
pub var strictness = Strictness.balanced

pub live suspects = @current.suspects(@strictness)
pub live stocks = stocks_of(@current.value, @suspects)
pub live station_names = @stocks.keys().sorted_by(name => name.lower_ascii())
