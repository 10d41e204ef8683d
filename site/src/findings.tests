import ./rules/drawn { Turns, draw_season }
import ./rules/fixtures { ride, shuttle }
import ./rules/journey { minute }
import ./rules/season { analyze }
import ./rules/stock { stocks_of }

test "a bike's row adds up all its spells, and gives the points of the worst" {
  first = shuttle("B", "Pier", 10, 2)
    + [ride("A", "Pier", 50, "Pier", 51), ride("A", "Pier", 60, "Pier", 70)]
  second = shuttle("B", "Pier", 100, 9) + [ride("A", "Pier", 300, "Pier", 310)]
  last = [ride("A", "Pier", 400, "Pier", 401)]
  season = analyze(first + second + last + [ride("A", "Mill", 0, "Pier", 5)])
  expect season.bikes.get("A").map(bike_row)
    == BikeRow { name: "A", rides: 5, passes: 11, quick_returns: 2, gaps: 0, points: 9 }
}

test "a hollow stretch is one row, which names every suspect that stood there" {
  tries = ["Z", "A"].flat_map(bike => List.filled_by(4, i => ride(bike, "Pier", i, "Pier", i)))
  season = analyze(tries + [ride("B", "Mill", 50, "Pier", 60), ride("B", "Pier", 70, "Mill", 100)])
  rows = hollow_rows(stocks_of(season, season.suspects(:balanced)))
  expect rows.map(row => "{row.station} {row.start / minute} {row.length / minute} {row.bikes}")
    == ["Pier 0 60 A, Z", "Pier 70 30 A, Z"]
}

test "the depots and their moves match those from the rows that were kept" (
  seed: Int,
  turns: Turns,
) {
  journeys = draw_season(seed, turns).journeys
  season = analyze(journeys)
  rows = depot_rows(season)
  for place in ["Mill", "Pier", "Shop"] {
    touching = journeys.filter(one => one.from.station == place or one.to.station == place)
    moves = touching.size - season.clashes.count(clash => touching.has(clash.journey))
    is_depot = moves > 0 and touching.all(one => one.carrier == :van)
    expect rows.filter(row => row.name == place).map(row => row.moves)
      == if is_depot { [moves] } else { List<Int>() }
  }
}
