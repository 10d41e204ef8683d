import ../rules/entry { Event }
import ../rules/journey { Journey, Place }
import ../rules/season { analyze }

// The simulation knows which bikes broke, and the analysis sees only their trips.
test "the bikes that really broke are found, and no others" {
  set_time_limit(120s)
  town = run_season(each(usual_seed, 101, 102))
  season = analyze(town.journeys)
  suspects = season.suspects(:balanced)
  expect season.clashes.is_empty() and town.breakdowns.size >= 10
  for spell in suspects {
    expect town.breakdowns.any(broke => broke.bike == spell.bike and broke.at == spell.start)
  }

  // A bike that broke in the last few days may not have been passed over enough yet.
  for broke in town.breakdowns.filter(one => one.at < closing - 7 * day) {
    // If the van moved it and logged nothing, it was in a gap, where nothing counts against it.
    bike = season.bikes.get(broke.bike) else panic("a bike breaks on a ride")
    if bike.gaps().any(gap => gap.start == broke.at) { continue }
    expect suspects.any(spell => broke.bike == spell.bike and broke.at == spell.start)
  }
}

test "the sample's log has every event but seen, is all used, and accuses no sound bike" {
  set_time_limit(120s)
  town = run_season(usual_seed)
  season = analyze(town.journeys, [], town.entries)
  expect Event.all.all(event => event == :seen or town.entries.any(entry => entry.event == event))
  expect season.strays.is_empty()
  suspects = season.suspects(:balanced)
  expect suspects.any(spell => spell.outcome == :mended)
  for spell in suspects {
    expect town.breakdowns.any(broke => broke.bike == spell.bike and broke.at == spell.start)
  }
}

test "with no to_dock, the sample's four suspects are still out, and no sound bike is accused" {
  set_time_limit(120s)
  town = run_season(usual_seed)
  journeys = town.journeys.map(one => Journey { ..one, to: Place { station: one.to.station } })
  suspects = analyze(journeys, [], town.entries).suspects(:balanced)
  expect suspects.filter(spell => spell.outcome == :waiting).map(spell => spell.bike).sorted()
    == ["103", "241", "247", "397"]
  for spell in suspects {
    expect town.breakdowns.any(broke => broke.bike == spell.bike and broke.at == spell.start)
  }
}
