import ./fixtures { logged, pier_trips, ride, van }
import ./journey { Journey }
import ./season { analyze }

// A rides to Lido by minute 5, and the season ends at minute 500.
fn flaws(entries: [Entry], more: [Journey] = []) -> List<Flaw> {
  analyze(pier_trips(left_at: "Lido") + more, [], entries).strays.map(stray => stray.flaw)
}

fn seen(at: Int, station: Text?) -> Entry { logged("A", :seen, at, station) }

expect flaws([seen(60, "Pier"), seen(5, "Mill"), seen(9000, "Lido")]).is_empty()
expect flaws([logged("Z", :seen, 60, "Pier")]) == [:unknown_bike]
expect flaws([seen(-1, "Mill"), logged("A", :locked, -1)]) == [:too_early]

test "a bike can't be seen at a depot, or at a place that only a left-out trip names" {
  more = [van("C", "Mill", 0, "Shop", 10), ride("C", "Mill", 5, "Zoo", 10)]
  station: Text? = each(none, some("pier"), some("Shop"), some("Zoo"))
  expect flaws([seen(60, station)], more) == [:unknown_station]
}

test "a bike that's on a journey, or starting it, can be seen only where that ends" {
  at = each(100, 105)
  more = [each(ride("A", "Lido", 100, "Mill", 110), van("A", "Lido", 100, "Mill", 110))]
  expect flaws([seen(at, each("Lido", "Pier"))], more) is [:under_way(_)]
  expect flaws([seen(at, "Mill")], more).is_empty()
}

test "two stations at one time rule each other out, but a repeat or an unusable entry doesn't" {
  expect flaws([seen(60, "Pier"), seen(60, "Mill")]) == [:contradicted, :contradicted]
  expect flaws([seen(60, "Pier"), seen(60, "Pier"), logged("B", :seen, 60, "Mill")]).is_empty()
  expect flaws([seen(60, "Pier"), seen(60, "pier")]) == [:unknown_station]
}
