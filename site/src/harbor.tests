// A season for page tests, which is small enough to work out by hand. It lasts 1,000 minutes, so
// on a chart of all of it, x is the minute.
import test_tabs { BrowserTab }
import ./page_steps { open_season }
import ./rules/fixtures { ride, shuttle, van }
import ./rules/journey { Journey }

// A stands at Pier from minute 8. It loses to B 21 times, and is brought straight back once. The
// first of those is B's first record, and so is worth no points. B leaves for good at 500. C gets
// from Zoo to Mill with no record.
pub fn harbor_trips() -> List<Journey> {
  shuttle("B", "Pier", 10, 20) + [
    ride("A", "Mill", 0, "Pier", 8),
    ride("A", "Pier", 450, "Pier", 452),
    ride("B", "Pier", 500, "Mill", 510),
    ride("C", "Mill", 100, "Zoo", 110),
    ride("C", "Mill", 990, "Zoo", 1000),
  ]
}

pub fn open_harbor() -> BrowserTab {
  open_season(harbor_trips(), [van("D", "Zoo", 600, "Shop", 630)])
}
