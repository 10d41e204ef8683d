// The steps that page tests share: loading a season, clicking a chart, and reading the page back.
import csv
import test_tabs { BrowserTab, css, open_tab, role, wait }
import ./files/writing { entries_csv, journeys_csv }
import ./rules/drawn { Drawn }
import ./rules/entry { Entry }
import ./rules/journey { Journey }
import ./sample/town { opening }
import ./words

// Minute 0 becomes the start of April 1, 2026.
pub fn csv_of(journeys: [Journey]) -> Text {
  journeys_csv(journeys.map(one => Journey {
    ..one,
    start: opening + one.start,
    end: opening + one.end,
  }))
}

pub fn choose_file(tab: BrowserTab, name: Str, text: Str) {
  tab.add_file(name, "text/csv", text.bytes)
  tab.drop_files(css(".loader .drop-zone"), [name])
}

pub fn show_season(tab: BrowserTab) {
  tab.click("Show this season")
  wait(100ms)
}

pub fn timestamp_of(at: Int) -> Text { words.timestamp(opening + at) }

pub fn open_season(trips: [Journey], moves: [Journey] = []) -> BrowserTab {
  open_files(csv_of(trips), csv_of(moves))
}

pub fn open_logged(journeys: [Journey], entries: [Entry]) -> BrowserTab {
  open_records(Drawn { journeys, entries })
}

// Each fragment becomes a trip with no end.
pub fn open_records(records: Drawn) -> BrowserTab {
  incomplete = records.fragments.map(one => "{one.bike},{timestamp_of(one.at)}\r\n").join("")
  open_files(
    csv_of(records.journeys.filter(one => one.carrier == :rider)) + incomplete,
    csv_of(records.journeys.filter(one => one.carrier == :van)),
    records.entries,
  )
}

fn open_files(trips: Str, moves: Str, entries: [Entry] = []) -> BrowserTab {
  tab = open_tab("/")
  tab.click("Load your data")
  choose_file(tab, "trips.csv", trips)
  choose_file(tab, "vans.csv", moves)
  if not entries.is_empty() {
    choose_file(tab, "log.csv", entries_csv(entries.map(one => Entry {
      ..one,
      at: opening + one.at,
    })))
  }

  show_season(tab)
  tab
}

// Adds a file to those that are loaded, and shows the season again.
pub fn load_file(tab: BrowserTab, name: Str, text: Str) {
  tab.click("Load your data")
  choose_file(tab, name, text)
  show_season(tab)
}

// Opens one of the tables, and reads it.
pub fn rows(tab: BrowserTab, topic: Str) -> List<Text> {
  tab.click(role(:tab, topic))
  tab.texts(css("tbody tr"))
}

// The page rounds the time that only looked stocked to a tenth of an hour, but its download
// doesn't.
pub fn hollow_minutes(tab: BrowserTab) -> F64 {
  tab.click(role(:tab, "Only looked stocked"))
  tab.click("Download these hours")
  text = tab.downloads().last()?.text() else panic("nothing was downloaded")
  csv.rows(text, ',')[1..].sum(row => row[3].to_float() else panic("that column has the minutes"))
}

// Clicks at these fractions of the way across and down a chart.
pub fn click_chart(tab: BrowserTab, chart: Str, across: F64, down: F64) {
  box = tab.bounding_box(chart)
  tab.point_at(chart, box.width * across, box.height * down)
  tab.pointer_down()
  tab.pointer_up()
}

pub fn path_of(tab: BrowserTab, selector: Str) -> Text {
  tab.attribute(css(selector), "d") else panic("that isn't a path")
}
