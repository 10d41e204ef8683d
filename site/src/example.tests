// The example that README.md gives a newcomer. If one changes, change the other.
import test_tabs { css, open_tab }
import ./page_steps { load_file, rows, show_season }

with test_tabs

const trips = """
  bike,start_time,from_station,end_time,to_station
  241,2026-04-01 08:00,Mill Lane,2026-04-01 08:10,Lido
  187,2026-04-01 08:00,Mill Lane,2026-04-01 08:15,Lido
  187,2026-04-01 09:00,Lido,2026-04-01 10:00,Lido
  241,2026-04-01 10:20,Lido,2026-04-01 10:22,Lido
  241,2026-04-01 10:40,Lido,2026-04-01 10:41,Lido
  187,2026-04-01 11:00,Lido,2026-04-01 12:00,Lido
  241,2026-04-01 12:20,Lido,2026-04-01 12:22,Lido
  241,2026-04-01 12:40,Lido,2026-04-01 12:41,Lido
  187,2026-04-01 13:00,Lido,2026-04-01 14:00,Mill Lane
  """

const log = """
  bike,time,event,station
  241,2026-04-01 13:30,locked,
  187,2026-04-01 15:00,absent,Mill Lane
  187,2026-04-01 16:00,seen,Lido
  """

test "the example's trips give one suspect, and its log fits them" {
  set_time_limit(120s)
  tab = open_tab("/")
  tab.click("Load your data")
  tab.add_file("trips.csv", "text/csv", trips.bytes)
  tab.type(css(".loader input[type=file]"), "trips.csv")
  expect tab.is_visible("Choose files")
  show_season(tab)
  expect tab.texts(css(".case"))
    == ["Bike 241 Still out 23 points Lido · since Apr 1 Passed over 3 times 4 quick returns"]
  expect tab.texts(css(".of-hollows b")) == ["3.1"] and tab.is_visible("Download for the crew")

  load_file(tab, "log.csv", log)
  expect tab.texts(css(".case-title")) == ["Bike 241 Locked 23 points"]
  expect rows(tab, "Crew's log").size == 3
}
