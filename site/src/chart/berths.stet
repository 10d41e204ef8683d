// Gives each of a station's stays a place to be drawn in.
import ../rules/pickups { Pickup }
import ../rules/station { Station, Stay }

// A real dock, or a made-up place for stays whose dock isn't known. Its stays are in order.
pub data Berth { name: Text?, appeal: F64, stays: List<Stay> = [] }

pub fn Berth.is_unpopular(self) -> Bool { @name is not none and @appeal < 0.5 }

pub fn Berth.stay_at(self, at: Int) -> Stay? {
  stay = try @stays.get(@stays.partition_point(one => one.end <= at))
  if stay.start <= at { stay } else { none }
}

pub data Layout { berths: List<Berth>, berth_of_stay: List<Int?>, berth_of_dock: List<Int?> }

pub fn layout_of(station: Station) -> Layout {
  // Sorting by length first puts dock 9 before dock 10.
  var berths = station.docks
    .filter(dock => dock.name is not none)
    .sorted_by(dock => (dock.name?.size else 0, dock.name else ""))
    .map(dock => Berth { name: dock.name, appeal: dock.appeal })
  berth_of_dock: List<Int?> =
    station.docks.map(dock => berths.find_where(berth => berth.name == dock.name))
  var berth_of_stay: List<Int?> = List.filled(station.stays.size, none)

  for position in List
      .filled_by(station.stays.size, i => i)
      .sorted_by(i => station.stays[i].start) {
    stay = station.stays[position]
    if stay.start == stay.end { continue }
    berth =
      berth_of_dock[stay.dock] else spare_berth(edit berths, stay, station.docks[stay.dock].appeal)
    berths[berth].stays.push(stay)
    berth_of_stay[position] = berth
  }

  Layout { berths, berth_of_stay, berth_of_dock }
}

fn spare_berth(edit berths: List<Berth>, stay: Stay, appeal: F64) -> Int {
  for position, berth in berths {
    if berth.name is none and berth.stays.last() is some(last) and may_follow(stay, last) {
      return position
    }
  }

  berths.push(Berth { name: none, appeal })
  berths.size - 1
}

// A bike keeps its place when it's locked, freed or checked.
fn may_follow(stay: Stay, last: Stay) -> Bool {
  if stay.onset == :entry {
    last.bike == stay.bike and last.end == stay.start
  } else {
    last.end < stay.start
  }
}

pub fn Layout.berth_of(self, pickup: Pickup) -> Int? {
  @berth_of_dock[pickup.dock] else @berth_of_stay[try pickup.stay]
}
