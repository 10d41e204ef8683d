// What's drawn in each row of a station's own chart.
import ../rules/pickups { Pickup }
import ../rules/station { Station, Stay }
import ../rules/stock { Stand }
import ./berths { Berth, Layout }
import ./frame { Frame }
import ./shapes { Label, Stretch, bars, label_for, marks }

// With more riders than this in view, their marks would run together and hide the bikes.
pub const most_marked_riders = 500

pub data DockRow {
  name: Text?,
  is_unpopular: Bool,
  stays: Text,
  locks: Text,
  suspects: Text,
  passes: Text,
  pickups: Text,
  quick_returns: Text,
  labels: List<Label>,
}

pub fn riders_in(frame: Frame, station: Station) -> [Pickup] {
  run = station.pickups.passing(frame.start() - 1, frame.end() + 1)
  station.pickups.all[run.first..run.past]
}

pub fn dock_rows_of(
  frame: Frame,
  station: Station,
  layout: Layout,
  stands: [Stand],
) -> List<DockRow> {
  riders = riders_in(frame, station)
  is_crowded = riders.size > most_marked_riders
  var rows = List<DockRow>()
  for position, berth in layout.berths {
    stays = berth.stays.filter(stay => frame.overlaps(stay.start, stay.end))
    taken = riders.filter(pickup => layout.berth_of(pickup) == position)
    kept = taken.filter(pickup => not pickup.is_quick_return).map(pickup => pickup.at)
    returned = taken.filter(pickup => pickup.is_quick_return).map(pickup => pickup.at)
    rows.push(DockRow {
      name: berth.name,
      is_unpopular: berth.is_unpopular(),
      stays: bars(frame, stretches(stays, false)),
      locks: bars(frame, stretches(stays, true)),
      suspects: bars(frame, suspect_stretches(berth, stands)),
      passes: if is_crowded { "" } else { marks(frame, pass_times(stays, station)) },
      pickups: if is_crowded { "" } else { marks(frame, kept) },
      quick_returns: marks(frame, returned),
      labels: stays.filter_map(stay => label_for(frame, stay.start, stay.end, stay.bike)),
    })
  }

  rows
}

fn stretches(stays: [Stay], are_locked: Bool) -> List<Stretch> {
  stays.filter_map(stay => if stay.is_locked == are_locked {
    some(Stretch { start: stay.start, end: stay.end })
  } else {
    none
  })
}

fn pass_times(stays: [Stay], station: Station) -> List<Int> {
  pickups = station.pickups.all
  stays.flat_map(stay => pickups[stay.passes.first..stay.passes.past].map(pickup => pickup.at))
}

fn suspect_stretches(berth: Berth, stands: [Stand]) -> List<Stretch> {
  stands
    .filter(stand => berth.stay_at(stand.start)?.bike == stand.bike)
    .map(stand => Stretch { start: stand.start, end: stand.end })
    .sorted_by(stretch => stretch.start)
}

// A click that's close to a rider's mark means that rider.
pub fn snapped(frame: Frame, station: Station, at: Int) -> Int {
  nearest = riders_in(frame, station).min_by(pickup => (pickup.at - at).abs()) else return at
  if (frame.x(nearest.at) - frame.x(at)).abs() <= 8.0 { nearest.at } else { at }
}
