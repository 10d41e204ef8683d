// Port Alder, a made-up town whose bikes are simulated to give the page something to show.
import random { Rng }
import ../rules/entry { Entry, Event }
import ../rules/journey { Carrier, Journey, Place, day, hour }

// The season is April to June of 2026.
pub const opening = 20_544 * day
pub const closing = opening + 91 * day

pub type District = homes | offices | leisure

table Site | title: Str        | district: District | docks: Size {
  brewery  | "Brewery Yard"    | :offices           | 12
  canal    | "Canal Basin"     | :homes             | 10
  central  | "Central Station" | :offices           | 16
  ferry    | "Ferry Landing"   | :leisure           | 12
  heron    | "Heron Park"      | :leisure           | 10
  hospital | "Hospital"        | :offices           | 12
  lido     | "Lido"            | :leisure           | 8
  market   | "Market Square"   | :offices           | 14
  mill     | "Mill Lane"       | :homes             | 10
  orchard  | "Orchard Hill"    | :homes             | 12
  rope     | "Ropewalk"        | :homes             | 12
  tannery  | "Tanners' Row"    | :homes             | 10
}

// A flat tire can be seen from the sidewalk, but bad brakes have to be tried.
pub type Fault = flat_tire | bad_brakes

// A bike has its dock from the moment that it sets off for it, so no journey ends at a full rack.
pub data Cycle { name: Text, arrives: Int, fault: Fault? = none, noticed_at: Int = 0 }

pub data Rack { name: Text, district: District, docks: List<Cycle?> }

pub data Spot { rack: Int, dock: Int }

// What really went wrong, which the records don't say. Tests compare the findings with these.
pub data Breakdown { bike: Text, at: Int }

pub data Town {
  rng: Rng,
  racks: List<Rack>,
  journeys: List<Journey> = [],
  entries: List<Entry> = [],
  breakdowns: List<Breakdown> = [],
}

pub fn Town.new(seed: Int) -> Town {
  var racks = List<Rack>(), number = 100
  for site in Site.all {
    var docks = List<Cycle?>()
    for dock in 0..site.docks {
      number += 3
      docks.push(if dock % 2 == 0 { Cycle { name: "{number}", arrives: opening } } else { none })
    }

    racks.push(Rack { name: site.title, district: site.district, docks })
  }

  Town { rng: random.new(seed), racks }
}

pub fn Rack.bike_count(self) -> Int { @docks.count(dock => dock is not none) }

pub fn Town.place(self, spot: Spot) -> Place {
  Place { station: @racks[spot.rack].name, dock: "{spot.dock + 1}" }
}

pub fn Town.free_spot(edit self, rack: Int) -> Spot? {
  weights = @racks[rack].docks.map(dock => if dock is none { 1.0 } else { 0.0 })
  Spot { rack, dock: try @rng.weighted(weights) }
}

// Moves a bike, and records that unless there's no carrier to name.
pub fn Town.move(edit self, from: Spot, to: Spot, start: Int, end: Int, carrier: Carrier?) {
  cycle = @racks[from.rack].docks[from.dock].take() else panic("a move starts from a bike")
  if carrier is some(by) {
    @record(cycle.name, by, @place(from), @place(to), start, end)
  }

  @racks[to.rack].docks[to.dock] = Cycle { ..cycle, arrives: end }
}

// Takes a bike to the workshop, and has it back in its dock the next day.
pub fn Town.mend(edit self, spot: Spot, now: Int) {
  cycle = @racks[spot.rack].docks[spot.dock].take() else panic("a repair starts from a bike")
  (here, workshop, back) = (@place(spot), Place { station: "Workshop" }, now + day)
  @record(cycle.name, :van, here, workshop, now, now + hour)
  @record(cycle.name, :van, workshop, here, back - hour, back)
  @racks[spot.rack].docks[spot.dock] = Cycle { name: cycle.name, arrives: back }
}

pub fn Town.log(edit self, bike: Str, event: Event, at: Int, rack: Int) {
  @entries.push(Entry { bike, at, event, station: @racks[rack].name })
}

fn Town.record(
  edit self,
  bike: Str,
  carrier: Carrier,
  from: Place,
  to: Place,
  start: Int,
  end: Int,
) {
  if end <= closing {
    @journeys.push(Journey { bike, carrier, from, to, start, end })
  }
}
