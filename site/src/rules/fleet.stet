// Rebuilds every bike's history from records that may be unsorted, repeated or contradictory.
import ./dock_log { dock_logs }
import ./history { Doubt, History, Span }
import ./journey { Fragment, Journey, Place, day, minute }
import ./terms {
  is_left_standing, is_real_clash, is_standing_at, stands_after, stands_during, times_shown,
  waits_end_by,
}

// A record that was left out, because it repeats an earlier one or began before that had ended.
pub data Clash { journey: Journey, earlier: Journey }

// A record that was left out may be the true one, so its bike isn't known to stand from the first
// of these moments to the last. Its last minute is spared, or a copy of a file with rounded times
// would make a gap of every stay.
pub fn Clash.time_away(self) -> (Int, Int) { (@journey.start, @journey.end - minute) }

pub data Fleet {
  histories: Map<Text, History> = Map(),
  clashes: List<Clash> = [],
  start: Int,
  end: Int,
}

pub fn rebuild(journeys: [Journey], fragments: [Fragment] = []) -> Fleet {
  claim every journey: Journey {
    result.times_used(journey) == journeys.count(one => one == journey)
  }

  claim every clash in result.clashes { is_real_clash(clash, journeys) }
  claim every clash in result.clashes {
    not stands_during(clash.journey, result.spans_of(clash.journey.bike))
  }

  claim every fragment in fragments {
    result.heeds(fragment) and not result.leaves_standing(fragment)
  }

  claim result.keeps_to_the_season()

  var by_bike = Map<Text, List<Journey>>()
  for index, journey in journeys {
    invariant every bike, own in by_bike {
      every one in own { one.bike == bike and journeys.has(one) }
    }

    invariant every wanted: Journey {
      times_listed(wanted, by_bike) == journeys[..index].count(one => one == wanted)
    }

    by_bike.get_or_insert(journey.bike, []).push(journey)
  }

  (start, end) = bounds(journeys.map(journey => (journey.start, journey.end)))
  prove every one in journeys { one.start <= end }
  var fleet = Fleet { start, end }
  for bike, own in by_bike {
    invariant every done, _ in fleet.histories { not _rest.has(done) }
    invariant fleet.end == end and fleet.keeps_to_the_season()
    invariant every wanted: Journey {
      fleet.times_used(wanted)
        == if _rest.has(wanted.bike) { 0 } else { times_listed(wanted, by_bike) }
    }

    prove every clash: Clash {
      if is_real_clash(clash, own) { is_real_clash(clash, journeys) }
    }

    fleet.trace_bike(bike, own)
  }

  fleet.heed_clashes()
  fleet.heed_fragments(fragments)
  fleet.doubt_shared_docks()
  fleet
}

// The period that's covered by journeys with these starts and ends. A bike that's found weeks after
// the records stop mustn't add those weeks to it.
pub fn bounds(times: [(Int, Int)]) -> (Int, Int) {
  claim if every one in times { one.0 <= one.1 } {
    every one in times { one.0 <= result.1 }
  }

  (first_start, _) = times.min_by(((start, _)) => start) else return (0, 0)
  (last_start, _) = times.max_by(((start, _)) => start) else return (0, 0)
  (_, last_end) = times.max_by(((_, end)) => end) else return (0, 0)
  (first_start, min(last_end, last_start + day))
}

fn Fleet.trace_bike(edit self, bike: Str, journeys: [Journey]) {
  proved require not @histories.has(bike) and every one in journeys { one.bike == bike }
  proved require @keeps_to_the_season() and every one in journeys { one.start <= @end }
  claim @end == old @end and @keeps_to_the_season()
  claim every wanted: Journey {
    @times_used(wanted) == old @times_used(wanted) + journeys.count(one => one == wanted)
  }

  claim every clash in @clashes { (old @clashes).has(clash) or is_real_clash(clash, journeys) }
  claim every other, _ in @histories { other == bike or (old @histories).has(other) }

  in_order = in_order_made(journeys)
  var history = History(), latest = 0, is_disputed = false
  for index, journey in in_order {
    invariant identical(@histories, old @histories)
    invariant @end == old @end and waits_end_by(@end, history.spans)
    invariant 0 <= latest
    invariant if index == 0 {
      history.spans.is_empty() and latest == 0
    } else {
      latest < index and history.spans.last()?.end == in_order[latest].end
    }

    invariant every wanted: Journey {
      (if wanted.bike == bike { times_shown(wanted, history.spans) } else { 0 })
          + @clashes.count(clash => clash.journey == wanted)
        == (old @clashes).count(clash => clash.journey == wanted)
          + in_order[..index].count(one => one == wanted)
    }

    if index > 0 and in_order[index - 1] == journey {
      @clashes.push(Clash { journey, earlier: journey })
    } else if history.add(journey) {
      latest = index
      is_disputed = false
    } else {
      @clashes.push(Clash { journey, earlier: in_order[latest] })
      if not journey.to.matches(in_order[latest].to) { is_disputed = true }
    }
  }

  // The next departure usually settles where a bike was left, but its last stay has none.
  history.park_until(@end)
  if is_disputed { history.doubt(history.spans.size - 1, :disputed) }
  @histories[bike] = history
}

// Sorts one bike's records by time. The order of the rows never settles a tie.
fn in_order_made(journeys: [Journey]) -> List<Journey> {
  claim is_permutation(result, journeys)
  claim every later in 0..result.size {
    every earlier in 0..later { result[earlier].start <= result[later].start }
  }

  var ordered = journeys.sorted_by(journey => (journey.start, journey.end))
  for next in 0..ordered.size {
    for other in next + 1..ordered.size {
      (best, rival, previous) = (ordered[next], ordered[other], ordered[..next].last())
      if previous == best or (rival.start, rival.end) != (best.start, best.end) { break }

      // A repeat goes beside its twin.
      if previous == rival or tie_rank(rival, previous?.to) < tie_rank(best, previous?.to) {
        ordered.swap(next, other)
      }
    }
  }

  ordered
}

// First is a record that leaves from where the bike is, and takes it least far, so that the rest
// can follow on. Then a van's, since a file of trips may list van moves too. The names settle the
// rest.
fn tie_rank(journey: Journey, here: Place?) -> (Bool, Bool, Bool, Bool, (Str, Str, Str, Str)) {
  Journey { from, to, carrier, .. } = journey
  (
    here is some(place) and not place.matches(from),
    not from.matches(to),
    from.station != to.station,
    carrier != :van,
    (from.station, from.dock else "", to.station, to.dock else ""),
  )
}

fn Fleet.heed_clashes(edit self) {
  claim only_adds_gaps(old self, self)
  claim every clash in @clashes {
    not stands_during(clash.journey, @spans_of(clash.journey.bike))
  }

  for clash in copy @clashes {
    (first, last) = clash.time_away()
    @doubt_stays(clash.journey.bike, first, last, :disputed)
  }
}

// A bike that was ridden off and never docked mustn't seem to be standing where it was.
fn Fleet.heed_fragments(edit self, fragments: [Fragment]) {
  claim only_adds_gaps(old self, self)
  claim every fragment in fragments { @heeds(fragment) and not @leaves_standing(fragment) }

  for index, fragment in fragments {
    invariant every done in fragments[..index] { @heeds(done) and not @leaves_standing(done) }

    @heed_fragment(fragment)
  }
}

fn Fleet.heed_fragment(edit self, fragment: Fragment) {
  claim only_adds_gaps(old self, self) and @heeds(fragment) and not @leaves_standing(fragment)
  claim every other: Fragment {
    if (old self).heeds(other) { @heeds(other) }
  }

  at = @time_away(fragment)
  if edit @histories.get(fragment.bike) is some(history) { history.doubt_stay_at(at, :unreadable) }
}

// Docks' clocks differ, so a bike may seem to set off before its last journey has ended.
pub fn Fleet.time_away(self, fragment: Fragment) -> Int {
  journey = @histories.get(fragment.bike)?.spans
    .first_where(span => span.state is :moving(_) and span.start < fragment.at < span.end)
  journey?.end else fragment.at
}

fn Fleet.doubt_stays(edit self, bike: Str, first: Int, last: Int, doubt: Doubt) {
  claim only_adds_gaps(old self, self)
  claim every moment in first..=last { not is_standing_at(moment, @spans_of(bike)) }

  if edit @histories.get(bike) is some(history) { history.doubt_stays(first, last, doubt) }
}

fn Fleet.doubt_shared_docks(edit self) {
  claim only_adds_gaps(old self, self)

  for _, log in dock_logs(@histories, _ => true) {
    invariant only_adds_gaps(old self, self)

    for (bike, index) in log.displaced_stays() {
      invariant only_adds_gaps(old self, self)

      if edit @histories.get(bike) is some(history) { history.doubt(index, :displaced) }
    }
  }
}

// How often a record is in its bike's history, or is reported as left out.
pub spec fn Fleet.times_used(self, journey: Journey) -> Int {
  shown = if @histories.get(journey.bike) is some(history) {
    times_shown(journey, history.spans)
  } else {
    0
  }

  shown + @clashes.count(clash => clash.journey == journey)
}

pub spec fn Fleet.spans_of(self, bike: Text) -> [Span] {
  if @histories.get(bike) is some(history) { history.spans } else { [] }
}

pub spec fn Fleet.heeds(self, fragment: Fragment) -> Bool {
  spans = @spans_of(fragment.bike)
  not is_standing_at(fragment.at, spans) and not stands_after(fragment.at, spans)
}

pub spec fn Fleet.leaves_standing(self, fragment: Fragment) -> Bool {
  is_left_standing(fragment.at, @spans_of(fragment.bike))
}

pub spec fn Fleet.keeps_to_the_season(self) -> Bool {
  every bike: Text { waits_end_by(@end, @spans_of(bike)) }
}

spec fn times_listed(journey: Journey, by_bike: Map<Text, List<Journey>>) -> Int {
  own = by_bike.get(journey.bike) else return 0
  own.count(one => one == journey)
}

spec fn only_adds_gaps(before: Fleet, after: Fleet) -> Bool {
  after.clashes == before.clashes
    and (if before.keeps_to_the_season() { after.keeps_to_the_season() })
    and (every journey: Journey { after.times_used(journey) == before.times_used(journey) })
    and (every bike: Text {
      after.spans_of(bike).last()?.state != :parked
        or after.spans_of(bike).last() == before.spans_of(bike).last()
    })
    and every bike: Text {
      every span in after.spans_of(bike) {
        span.state is :gap(_) or before.spans_of(bike).has(span)
      }
    }
}
