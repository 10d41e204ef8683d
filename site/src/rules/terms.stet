// What the words in SPEC.md and README.md mean, for claims to use. None of this is ever run, and it
// calls none of the code that it judges, so one slip can't change both.
import ./bike { Bike, Outcome, Spell }
import ./entry { Entry }
import ./fleet { Clash, Fleet }
import ./history { Span }
import ./journey { Journey }
import ./overhangs { Overhang }

// How many of a bike's spans show this journey.
pub spec fn times_shown(journey: Journey, spans: [Span]) -> Int {
  spans.count(
    span => span.state == :moving(journey.carrier)
      and span.from == journey.from
      and span.to == journey.to
      and span.start == journey.start
      and span.end == journey.end
  )
}

// A record may be left out only if it's a repeat, or starts during another of the same bike's.
pub spec fn is_real_clash(clash: Clash, journeys: [Journey]) -> Bool {
  (journey, earlier) = (clash.journey, clash.earlier)
  if earlier == journey { return journeys.count(one => one == journey) >= 2 }
  journeys.has(earlier)
    and earlier.bike == journey.bike
    and earlier.start <= journey.start < earlier.end
}

pub spec fn is_standing_at(moment: Int, spans: [Span]) -> Bool {
  any span in spans { span.state == :parked and span.start <= moment < span.end }
}

// The record's last minute isn't counted, since a copy of it may have had its times rounded.
pub spec fn stands_during(journey: Journey, spans: [Span]) -> Bool {
  any moment: Int {
    journey.start <= moment <= journey.end - 60 and is_standing_at(moment, spans)
  }
}

// Whether a bike stands where a journey left it, though it set off again before that had ended.
pub spec fn stands_after(moment: Int, spans: [Span]) -> Bool {
  any span in spans {
    span.state is :moving(_) and span.start < moment < span.end and is_standing_at(span.end, spans)
  }
}

// Whether a bike is still standing as the season ends, though it set off at a moment that's after
// that stay began, or in the middle of the journey before it. The moment may be after the end.
pub spec fn is_left_standing(moment: Int, spans: [Span]) -> Bool {
  last = spans.last() else return false
  last.state == :parked
    and (last.start <= moment or any span in spans {
      span.state is :moving(_) and span.start < moment < span.end and span.end == last.start
    })
}

// No wait runs on past the season's end. One that begins after it takes no time.
pub spec fn waits_end_by(season_end: Int, spans: [Span]) -> Bool {
  every span in spans { is_journey(span) or span.end <= max(span.start, season_end) }
}

pub spec fn is_seen_after(moment: Int, name: Text, entries: [Entry]) -> Bool {
  any entry in entries {
    entry.bike == name and entry.event == :seen and moment < entry.at
  }
}

// A rider takes a bike from the station where one is standing. A van doesn't count, nor does a tie.
pub spec fn passes_over(ride: Span, stay: Span) -> Bool {
  ride.state == :moving(:rider)
    and stay.state == :parked
    and ride.from.station == stay.from.station
    and stay.start < ride.start < stay.end
}

// How often riders took another bike while this one stood there, in these spans of its course.
pub spec fn times_passed_over(name: Text, spans: [Span], bikes: [Bike]) -> Int {
  spans.sum(stay => bikes.sum(other => if other.name == name {
    0
  } else {
    other.course.spans.count(ride => passes_over(ride, stay))
  }))
}

pub spec fn is_straight_back(span: Span) -> Bool {
  span.state == :moving(:rider)
    and span.from.station == span.to.station
    and span.end - span.start <= 180
}

// A depot is any place that no trip uses.
pub spec fn rides_at(journey: Journey, place: Text) -> Bool {
  journey.carrier == :rider and (journey.from.station == place or journey.to.station == place)
}

// Points start over at a proper ride, a check, or a van move to or from a depot.
pub spec fn starts_over(span: Span, depots: Set<Text>) -> Bool {
  is_proper_ride = span.state == :moving(:rider) and not is_straight_back(span)
  touches_depot = depots.has(span.from.station) or depots.has(span.to.station)
  is_proper_ride or span.state is :checked(_) or (span.state == :moving(:van) and touches_depot)
}

// A spell runs from one such fresh start to the next, and its place is where it ended.
pub spec fn is_spell_of(spell: Spell, spans: [Span], depots: Set<Text>) -> Bool {
  (first, past) = (spell.first_span, spell.past_span)
  first < past <= spans.size
    and (first == 0 or starts_over(spans[first - 1], depots))
    and (past == spans.size or starts_over(spans[past], depots))
    and (every i in first..past { not starts_over(spans[i], depots) })
    and spell.start == spans[first].start
    and spell.last_seen == spans[past - 1]
    and spell.outcome == outcome_of(spans[past - 1], spans.get(past))
}

spec fn outcome_of(last: Span, next: Span?) -> Outcome {
  match next?.state {
    some(:moving(:rider)) => :ridden
    some(:checked(:mended)) => :mended
    some(:checked(:sound)) => :sound
    some(_) => :collected
    none if last.state is :gap(_) => :missing
    none if last.state == :locked => :locked
    none => :waiting
  }
}

// A spell is part of its own bike's course, and counts just what riders did in that part.
pub spec fn is_founded(spell: Spell, bike: Bike, bikes: [Bike], depots: Set<Text>) -> Bool {
  if spell.bike != bike.name or not is_spell_of(spell, bike.course.spans, depots) { return false }
  own = bike.course.spans[spell.first_span..spell.past_span]
  spell.evidence.passes == times_passed_over(bike.name, own, bikes)
    and spell.evidence.quick_returns == own.count(is_straight_back)
}

// How often riders passed a bike over or brought it straight back, in these spans of its course.
pub spec fn times_refused(name: Text, spans: [Span], bikes: [Bike]) -> Int {
  times_passed_over(name, spans, bikes) + spans.count(is_straight_back)
}

pub spec fn is_trip_time(moment: Int, journeys: [Journey]) -> Bool {
  any one in journeys {
    one.carrier == :rider and (one.start == moment or one.end == moment)
  }
}

// A silence runs from one trip's start or end to the next, if that's more than 24 hours later.
pub spec fn is_silence(start: Int, end: Int, journeys: [Journey]) -> Bool {
  end - start > 86_400
    and is_trip_time(start, journeys)
    and is_trip_time(end, journeys)
    and every moment: Int {
      if start < moment < end { not is_trip_time(moment, journeys) }
    }
}

// A van move that was kept is in its bike's history.
pub spec fn is_van_time(moment: Int, bikes: Map<Text, Bike>) -> Bool {
  any _, bike in bikes { has_van_time(moment, bike.history.spans) }
}

pub spec fn has_van_time(moment: Int, spans: [Span]) -> Bool {
  any span in spans {
    span.state == :moving(:van) and (span.start == moment or span.end == moment)
  }
}

// The first van move starts more than 24 hours before the first trip does.
pub spec fn is_overhang_before(one: Overhang, journeys: [Journey], bikes: Map<Text, Bike>) -> Bool {
  one.trip - one.van > 86_400
    and is_trip_time(one.trip, journeys)
    and is_van_time(one.van, bikes)
    and every moment: Int {
      (if is_trip_time(moment, journeys) { one.trip <= moment })
        and (if is_van_time(moment, bikes) { one.van <= moment })
    }
}

// The last van move ends more than 24 hours after the last trip does.
pub spec fn is_overhang_after(one: Overhang, journeys: [Journey], bikes: Map<Text, Bike>) -> Bool {
  one.van - one.trip > 86_400
    and is_trip_time(one.trip, journeys)
    and is_van_time(one.van, bikes)
    and every moment: Int {
      (if is_trip_time(moment, journeys) { moment <= one.trip })
        and (if is_van_time(moment, bikes) { moment <= one.van })
    }
}

// In a history, whether the bike stands at a station. In a course, whether it stands there free.
pub spec fn is_parked_at(moment: Int, station: Text, spans: [Span]) -> Bool {
  any span in spans {
    span.state == :parked and span.from.station == station and span.start <= moment < span.end
  }
}

// Whether the crew has locked a bike by this moment, and nothing has freed it since. A lock
// outlasts whatever else is at its own time.
pub spec fn is_locked_at(
  moment: Int,
  name: Text,
  entries: [Entry],
  spans: [Span],
  trip_places: Set<Text>,
) -> Bool {
  any lock in entries {
    lock.bike == name
      and lock.event == :locked
      and lock.at <= moment
      and not (any other in entries {
        other.bike == name
          and other.event is :unlocked | :mended | :sound
          and lock.at < other.at <= moment
      })
      and not (any span in spans {
        ends_a_lock(span, trip_places) and lock.at < span.start <= moment
      })
  }
}

// The bike starts a trip, or leaves a depot.
pub spec fn ends_a_lock(span: Span, trip_places: Set<Text>) -> Bool {
  leaves_depot = not trip_places.has(span.from.station) and span.to.station != span.from.station
  span.state == :moving(:rider) or leaves_depot
}

pub spec fn is_journey(span: Span) -> Bool { span.state is :moving(_) }

// A bike's course has the journeys of its history, and has it free just when it stands unlocked.
pub spec fn follows_log(bike: Bike, entries: [Entry], trip_places: Set<Text>) -> Bool {
  (history, course) = (bike.history.spans, bike.course.spans)
  course.filter(is_journey) == history.filter(is_journey)
    and (if not entries.any(entry => entry.bike == bike.name) { course == history })
    and every moment: Int {
      every station: Text {
        is_parked_at(moment, station, course)
          == (is_parked_at(moment, station, history)
            and not is_locked_at(moment, bike.name, entries, history, trip_places))
      }
    }
}

// Whether the crew looked for a bike during one of its stays, at that station, and didn't find it.
pub spec fn was_missed(
  name: Text,
  spans: [Span],
  i: Int,
  entries: [Entry],
  season_end: Int,
) -> Bool {
  stay = spans[i]
  stay.state == :parked and any entry in entries {
    at = min(entry.at, season_end)
    entry.bike == name
      and entry.event == :absent
      and entry.station == stay.from.station
      and stay.start <= at
      and (at < stay.end or i == spans.size - 1)
  }
}

// Those stays have become gaps, and nothing else in a bike's history has changed.
pub spec fn heeds_absences(
  name: Text,
  before: [Span],
  after: [Span],
  entries: [Entry],
  season_end: Int,
) -> Bool {
  after.size == before.size and every i, span in before {
    is_gap = was_missed(name, before, i, entries, season_end)
    after[i] == if is_gap { Span { ..span, state: :gap(:absent) } } else { span }
  }
}

// How many of a bike's van moves start or end at a place.
pub spec fn van_moves_at(place: Text, spans: [Span]) -> Int {
  spans.count(
    span => span.state == :moving(:van) and (span.from.station == place or span.to.station == place)
  )
}

pub spec fn has_sighting(name: Text, entries: [Entry]) -> Bool {
  any entry in entries { entry.bike == name and entry.event == :seen }
}

// Whether the crew has seen a bike at a station by this moment, and since its last journey.
pub spec fn was_seen(
  name: Text,
  moment: Int,
  station: Text,
  spans: [Span],
  entries: [Entry],
  season_end: Int,
) -> Bool {
  any wait in spans {
    not is_journey(wait) and moment < wait.end and any entry in entries {
      entry.bike == name
        and entry.event == :seen
        and entry.station == station
        and wait.start <= min(entry.at, season_end) <= moment
    }
  }
}

// A bike stands only where its records have it, or where the crew saw it.
pub spec fn stands_with_cause(
  name: Text,
  before: [Span],
  after: [Span],
  entries: [Entry],
  season_end: Int,
) -> Bool {
  every moment: Int {
    every station: Text {
      if is_parked_at(moment, station, after) {
        is_parked_at(moment, station, before)
          or was_seen(name, moment, station, before, entries, season_end)
      }
    }
  }
}

// Each sighting in a wait begins a stay or a gap at its station. With neither a sighting nor an
// absence, the wait is left as it was.
pub spec fn heeds_wait(
  name: Text,
  before: [Span],
  i: Int,
  after: [Span],
  entries: [Entry],
  season_end: Int,
) -> Bool {
  (after.has(before[i]) or any entry in entries {
    entry.bike == name and entry.event is :absent | :seen and falls_in(entry, before, i, season_end)
  })
    and every entry in entries {
      if entry.bike == name and entry.event == :seen and falls_in(entry, before, i, season_end) {
        begins_at(entry, after, season_end)
      }
    }
}

pub spec fn falls_in(entry: Entry, spans: [Span], i: Int, season_end: Int) -> Bool {
  at = min(entry.at, season_end)
  not is_journey(spans[i]) and spans[i].start <= at and (at < spans[i].end or i == spans.size - 1)
}

pub spec fn begins_at(sighting: Entry, spans: [Span], season_end: Int) -> Bool {
  sighting.station is none or any span in spans {
    not is_journey(span)
      and span.start == min(sighting.at, season_end)
      and sighting.station == span.from.station
  }
}

// All that the log may do to a history. With no sighting of the bike, it only makes those gaps.
pub spec fn heeds_entries(
  name: Text,
  before: [Span],
  after: [Span],
  entries: [Entry],
  season_end: Int,
) -> Bool {
  after.filter(is_journey) == before.filter(is_journey)
    and stands_with_cause(name, before, after, entries, season_end)
    and (every i in 0..before.size { heeds_wait(name, before, i, after, entries, season_end) })
    and (has_sighting(name, entries) or heeds_absences(name, before, after, entries, season_end))
}

// An entry needs a bike with a history. A sighting also has to fit the records, and not be matched
// by another that fits them, at the same time and a different station.
pub spec fn can_be_used(
  entry: Entry,
  entries: [Entry],
  fleet: Fleet,
  trip_places: Set<Text>,
) -> Bool {
  if entry.event != :seen { return fleet.histories.has(entry.bike) }
  fits_the_records(entry, fleet, trip_places) and not any other in entries {
    other.event == :seen
      and other.bike == entry.bike
      and other.at == entry.at
      and other.station != entry.station
      and fits_the_records(other, fleet, trip_places)
  }
}

// It's at a station, isn't before the bike's first record, and isn't during a journey to elsewhere.
pub spec fn fits_the_records(sighting: Entry, fleet: Fleet, trip_places: Set<Text>) -> Bool {
  opaque
  history = fleet.histories.get(sighting.bike) else return false
  station = sighting.station else return false
  at = min(sighting.at, fleet.end)
  is_station(station, fleet, trip_places) and any i, span in history.spans {
    span.start <= at
      and (at < span.end or i == history.spans.size - 1)
      and (not is_journey(span) or span.to.station == station)
  }
}

pub spec fn is_station(place: Text, fleet: Fleet, trip_places: Set<Text>) -> Bool {
  trip_places.has(place) and any _, history in fleet.histories {
    any span in history.spans { span.from.station == place }
  }
}
