// Where one bike was, from its first record on.
import ./journey { Carrier, Journey, Place }

// Why the records can't say where a bike was.
pub table Doubt | text: Str {
  moved         | "Turned up somewhere else"
  displaced     | "Another bike used its dock"
  disputed      | "Its records disagree"
  unreadable    | "Its next record is incomplete"
  absent        | "The crew didn't find it"
}

// What the crew logged when it checked a bike.
pub type Check = mended | sound

// Only a bike's course (course.stet) has locks, and checks, which take no time. There, a bike
// that's parked is free to take.
pub type State = parked | locked | checked(Check) | moving(Carrier) | gap(Doubt)

// A span includes its start, and stops just short of its end.
pub data Span { state: State, from: Place, to: Place, start: Int, end: Int } where start <= end

pub fn Span.covers(self, moment: Int) -> Bool { @start <= moment < @end }

// A parked bike's dock may be known from its arrival or from its departure.
pub fn Span.dock(self) -> Text? {
  if @from.dock is none { @to.dock } else { @from.dock }
}

// A gap may end at another station, so only its start says where the bike was seen.
pub fn Span.place(self) -> Place {
  claim result.station == @from.station

  if @state is not :parked | :locked { return @from }
  Place { station: @from.station, dock: @dock() }
}

pub type History { pub readonly spans: List<Span> }
  // No two spans overlap.
  claim every later in 0..@spans.size {
    every earlier in 0..later { @spans[earlier].end <= @spans[later].start }
  }
  // Each span takes up when and where the last left off, so the bike never jumps.
  claim every i in 1..@spans.size {
    @spans[i - 1].end == @spans[i].start and @spans[i - 1].to == @spans[i].from
  }
  // A parked bike stays put. So each change of place is a ride, a van move or a gap.
  claim every span in @spans {
    if span.state is :parked | :locked { span.from.matches(span.to) }
  }

pub fn History.new() -> History {
  claim result.spans.is_empty()

  History { spans: [] }
}

// What the bike was doing at a moment, or else what it did last.
pub fn History.span_at(self, moment: Int) -> Span? {
  claim (result is none) == @spans.all(span => moment < span.start)
  claim every span in @spans {
    if span.covers(moment) { result == span }
  }

  @spans[..@spans.partition_point(span => span.start <= moment)].last()
}

// The length of the stay that the bike is in at a moment, which sightings may have cut into
// several.
pub fn History.time_standing(self, moment: Int) -> Int {
  begun = @spans.partition_point(span => span.start <= moment)
  before = @spans[..begun].last_where(span => span.state != :parked) else return 0
  after = @spans[begun..].first_where(span => span.state != :parked)
  (after?.start else @spans[@spans.size - 1].end) - before.end
}

// Adds a journey, and the wait that led up to it. Returns false, and adds nothing, if the journey
// began before the last one had ended.
pub fn History.add(edit self, journey: Journey) -> Bool {
  spec before = old @spans
  claim result == (before.is_empty() or before[before.size - 1].end <= journey.start)
  claim if not result { identical(self, old self) }
  claim if result and before.is_empty() { @spans == [span_of(journey)] }
  claim if result and before.last() is some(last) {
    @spans == before + [wait_between(last, journey), span_of(journey)]
  }

  if @spans.last() is some(last) {
    if journey.start < last.end { return false }
    @spans.push(wait_between(last, journey))
  }

  @spans.push(span_of(journey))
  true
}

fn span_of(journey: Journey) -> Span {
  Journey { carrier, from, to, start, end, .. } = journey
  Span { state: :moving(carrier), from, to, start, end }
}

// Nobody knows when an unexplained move happened, so the whole wait is a gap.
fn wait_between(last: Span, next: Journey) -> Span {
  require last.end <= next.start
  claim result.state == (if last.to.matches(next.from) { State.parked } else { :gap(:moved) })

  state: State = if last.to.matches(next.from) { :parked } else { :gap(:moved) }
  Span { state, from: last.to, to: next.from, start: last.end, end: next.start }
}

// Adds a span that carries on from the last.
pub fn History.append(edit self, span: Span) {
  require if @spans.last() is some(last) { last.end == span.start and last.to == span.from }
  require if span.state is :parked | :locked { span.from.matches(span.to) }
  claim @spans == old @spans + [span]

  @spans.push(span)
}

// Leaves the bike where it last arrived. One that nobody ever takes again has no later record.
pub fn History.park_until(edit self, season_end: Int) {
  last = @spans.last() else return
  end = max(last.end, season_end)
  @spans.push(Span { state: :parked, from: last.to, to: last.to, start: last.end, end })
}

// Turns a wait into a gap, when other records contradict it.
pub fn History.doubt(edit self, index: Size, doubt: Doubt) {
  require index < @spans.size and @spans[index].state is not :moving(_)
  claim @spans == (old @spans).with_item_at(index, Span { ..old @spans[index], state: :gap(doubt) })

  @spans[index].state = :gap(doubt)
}

// Does so for every stay that has a moment from `first` to `last`.
pub fn History.doubt_stays(edit self, first: Int, last: Int, doubt: Doubt) {
  claim @spans.size == (old @spans).size
  claim every i, span in old @spans {
    is_met = span.state == :parked and max(span.start, first) <= min(span.end - 1, last)
    @spans[i] == if is_met { Span { ..span, state: :gap(doubt) } } else { span }
  }

  from = @spans.partition_point(span => span.end <= first)
  past = @spans.partition_point(span => span.start <= last)
  for index in from..past {
    span = @spans[index]
    if span.state == :parked and span.start < span.end and first <= last { @doubt(index, doubt) }
  }
}

// Does so for the stay that the bike is in at a moment. Its last stay stops only because the season
// does, so any later moment falls in that one.
pub fn History.doubt_stay_at(edit self, moment: Int, doubt: Doubt) {
  begun = @spans.partition_point(span => span.start <= moment)
  if begun > 0 and @spans[begun - 1].state == :parked { @doubt(begun - 1, doubt) }
}

pub proof fn never_in_two_places(history: History, moment: Int, one: Size, other: Size) {
  require one < history.spans.size and other < history.spans.size
  require history.spans[one].covers(moment) and history.spans[other].covers(moment)
  claim one == other
}

// A ride that starts in the middle of a bike's stay can't be that bike's own.
pub proof fn never_leaves_during_a_stay(history: History, stay: Size, ride: Size) {
  require stay < history.spans.size and ride < history.spans.size
  claim not (history.spans[stay].start < history.spans[ride].start < history.spans[stay].end)
}
