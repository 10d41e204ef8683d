// The bike that's being followed: a row of its own, and its line through the city.
import icons { Icon }
import ../chart/frame { chart_width }
import ../chart/shapes { Stretch, bars, label_for, marks }
import ../chart/thread { thread_of }
import ../focus
import ../rules/entry { Entry }
import ../rules/evidence { is_quick_return }
import ../rules/history { History, Span }
import ../study
import ../words
import ./surface { Surface }
import ./track { Track }

live history = study.current.bikes.get(focus.bike_name else "")?.history else Frozen.of(History())
live in_view = @history.spans.filter(span => focus.shown.overlaps(span.start, span.end))
live entries = study.current.entries.filter(entry => focus.bike_name == entry.bike)

// The stays come from its course, which has the locks. A gap stays whole, as in its history.
live course = study.current.bikes.get(focus.bike_name else "")?.course else Frozen.of(History())

live stays = @course.spans.filter(
  span => span.state is :parked | :locked and focus.shown.overlaps(span.start, span.end)
)

live drawn = @stays + @in_view.filter(span => span.state != :parked)

pub view FollowedRow() {
  name = focus.bike_name else return
  labels =
    @in_view.filter_map(span => label_for(focus.shown, span.start, span.end, short_text(span)))

  <div class="rows followed">
    <div class="lane">
      <div class="lane-name">
        <b>"Bike {name}"</b>
        <button
          class="ghost icon small"
          aria-label="Stop following"
          on.click={focus.choose_bike(none)}
        >
          <Icon name={icons.x}/>
        </button>
      </div>
      <Track labels={labels}>
        <path class="stay" d={bars_of(span => span.state == :parked)}/>
        <path class="suspect-stay" d={bars(focus.shown, suspect_stretches(name))}/>
        <path class="lock" d={bars_of(span => span.state == :locked)}/>
        <path class="ride" d={bars_of(span => span.state == :moving(:rider))}/>
        <path class="van" d={bars_of(span => span.state == :moving(:van))}/>
        <path class="gap" d={bars_of(span => span.state is :gap(_))}/>
        <path
          class="quick-return"
          d={marks(focus.shown, @in_view.filter(is_quick_return).map(span => span.start))}
        />
        <path class="entry" d={marks(focus.shown, @entries.map(time_shown))}/>
      </Track>
    </div>
    <Surface label="Timeline of bike {name}" rows={1} on.tap={go_to_bike(value.at)}/>
  </div>
  <p class="whereabouts">"{words.moment(focus.cursor.at)}: {whereabouts(focus.cursor.at)}"</p>
  if not @entries.is_empty() { <Entries/> }
}

view Entries() {
  <ul class="entries" aria-label="The crew's entries for this bike">
    for i, entry in @entries key i row_height 18 {
      <li>
        <button class="link" on.click={focus.show_entry(entry)}>
          {words.full_moment(entry.at)}
        </button>
        " {entry.event.label}"
        if entry.station is some(station) { " · {station}" }
      </li>
    }
  </ul>
}

// An entry from outside the season is marked at its edge.
fn time_shown(entry: Entry) -> Int { entry.at.clamp(study.current.start, study.current.end) }

fn bars_of(is_wanted: fn(Span) -> Bool) -> Text {
  bars(focus.shown, @drawn
    .filter(span => is_wanted(span))
    .map(span => Stretch { start: span.start, end: span.end }))
}

fn suspect_stretches(name: Str) -> List<Stretch> {
  spells = study.uncleared.filter(spell => spell.bike == name)
  @stays.filter(span => span.state == :parked).filter_map(span => {
    spell = try spells.first_where(one => one.start <= span.start < one.end)
    some(Stretch { start: span.start, end: min(span.end, spell.end) })
  })
}

fn go_to_bike(at: Int) {
  station = @history.span_at(at)?.from.station else focus.cursor.station
  focus.point_at(station, at)
}

fn short_text(span: Span) -> Text {
  match span.state {
    :parked => span.from.station
    :moving(:rider) => "Ride"
    :moving(:van) => "Van"
    else => ""
  }
}

fn whereabouts(at: Int) -> Text {
  span = @history.span_at(at) else return "not in the records yet"
  locked = if @course.span_at(at)?.state == :locked { ". It's locked" } else { "" }
  match span.state {
    :parked if span.end >= study.current.end and not was_seen_until_the_end(span) =>
      "at {span.from.station}, though no later record confirms it{locked}"
    :parked => "standing at {span.from.station}, for {words.duration(@history.time_standing(at))} in all{locked}"
    :moving(:rider) if is_quick_return(span) => "being brought straight back to {span.to.station}"
    :moving(:rider) => "on a ride from {span.from.station} to {span.to.station}"
    :moving(:van) => "in a van from {span.from.station} to {span.to.station}"
    :gap(:moved) =>
      "in a gap, somewhere between {words.place(span.from)} and {words.place(span.to)}"
    :gap(doubt) => "in a gap, last seen at {words.place(span.from)}. {doubt.text}"
    :locked | :checked(_) => panic("only a course has locks and checks")
  }
}

// Only a sighting puts another wait after a stay.
fn was_seen_until_the_end(stay: Span) -> Bool {
  position = @history.spans.find(stay) else return false
  @history.spans.get(position + 1)?.state is some(:parked | :gap(_))
}

pub view FollowedThread() {
  live thread = thread_of(focus.shown, @drawn, study.station_names)

  <svg
    class="thread"
    viewBox="0 0 {chart_width} {study.station_names.size}"
    preserveAspectRatio="none"
    aria-hidden="true"
  >
    <path class="stay" d={@thread.stays}/>
    <path class="lock" d={@thread.locks}/>
    <path class="ride" d={@thread.rides}/>
    <path class="van" d={@thread.vans}/>
    <path class="gap" d={@thread.gaps}/>
    <path class="quick-return" d={@thread.quick_returns}/>
  </svg>
}
