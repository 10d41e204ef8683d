// The chosen station at the chosen moment, with buttons to step from one rider to the next.
import icons { Icon }
import ../chart/snapshot { RackedBike, Slot, slots_at }
import ../focus
import ../study
import ../words
import ./bicycle { Bicycle }

live slots = if focus.station is some(station) and focus.layout is some(layout) {
  slots_at(station, layout, focus.cursor.at, focus.cursor.pickup)
} else {
  List<Slot>()
}

live is_hollow = study.stocks.get(focus.cursor.station)?.hollows
    .any(one => one.start <= focus.cursor.at < one.end)
  else false

pub view Rack() {
  <section class="panel rack" aria-label="The station at one moment">
    <header>
      <h2>{focus.cursor.station} " " <span class="when">{words.moment(focus.cursor.at)}</span></h2>
      <Stepper/>
    </header>
    <p class="caption" class.is-hollow={@is_hollow}>
      {caption(@slots.filter_map(slot => slot.racked), @is_hollow)}
    </p>
    <ol class="slots">
      for i, slot in @slots key i {
        <li class="slot">
          if slot.racked is some(racked) { <Parked racked={racked} key={racked.bike}/> }
          <span
            class="dock"
            class.unpopular={slot.is_unpopular}
            data-tip={if slot.is_unpopular { "Riders seldom choose this dock" } else { none }}
          >
            {slot.dock else ""}
          </span>
        </li>
      }
    </ol>
  </section>
}

view Stepper() {
  <div class="row stepper">
    <button
      class="small ghost"
      disabled={focus.previous_pickup is none}
      on.click={focus.step_to(focus.previous_pickup)}
    >
      <Icon name={icons.chevron_left}/>"Previous rider"
    </button>
    <button
      class="small"
      disabled={focus.previous_pickup is none and focus.next_pickup is none}
      on.click={focus.toggle_replay()}
    >
      if focus.is_replaying {
        <Icon name={icons.pause}/>"Pause"
      } else {
        <Icon name={icons.play}/>"Replay"
      }
    </button>
    <button
      class="small ghost"
      disabled={focus.next_pickup is none}
      on.click={focus.step_to(focus.next_pickup)}
    >
      "Next rider"<Icon name={icons.chevron_right}/>
    </button>
  </div>
}

view Parked(racked: RackedBike) {
  live is_suspect = study.uncleared.any(
    spell => spell.bike == racked.bike and spell.start <= focus.cursor.at <= spell.end
  )

  lock_note = if racked.is_locked { ", locked" } else { "" }

  <button
    class="plain parked"
    class.suspect={@is_suspect}
    class.locked={racked.is_locked}
    class.taken={racked.fate == :taken}
    aria-label="Follow bike {racked.bike}{if @is_suspect { ", a suspect" } else { "" }}{lock_note}"
    aria-current={focus.bike_name == racked.bike}
    on.click={focus.choose_bike(racked.bike)}
  >
    <b>{racked.bike}</b>
    <small>
      if racked.is_locked { <Icon name={icons.lock}/>"Locked" }
      if racked.chance is some(chance) { "{(chance * 100.0).to_fixed(0)}%" }
    </small>
    <Bicycle is_flat={@is_suspect} has_rider={racked.fate == :taken}/>
  </button>
}

fn caption(bikes: [RackedBike], only_looks_stocked: Bool) -> Text {
  taken = bikes.first_where(one => one.fate == :taken) else {
    if bikes.is_empty() { return "No bike is known to be here." }
    locked = bikes.count(one => one.is_locked)
    count = bikes.size.with_noun("bike stands", "bikes stand")
    locks = if locked == 0 { "" } else { " ({locked} locked)" }
    return if only_looks_stocked {
      "{count} here{locks}, but the station only looks stocked."
    } else {
      "{count} here{locks}."
    }
  }

  if taken.is_locked {
    return "A rider takes {taken.bike}, which the crew's log has as locked. "
      + "So nobody knows how many choices there were, and no bike gets points."
  }

  if taken.chance is none {
    return "A rider takes {taken.bike}, which wasn't known to be standing here. "
      + "So nobody knows how many choices there were, and no bike gets points."
  }

  if bikes.count(one => one.chance is not none) == 1 {
    return "A rider takes {taken.bike}, with no other to choose."
  }

  passed = bikes.count(one => one.fate == :passed_over)
  "A rider takes {taken.bike} and passes over {passed.with_noun("other", "others")}. "
    + "The percentages are each bike's chance of being picked, if all were sound."
}
