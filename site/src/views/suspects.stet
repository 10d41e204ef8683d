// The list of suspect bikes, each with the case against it.
import icons { Icon }
import ../files/download { download_csv }
import ../files/writing { suspects_csv }
import ../focus
import ../rules/bike { Spell }
import ../rules/evidence { Evidence, Strictness }
import ../study
import ../words

pub view Suspects() {
  live most_points = study.suspects.map(spell => spell.evidence.points()).max() else 1

  <section class="panel suspects" aria-labelledby="suspects-title">
    <header>
      <h2 id="suspects-title">"Suspect bikes"</h2>
      <select
        aria-label="Points needed"
        value={study.strictness}
        on.change={study.set_strictness(value)}
      >
        for choice in Strictness.all {
          <option value={choice.name}>"{choice.label}: {choice.points}+"</option>
        }
      </select>
    </header>
    if study.suspects.is_empty() {
      <p class="empty">
        "No bike was refused often enough to reach {study.strictness.points} points."
      </p>
    }
    <ol>
      for i, spell in study.suspects key i {
        <li><Case spell={spell} most_points={@most_points}/></li>
      }
    </ol>
    if not study.suspects.is_empty() {
      <footer>
        <button class="ghost small" on.click={download_for_crew()}>
          <Icon name={icons.download}/>"Download for the crew"
        </button>
      </footer>
    }
  </section>
}

// The date keeps one round's file from replacing another's when they're loaded as logs.
fn download_for_crew() {
  last_day = words.date_of(study.current.end)
  download_csv("suspect-bikes-{last_day}.csv", suspects_csv(study.suspects))
}

view Case(spell: Spell, most_points: Int) {
  <button
    class="plain case"
    aria-current={focus.bike_name == spell.bike}
    on.click={focus.show_spell(spell)}
  >
    <span class="case-title">
      <b>"Bike {spell.bike}"</b>
      <span class="badge outcome-{spell.outcome.name}">{spell.outcome.label}</span>
      <span class="points">"{spell.evidence.points()} points"</span>
    </span>
    <span class="muted">"{words.place(spell.last_place())} · {dates(spell)}"</span>
    <span class="weight" aria-hidden="true">
      <i class="by-passes" style.width="{100 * spell.evidence.pass_points() / most_points}%"></i>
      <i class="by-returns" style.width="{100 * spell.evidence.return_points() / most_points}%"></i>
    </span>
    <Counts evidence={spell.evidence}/>
  </button>
}

view Counts(evidence: Evidence) {
  <span class="counts">
    if evidence.passes > 0 {
      <span>
        <i class="by-passes"></i>"Passed over {evidence.passes.with_noun("time", "times")}"
      </span>
    }
    if evidence.quick_returns > 0 {
      <span>
        <i class="by-returns"></i>
        {evidence.quick_returns.with_noun("quick return", "quick returns")}
      </span>
    }
  </span>
}

fn dates(spell: Spell) -> Text {
  if spell.outcome is :waiting | :locked | :missing { return "since {words.date(spell.start)}" }
  "{words.date(spell.start)} – {words.date(spell.end)}"
}
