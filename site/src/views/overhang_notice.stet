// Warns that the van moves begin well before the trips, or go on well after them.
import ../rules/journey { hour }
import ../rules/overhangs { allowed_overhang }
import ../study
import ../words

pub view OverhangNotice() {
  live found = study.current.overhangs

  if @found.before is not none or @found.after is not none {
    <section class="alert warning overhangs" aria-label="Van moves beyond the trips">
      <p>
        <b>"Trips may be missing, or a date may be wrong. "</b>
        "The van moves run more than {allowed_overhang / hour} hours beyond the trips. "
        "Missing trips leave gaps, which can hide a suspect."
      </p>
      <ul>
        if @found.before is some(one) {
          <li>
            "A van move starts on {words.full_moment(one.van)}, "
            "but the first trip starts on {words.full_moment(one.trip)}."
          </li>
        }
        if @found.after is some(one) {
          <li>
            "The last trip ends on {words.full_moment(one.trip)}, "
            "but a van move ends on {words.full_moment(one.van)}."
          </li>
        }
      </ul>
    </section>
  }
}
