// Warns of the times when the trips stop. The longest is first, as it's the likeliest mistake.
import ../rules/journey { hour }
import ../rules/silences { longest_lull }
import ../study
import ../words

pub view SilenceNotice() {
  live silences = study.current.silences.longest_first()

  if not @silences.is_empty() {
    <section class="alert warning silences" aria-label="Silences">
      <p>
        <b>"{@silences.size.with_noun("silence", "silences")}. "</b>
        "No trip starts or ends for more than {longest_lull / hour} hours, so none of that time "
        "counts as only looking stocked. A file may be missing, or a date may be wrong."
      </p>
      <ul tabindex="0">
        for one in @silences key one.start row_height 20 {
          <li>
            "{words.full_moment(one.start)} – {words.full_moment(one.end)} "
            "({words.duration(one.end - one.start)})"
          </li>
        }
      </ul>
    </section>
  }
}
