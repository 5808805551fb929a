// A design's power in a few words, colored by whether it meets the target.
import ../rules/assumptions { Assumptions }
import ../rules/evidence { Evidence }
import ../rules/power
import ../rules/wording

pub view PowerLabel(assumed: Assumptions, evidence: Evidence?) {
  if evidence is some(found) {
    chance = power.chance(assumed, found)
    <b class.short={not assumed.target.is_met_by(chance)}>
      "{wording.chance(chance, assumed.target)} power"
    </b>
  } else {
    <b class="short">"No estimate"</b>
  }
}
