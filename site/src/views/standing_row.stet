// One standing decision, with what can be done about it in the year on show. Key it by its
// decision. Keyed by its place, its button would stay under a double click and end the next one
// too.
import ../rules/reasons
import ../rules/standing_years { Standing }
import ../state

pub view StandingRow(decision: Standing, title: Str) {
  <div class="standing" role="group" aria-label={title}>
    <div>
      <p><b>{title}</b></p>
      <p class="muted">{terms(decision)}</p>
    </div>
    <div class="row">
      if decision.applies_in(state.year) {
        <button class="small" on.click={state.set_skipped(decision, true)}>"Not this year"</button>
      } else if decision.spans(state.year) {
        <button class="small" on.click={state.set_skipped(decision, false)}>
          "Take back the skip"
        </button>
      }
      if not decision.is_over_by(state.year) {
        <button class="small" on.click={state.end_standing(decision)}>"End it"</button>
      }
    </div>
  </div>
}

fn terms(decision: Standing) -> Text {
  var words = match decision.last {
    none => "Every year from {decision.first}"
    some(last) if last == decision.first => "In {last} alone"
    some(last) => "From {decision.first} to {last}"
  }

  if decision.ruling is :overriding(approval) {
    words.add(", {reasons.approved(approval)}")
  } else {
    words.add(".")
  }

  if not decision.skips.is_empty() {
    words.add(" Skipped in {decision.skips.map(year => "{year}").join(", ")}.")
  }

  words
}
