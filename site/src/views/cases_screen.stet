import icons { Icon }
import widgets/toasts
import ../rules/book { Decision }
import ../rules/cases { Case }
import ../rules/dates { Year }
import ../rules/year { settle_year }
import ../state
import ./parts { DateBlock, Heading, Swatch, YearPicker }

pub view CasesScreen() {
  live total = state.all_cases.size
  live settled = @total - state.open_cases

  <Heading
    title="To settle"
    intro="On these days the table leaves the choice to you. Until you choose, the proposal stands."
  >
    <YearPicker/>
  </Heading>
  if @total == 0 {
    <p class="empty">"There are no optional cases this year."</p>
  } else {
    <div class="row">
      <progress aria-label="Cases settled" value={@settled} max={@total}></progress>
      <span class="count" role="status">"{@settled} of {@total} settled"</span>
      <button disabled={state.open_cases == 0} on.click={repeat_last_year()}>
        "Repeat last year's choices"
      </button>
      <button
        disabled={state.open_cases == 0}
        on.click={choose(cases.accept_proposals(state.all_cases))}
      >
        "Accept the remaining proposals"
      </button>
    </div>
    <div>
      for case in state.all_cases {
        <article class="dated"><DateBlock date={case.date}/><Options case={case}/></article>
      }
    </div>
  }
}

// Returns how many were recorded, and says why any other wasn't.
fn choose(choices: [Decision]) -> ignorable Size {
  state.decide(choices)
  refused = choices.filter(choice => not state.book.decisions.has(choice))
  for choice in refused {
    toasts.show(
      "The choice for {dates.day_and_month(choice.date)} wasn't made, since that feast has a move by hand on record. Review it under Questions, and withdraw the move first.",
      kind: :warning,
      duration: 15s,
    )
  }

  choices.size - refused.size
}

fn repeat_last_year() {
  last_year = Year.of(state.year - 1).map(year => cases.cases(settle_year(state.book, year)))
  repeated = cases.repeat_choices(state.all_cases, last_year else [])
  settled = choose(repeated)
  toasts.show(
    if repeated.is_empty() {
      "None of the open cases was settled in {state.year - 1}."
    } else {
      "Settled {settled.with_noun("case", "cases")} as in {state.year - 1}."
    }
  )
}

// A press on the chosen option opens the case again, and the rest of a double click leaves it open.
pub view Options(case: Case) {
  <div
    class="options"
    role="group"
    aria-label="What to celebrate on {dates.day_and_month(case.date)}"
  >
    for option in case.options key option.id {
      has_day = option.id == case.holder.id
      is_chosen = has_day and case.is_settled()
      <button
        class="plain option"
        aria-label={option.name}
        aria-pressed={is_chosen}
        on.click={
          if is_chosen {
            state.withdraw(option.id, case.date, :choice)
          } else if event.click_count != 2 {
            choose([case.choice_of(option.id)])
          }
        }
      >
        <b><Swatch color={option.color}/>" {option.name}"</b>
        <small>
          "{option.rank.name} · {option.source.label}"
          if is_chosen {
            <span class="success"><Icon name={icons.check}/>"Chosen"</span>
          } else if has_day {
            <span class="warning">
              if case.is_tie() { "Proposed in a tie" } else { "Proposed" }
            </span>
          }
        </small>
      </button>
    }
  </div>
}
