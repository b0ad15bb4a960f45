// One day in full, with the decisions that can be made about it.
import icons { Icon }
import time { Date }
import widgets/dialog
import ../rules/book { Decision }
import ../rules/commemorations
import ../rules/dates { day_and_month, long_date }
import ../rules/entries { Entry, Kind }
import ../rules/holding { Obstacle }
import ../rules/ordo { Placement }
import ../rules/reasons
import ../rules/report
import ../state
import ./approval_form { ApprovalForm, Request }
import ./cases_screen { Options }
import ./standing_row { StandingRow }
import ./verdict { Verdict }

pub view DaySheet(date: Date) {
  live parties = report.parties(state.ordo, date)

  <dialog.Sheet
    side={:right}
    class="day-sheet"
    aria-label={long_date(date)}
    on.close={state.close_day()}
  >
    <header>
      <h2>"{long_date(date)} {date.year}"</h2>
      <button class="ghost icon" aria-label="Close" on.click={state.close_day()}>
        <Icon name={icons.x}/>
      </button>
    </header>
    <ul class="verdicts">
      for party in @parties key party.entry.id {
        <Verdict party={party} date={date}>
          <Actions
            party={party}
            date={date}
            is_outranked={@parties.any(other => other.entry.outranks(party.entry))}
          />
        </Verdict>
      }
    </ul>
    if state.all_cases.first_where(case => case.date == date) is some(case) {
      <h3>"Yours to choose"</h3>
      <Options case={case}/>
    }
  </dialog.Sheet>
}

view Actions(party: Placement, date: Date, is_outranked: Bool) {
  var request: Request? = none

  entry = party.entry
  own_date = entry.date else return

  if own_date != date {
    <div class="row actions"><GoTo date={own_date} words="Back to"/></div>
    return
  }

  if @request is some(kind) {
    <ApprovalForm entry={entry} date={date} request={kind} on.close={@request = none}/>
    return
  }

  if party.has_lapsed_move() and entry.requested_date() is some(wanted) {
    <p class="alert warning">
      "It was to move to {day_and_month(wanted)}, but that day is no longer open to it."
    </p>
  }
  if entry.lapse(:one_year) is none
      and not entry.is_overriding()
      and state.book.decision(entry.id, date, :override) is not none {
    <p class="alert">"Its override will hold again if the move is withdrawn."</p>
  }
  for lapse in entry.lapses key lapse.term {
    <p class="alert warning">
      "Its {lapse.term.label} has lapsed, since it wasn't approved against {reasons.unapproved_names(state.ordo, lapse.unapproved)}."
    </p>
  }
  if holding.yields_to_moved_feast(state.book, state.year, state.ordo, entry) {
    <p class="alert warning">{Obstacle.moved_feast.words}</p>
  }
  <div class="row actions">
    if party.is_moved() and party.day() is some(to) { <GoTo date={to} words="Follow to"/> }
    if (is_outranked and party.fate != :kept) or entry.has_lapsed_override() {
      <button class="small" aria-label="Override for {entry.name}" on.click={@request = :override}>
        "Override…"
      </button>
    } else if is_outranked and entry.holds_one_year_override() and entry.source != :season {
      <button class="small" on.click={@request = :override}>"Override every year…"</button>
    }
    if entry.can_move_by_hand() {
      <button class="small" aria-label="Move {entry.name}" on.click={@request = :move}>
        "Move…"
      </button>
    }
    if commemorations.is_allowed(state.ordo, party) { <Commemorate entry={entry} date={date}/> }
    for kind in [Kind.override, :move, :commemoration] {
      if state.book.decision(entry.id, date, kind) is none { continue }
      <button class="small" on.click={state.withdraw(entry.id, date, kind)}>
        "Withdraw the {kind.name}"
      </button>
    }
  </div>
  for it in state.book.standing key it {
    if entry.id == :observance(it.observance) and it.spans(state.year) {
      <StandingRow decision={it} title="Standing {it.ruling.kind().name}"/>
    }
  }
}

view Commemorate(entry: Entry, date: Date) {
  live decision = Decision { entry: entry.id, date, ruling: :commemorated }

  if not state.book.commemorates(entry.id, date) {
    <button
      class="small"
      aria-label="Commemorate {entry.name}"
      on.click={state.decide([@decision])}
    >
      "Commemorate this year"
    </button>
  }
  if not state.book.commemorates_every_year(entry.id, date) and entry.id is :observance(id) {
    <button
      class="small"
      aria-label="Commemorate {entry.name} every year from this one"
      on.click={state.commemorate_every_year(id)}
    >
      "Commemorate every year from this one"
    </button>
  }
}

view GoTo(date: Date, words: Str) {
  <button class="small" on.click={state.show_day(date)}>"{words} {day_and_month(date)}"</button>
}
