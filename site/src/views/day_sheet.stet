// One day in full, with the decisions that can be made about it.
import icons { Icon }
import time { Date }
import widgets/dialog
import ../rules/book { Decision }
import ../rules/dates { day_and_month, long_date }
import ../rules/entries { Entry }
import ../rules/offers { Notice, Offer }
import ../rules/ordo { Placement }
import ../rules/reasons
import ../rules/report
import ../rules/standing_refusals { Obstacle }
import ../state
import ./approval_form { ApprovalForm, Request }
import ./cases_screen { Options }
import ./standing_row { StandingRow }
import ./verdict { Verdict }

pub view DaySheet(date: Date) {
  live parties = report.parties(state.ordo, date)

  <dialog.Sheet
    side={:right}
    class="day-sheet"
    aria-label={long_date(date)}
    on.close={state.close_day()}
  >
    <header>
      <h2>"{long_date(date)} {date.year}"</h2>
      <button class="ghost icon" aria-label="Close" on.click={state.close_day()}>
        <Icon name={icons.x}/>
      </button>
    </header>
    <ul class="verdicts">
      for party in @parties key party.entry.id {
        <Verdict party={party} date={date}>
          <Actions party={party} parties={@parties} date={date}/>
        </Verdict>
      }
    </ul>
    if state.all_cases.first_where(case => case.date == date) is some(case) {
      <h3>"Yours to choose"</h3>
      <Options case={case}/>
    }
  </dialog.Sheet>
}

view Actions(party: Placement, parties: [Placement], date: Date) {
  var request: Request? = none

  entry = party.entry
  own_date = entry.date else return

  if own_date != date {
    <div class="row actions"><GoTo date={own_date} words="Back to"/></div>
    return
  }

  if @request is some(kind) {
    <ApprovalForm entry={entry} date={date} request={kind} on.close={@request = none}/>
    return
  }

  for notice in offers.notices(state.book, state.year, state.ordo, party) key notice {
    <p class="alert" class.warning={notice != :waiting_override}>{words_of(notice)}</p>
  }
  <div class="row actions">
    for offer in offers.offers(state.book, state.ordo, party, parties) key offer {
      <OfferButton offer={offer} entry={entry} date={date} on.request={@request = value}/>
    }
  </div>
  for it in state.book.standing key it {
    if entry.id == :observance(it.observance) and it.spans(state.year) {
      <StandingRow decision={it} title="Standing {it.ruling.kind().name}"/>
    }
  }
}

fn words_of(notice: Notice) -> Text {
  match notice {
    :lapsed_move(to) =>
      "It was to move to {day_and_month(to)}, but that day is no longer open to it."
    :waiting_override => "Its override will hold again if the move is withdrawn."
    :lapsed_override(lapse) => {
      others = reasons.unapproved_names(state.ordo, lapse.unapproved)
      "Its {lapse.term.label} has lapsed, since it wasn't approved against {others}."
    }
    :moved_feast => Obstacle.moved_feast.words
  }
}

// What needs an approval isn't done at once, but asks for its form.
view OfferButton(offer: Offer, entry: Entry, date: Date, on.request: Request) {
  match offer {
    :follow(to) => <GoTo date={to} words="Follow to"/>
    :override => <button
      class="small"
      aria-label="Override for {entry.name}"
      on.click={on.request(:override)}
    >
      "Override…"
    </button>
    :override_every_year => <button class="small" on.click={on.request(:override)}>
      "Override every year…"
    </button>
    :move => <button class="small" aria-label="Move {entry.name}" on.click={on.request(:move)}>
      "Move…"
    </button>
    :commemorate => <button
      class="small"
      aria-label="Commemorate {entry.name}"
      on.click={state.decide([Decision { entry: entry.id, date, ruling: :commemorated }])}
    >
      "Commemorate this year"
    </button>
    :commemorate_every_year(id) => <button
      class="small"
      aria-label="Commemorate {entry.name} every year from this one"
      on.click={state.commemorate_every_year(id)}
    >
      "Commemorate every year from this one"
    </button>
    :withdraw(kind) => <button class="small" on.click={state.withdraw(entry.id, date, kind)}>
      "Withdraw the {kind.name}"
    </button>
  }
}

view GoTo(date: Date, words: Str) {
  <button class="small" on.click={state.show_day(date)}>"{words} {day_and_month(date)}"</button>
}
