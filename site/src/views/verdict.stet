// One party to a collision: whether it stays, moves or is omitted, and why.
import icons { Icon }
import time { Date }
import ../rules/report
import ../rules/dates { long_date, short_date }
import ../rules/ordo { Placement }
import ../rules/reasons
import ../state
import ./parts { Also, Swatch }

pub view Verdict(party: Placement, date: Date, children: view()) {
  live reason = reasons.explain(state.ordo, party)

  <li class="verdict">
    if party.fate == :kept {
      <span class="badge success">"Stays"</span>
    } else if party.day() == date {
      <span class="badge moved">"Arrives"</span>
    } else if party.is_moved() {
      <span class="badge moved">"Moves"</span>
    } else if state.commemorated.has(party) {
      <span class="badge success">"Also"</span>
    } else {
      <span class="badge">"Omitted"</span>
    }
    <div>
      <p class="title">
        <Swatch color={party.entry.color}/>
        <b>{party.entry.name}</b>
        <small>"{party.entry.rank.name} · {party.entry.source.label}"</small>
      </p>
      if party.day() == date { <Also date={date}/> }
      if party.entry.date is some(from) and from != date {
        <p class="reason">"Its own date is {long_date(from)}."</p>
      } else if not @reason.is_empty() {
        <p class="reason">{@reason}</p>
        <Trail feast={party}/>
      }
      children()
    </div>
  </li>
}

// Follows a feast from its own date, over the days that were closed to it, to where it lands.
view Trail(feast: Placement) {
  if feast.fate is not :transferred(_) | :omitted(:no_day_allowed) { return }

  from = feast.entry.date else return

  <ol class="trail" aria-label="The days that {feast.entry.name} tried">
    <li class="start">{short_date(from)}</li>
    for day in report.trail(state.ordo, feast) {
      <li
        class="closed"
        tabindex="0"
        data-color={day.blocker.color.name}
        data-tip="{short_date(day.date)}: {day.blocker.name}"
      >
        {day.date.day}
      </li>
    }
    <li aria-hidden="true"><Icon name={icons.arrow_right}/></li>
    <li class="landing">
      if feast.day() is some(to) { "{short_date(to)}" } else { "No day" }
    </li>
  </ol>
}
