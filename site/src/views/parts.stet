// Small pieces that several screens share.
import icons { Icon }
import time { Date }
import ../rules/dates { Year, long_date, short_date, short_month, short_weekday }
import ../rules/ordo { Placement }
import ../rules/seasons { Color }
import ../state

pub view Heading(title: Str, intro: Str, children: view()) {
  <header class="heading">
    <hgroup><h1>{title}</h1><p>{intro}</p></hgroup>
    children()
  </header>
}

pub view YearPicker() {
  <div class="year-picker" role="group" aria-label="Year to plan">
    <button
      class="ghost icon"
      aria-label="Previous year"
      disabled={Year.of(state.year - 1) is none}
      on.click={state.show_year(state.year - 1)}
    >
      <Icon name={icons.chevron_left}/>
    </button>
    <input
      aria-label="Year"
      inputmode="numeric"
      value={state.year}
      on.change={state.show_year(value)}
    />
    <button
      class="ghost icon"
      aria-label="Next year"
      disabled={Year.of(state.year + 1) is none}
      on.click={state.show_year(state.year + 1)}
    >
      <Icon name={icons.chevron_right}/>
    </button>
  </div>
}

pub view Swatch(color: Color) {
  <span class="swatch" data-color={color.name} role="img" aria-label={color.label}></span>
}

// Says where a celebration came from, or that it's there by an override.
pub view Provenance(principal: Placement) {
  if principal.fate != :kept and principal.entry.date is some(from) {
    <span class="badge moved">"from {short_date(from)}"</span>
  } else if principal.entry.is_overriding() {
    <span class="badge danger">"Override"</span>
  }
}

// The commemorations that go under a day's celebration.
pub view Also(date: Date) {
  <AlsoNamed commemorated={state.commemorated.filter(it => it.entry.date == date)}/>
}

pub view AlsoNamed(commemorated: [Placement]) {
  for it in commemorated key it.entry.id { <span class="also">"Also: {it.entry.name}"</span> }
}

// A date as a leaf from a tear-off calendar.
pub view DateBlock(date: Date) {
  <h2 class="date-block" aria-label={long_date(date)}>
    <small>{short_month(date.month)}</small>
    <b>{date.day}</b>
    <small>{short_weekday(date)}</small>
  </h2>
}

pub view Summary() {
  live moved = state.ordo.placements.count(placement => placement.is_moved())

  <p class="summary">
    "The two calendars make "
    <a href="?screen=collisions">{state.collisions.size.with_noun("collision", "collisions")}</a>
    " this year. {@moved.with_noun("celebration moves", "celebrations move")}, "
    "{state.omitted.size.with_noun("is", "are")} omitted, and "
    <a href="?screen=cases">{state.open_cases.with_noun("optional case", "optional cases")}</a>
    if state.open_cases == 1 { " is left to settle." } else { " are left to settle." }
  </p>
}
