import ../rules/dates { day_and_month, easter }
import ../state
import ./ledger { Ledger }
import ./parts { Heading, YearPicker }
import ./year_map { YearMap }

pub view YearScreen() {
  <Heading
    title={state.book.parish}
    intro="{state.book.diocese} · Easter is on {day_and_month(easter(state.year))}"
  >
    <YearPicker/>
  </Heading>
  <Summary/>
  <YearMap/>
  <Ledger/>
}

view Summary() {
  live moved = state.ordo.placements.count(placement => placement.is_moved())

  <p class="summary">
    "The two calendars make "
    <a href="?screen=collisions">{state.collisions.size.with_noun("collision", "collisions")}</a>
    " this year. {@moved.with_noun("celebration moves", "celebrations move")}, "
    "{state.omitted.size.with_noun("is", "are")} omitted, and "
    <a href="?screen=cases">{state.open_cases.with_noun("optional case", "optional cases")}</a>
    if state.open_cases == 1 { " is left to settle." } else { " are left to settle." }
  </p>
}
