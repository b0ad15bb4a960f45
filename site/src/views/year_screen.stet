import ../rules/dates { day_and_month, easter }
import ../state
import ./ledger { Ledger }
import ./parts { Heading, Summary, YearPicker }
import ./year_map { YearMap }

pub view YearScreen() {
  <Heading
    title={state.book.parish}
    intro="{state.book.diocese} · Easter is on {day_and_month(easter(state.year))}"
  >
    <YearPicker/>
  </Heading>
  <Summary/>
  <YearMap/>
  <Ledger/>
}
