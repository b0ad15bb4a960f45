import ../rules/dates { day_and_month, easter }
import ../rules/sample
import ../state
import ./ledger { Ledger }
import ./parts { Heading, Summary, YearPicker }
import ./year_map { YearMap }

pub view YearScreen() {
  <Heading
    title={state.book.parish}
    intro="{state.book.diocese} · Easter is on {day_and_month(easter(state.year))}"
  >
    <YearPicker/>
  </Heading>
  <Summary/>
  <YearMap/>
  if state.book.parish == sample.parish {
    <p class="alert">
      <span>
        "This is a sample parish. Pick any day to see how it was settled, or "
        <a href="?screen=calendars">"put in your own parish"</a>"."
      </span>
    </p>
  }
  <Ledger/>
}
