// One month, with the diocese's calendar beside the parish's, and what's celebrated as a result.
import fields
import time { Date }
import extra/data_table
import ../rules/dates { long_date, month_name, short_date, short_month, short_weekday, weekday_of }
import ../rules/ordo { Placement }
import ../state
import ./parts { Also, Provenance, Swatch }

data Line { date: Date }
Line is fields.Fields

const columns = [
  data_table.column("date", "Day", sortable: false, width: 84),
  data_table.column("diocese", "Diocese", cell_class: "wrap", has_data: false),
  data_table.column("parish", "Parish", cell_class: "wrap", has_data: false),
  data_table.column("principal", "Celebrated", cell_class: "wrap", has_data: false),
]

pub view Ledger() {
  live lines = state.ordo.days.filter(date => date.month == state.month).map(date => Line { date })
  live table =
    data_table.table(@lines, line => "{line.date}", columns, data_table.Query { page_size: 31 })

  <section class="ledger">
    <header>
      <h2>"{month_name(state.month)} {state.year}"</h2>
      <MonthPicker/>
    </header>
    <data_table.Table table={@table} label="The days of the month" cards={false}>
      view cell(line, field) {
        match field {
          "date" => <DayLabel date={line.date}/>
          "principal" => <Principal date={line.date}/>
          else => <Claimants date={line.date} of_parish={field == "parish"}/>
        }
      }
    </data_table.Table>
  </section>
}

view MonthPicker() {
  <div class="segmented months" role="group" aria-label="Month">
    for month in 1..=12 {
      <button
        aria-label={month_name(month)}
        aria-pressed={month == state.month}
        on.click={state.show_month(month)}
      >
        {short_month(month)}
      </button>
    }
  </div>
}

view DayLabel(date: Date) {
  <button
    class="plain row-link day-label"
    class.sunday={weekday_of(date) == :sunday}
    aria-label={long_date(date)}
    on.click={state.show_day(date)}
  >
    <b>{date.day}</b>" "{short_weekday(date)}
  </button>
}

// The seasons are shown with the diocese. A plain weekday is left blank.
view Claimants(date: Date, of_parish: Bool) {
  live all = state.ordo.claimants(date)

  for placement in @all key placement.entry.id {
    if (placement.entry.source == :parish) != of_parish { continue }
    if placement.entry.is_plain_weekday { continue }
    <Claimant placement={placement}/>
  }
}

view Claimant(placement: Placement) {
  live is_commemorated = state.commemorated.has(placement)

  <div class="claimant" class.kept={placement.fate == :kept or @is_commemorated}>
    match placement.fate {
      :kept => "{placement.entry.name}"
      :transferred(to) | :moved_by_hand(to) => {
        "{placement.entry.name} "
        <span class="badge moved">"to {short_date(to)}"</span>
      }
      :omitted(:not_chosen) => <i class="muted">"{placement.entry.name} (optional)"</i>
      :omitted(_) if @is_commemorated => "{placement.entry.name}"
      :omitted(_) => <del>{placement.entry.name}</del>
    }
  </div>
}

view Principal(date: Date) {
  principal = state.ordo.principal(date) else return

  <div class="principal" class.plain-day={principal.entry.is_plain_weekday}>
    <span>
      <Swatch color={principal.entry.color}/><span class="name">{principal.entry.name}</span>
    </span>
    if not principal.entry.is_plain_weekday { <small>{principal.entry.rank.name}</small> }
    <Provenance principal={principal}/>
    if state.all_cases.any(case => case.date == date and not case.is_settled()) {
      <span class="badge warning">"To settle"</span>
    }
    <Also date={date}/>
  </div>
}
