// The parish's observances and the diocese's, to add to and edit.
import fields
import icons { Icon }
import time { Date }
import extra/data_table { DataTable }
import widgets/tabs
import ../rules/book { Calendar, Seen }
import ../rules/dates { short_date }
import ../rules/ranks { Words }
import ../rules/seasons { Color }
import ../state
import ./files { FileTools }
import ./observance_form { ObservanceForm }
import ./parts { Heading, Swatch, YearPicker }

const calendars: List<Calendar> = [:parish, :diocese]

pub view CalendarsScreen() {
  var calendar: Calendar = :parish

  <Heading
    title="Calendars"
    intro="The observances that return each year. Sundays and the seasons are built in."
  >
    <YearPicker/>
  </Heading>
  <tabs.Tabs
    id="calendars"
    aria-label="Calendar"
    items={calendars}
    selected={@calendar}
    on.select={@calendar = value}
  >
    view label(which) {
      "{which.label} ({state.book.observances.count((_, it) => it.calendar == which)})"
    }
  </tabs.Tabs>
  <tabs.Panel id="calendars"><CalendarPanel key={@calendar} calendar={@calendar}/></tabs.Panel>
  <FileTools calendar={@calendar}/>
}

data Row { id: Int, name: Text, color: Color, when: Text, date: Date?, rank: Text }
Row is fields.Fields

const columns = [
  data_table.column("name", "Observance", cell_class: "wrap"),
  data_table.column("when", "When", sortable: false),
  data_table.column("date", "This year"),
  data_table.column("rank", "Rank", sortable: false, filter: true),
]

type Editing = closed | adding | changing(Seen)

view CalendarPanel(calendar: Calendar) {
  var editing = Editing.closed
  live table = data_table.table(rows_of(calendar), row => "{row.id}", columns, default_sort: "date")

  <div class="stack">
    <div class="row tools">
      <NameField calendar={calendar}/>
      <button class="primary end" on.click={@editing = :adding}>
        <Icon name={icons.plus}/>"Add an observance"
      </button>
    </div>
    <DataTable table={@table} label="Observances" empty="This calendar has no observances yet.">
      view cell(row, field) {
        match field {
          "name" => <button
            class="plain row-link"
            aria-label="Edit {row.name}"
            on.click={@editing = :changing(state.book.look_at(row.id) else return)}
          >
            <Swatch color={row.color}/>" {row.name}"
          </button>
          "date" => if row.date is some(date) { "{short_date(date)}" } else { "No date" }
          else => "{@table.cell_text(row, field)}"
        }
      }
    </DataTable>
  </div>
  if @editing != :closed {
    <ObservanceForm
      calendar={calendar}
      opened={if @editing is :changing(seen) { seen } else { none }}
      on.close={@editing = :closed}
    />
  }
}

fn rows_of(calendar: Calendar) -> List<Row> {
  var rows = List<Row>()
  for id, it in state.book.observances {
    if it.calendar != calendar { continue }
    (date, rank) = (it.when.date_in(state.year), state.book.rank(it.rank_id).name)
    rows.push(Row { id, name: it.name, color: it.color, when: it.when.label(), date, rank })
  }

  rows
}

view NameField(calendar: Calendar) {
  <label>
    "Name of the {calendar.name}"
    <input value={state.book.name_of(calendar)} on.change={rename(calendar, value)}/>
  </label>
}

fn rename(calendar: Calendar, typed: Str) {
  state.rename(calendar, Words.from_typed(typed) else return)
}
