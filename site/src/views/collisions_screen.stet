import fields
import time { Date }
import extra/data_table { DataTable }
import widgets/tabs
import ../rules/report { Collision }
import ../rules/dates { day_and_month, short_date }
import ../rules/ordo { Placement }
import ../rules/reasons
import ../state
import ./parts { DateBlock, Heading, YearPicker }
import ./verdict { Verdict }

table Listing  | label: Str {
  all_days     | "Every collision"
  moves        | "Moves"
  omitted      | "Omitted"
  commemorated | "Commemorations"
}

pub view CollisionsScreen() {
  var listing = Listing.all_days
  live moves = state.collisions.filter(collision => collision.has_move())

  fn size_of(which: Listing) -> Int {
    match which {
      :all_days => state.collisions.size
      :moves => @moves.size
      :omitted => state.omitted.size
      :commemorated => state.commemorated.size
    }
  }

  <Heading
    title="Collisions"
    intro="Where two celebrations want one day, and what the table of ranks proposes."
  >
    <YearPicker/>
  </Heading>
  <tabs.Tabs
    id="listing"
    aria-label="What to list"
    items={Listing.all}
    selected={@listing}
    on.select={@listing = value}
  >
    view label(which) { "{which.label} ({size_of(which)})" }
  </tabs.Tabs>
  <tabs.Panel id="listing">
    match @listing {
      :all_days => <CollisionList items={state.collisions} empty="Nothing collides this year."/>
      :moves => <CollisionList items={@moves} empty="Nothing moves this year."/>
      :omitted => <LossTable
        items={state.omitted}
        label="Omitted observances"
        empty="Nothing is omitted this year."
      />
      :commemorated => <LossTable
        items={state.commemorated}
        label="Commemorations"
        empty="Nothing is commemorated this year."
      />
    }
  </tabs.Panel>
}

view CollisionList(items: [Collision], empty: Str) {
  if items.is_empty() { <p class="empty">{empty}</p> }
  for collision in items {
    <article class="dated">
      <DateBlock date={collision.date}/>
      <ul class="verdicts">
        for party in collision.parties key party.entry.id {
          <Verdict party={party} date={collision.date}/>
        }
      </ul>
      <button
        class="ghost small"
        aria-label="Review {day_and_month(collision.date)}"
        on.click={state.show_day(collision.date)}
      >
        "Review"
      </button>
    </article>
  }
}

data LossRow { place: Int, date: Date?, name: Text, calendar: Text, reason: Text }
LossRow is fields.Fields

const columns = [
  data_table.column("date", "Date"),
  data_table.column("name", "Observance", cell_class: "wrap"),
  data_table.column("calendar", "Calendar", filter: true),
  data_table.column("reason", "Reason", sortable: false, cell_class: "wrap"),
]

// Observances that aren't celebrated, each with the reason.
view LossTable(items: [Placement], label: Str, empty: Str) {
  live rows = List.filled_by(items.size, place => {
    placement = items[place]
    LossRow {
      place,
      date: placement.entry.date,
      name: placement.entry.name,
      calendar: placement.entry.source.label,
      reason: reasons.explain(state.ordo, placement),
    }
  })

  live table = data_table.table(@rows, row => "{row.place}", columns)

  <DataTable table={@table} label={label} empty={empty}>
    view cell(row, field) {
      if field == "date" and row.date is some(date) {
        "{short_date(date)}"
      } else {
        "{@table.cell_text(row, field)}"
      }
    }
  </DataTable>
}
