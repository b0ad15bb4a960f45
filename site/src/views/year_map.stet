// The whole year as a wall planner, in its liturgical colors, with an arrow for each move.
import time { Date }
import ../rules/dates { Weekday, short_date, short_month }
import ../rules/ordo { Placement }
import ../rules/ranks { Standard }
import ../state

const pitch = 28
const left_margin = 38
const top_margin = 20

// A month of 31 days that begins on a Saturday ends in the 37th column.
const columns = 37
const width = left_margin + columns * pitch
const height = top_margin + 12 * pitch

// The weeks line up, so a month starts as far in as its first day is from Sunday.
fn center(date: Date) -> (Int, Int) {
  column = date.with_day(1).weekday() % 7 + date.day - 1
  (column_center(column), row_center(date.month))
}

fn column_center(column: Int) -> Int { left_margin + column * pitch + pitch / 2 }

fn row_center(month: Int) -> Int { top_margin + month * pitch - pitch / 2 }

// The ledger below has the same days as buttons, for the keyboard and for screen readers.
pub view YearMap() {
  live collided = Set.of(state.collisions.map(collision => collision.date))

  <figure>
    <svg
      class="map"
      viewBox="0 0 {width} {height}"
      role="img"
      aria-label="The year in its liturgical colors"
    >
      <marker
        id="arrowhead"
        viewBox="0 0 6 6"
        refX="4"
        refY="3"
        markerWidth="4"
        markerHeight="4"
        orient="auto"
      >
        <path d="M0 0 L6 3 L0 6 z"/>
      </marker>
      <Axes/>
      for date in state.ordo.days key date {
        <Cell date={date} has_collision={@collided.has(date)}/>
      }
      for feast in state.ordo.placements.filter(it => it.is_moved()) key feast.entry.id {
        <Arrow feast={feast}/>
      }
    </svg>
    <figcaption>
      <span><i class="key strong"></i>"Sunday, feast or solemnity"</span>
      <span><i class="key middling"></i>"Memorial"</span>
      <span><i class="key faint"></i>"Weekday"</span>
      <span><i class="key ring"></i>"Parish observance"</span>
      <span><i class="key dot"></i>"Collision"</span>
      <span><i class="key line"></i>"Move"</span>
    </figcaption>
  </figure>
}

view Axes() {
  for column in 0..columns {
    <text class="axis" x={column_center(column)} y="9">
      {Weekday.all[(column + 6) % 7].label.first_bytes(1)}
    </text>
  }
  for month in 1..=12 {
    <text
      class="axis month"
      role="presentation"
      class.current={month == state.month}
      x="16"
      y={row_center(month)}
      on.click={state.show_month(month)}
    >
      {short_month(month)}
    </text>
  }
}

view Cell(date: Date, has_collision: Bool) {
  (x, y) = center(date)
  entry = state.ordo.principal(date)?.entry

  <g
    class="cell"
    role="presentation"
    class.faint={entry?.is_plain_weekday else true}
    class.strong={entry is some(it) and it.level < state.book.level_of(Standard.major_weekday.id())}
    class.parish={entry?.source == some(:parish)}
    data-color={entry?.color.name}
    data-tip="{short_date(date)}: {entry?.name else "no celebration"}"
    transform="translate({x} {y})"
    on.click={state.show_day(date)}
  >
    <rect x="-12.5" y="-12.5" width="25" height="25" rx="4"/>
    <text>{date.day}</text>
    if has_collision { <circle cx="10" cy="-10" r="3.5"/> }
  </g>
}

// An arrow bows toward the middle of the map, where there is room, and more so the longer it is.
view Arrow(feast: Placement) {
  (from_x, from_y) = center(feast.entry.date else return)
  (to_x, to_y) = center(feast.day() else return)
  side = if from_y < height / 2 { 1 } else { -1 }
  (start, end) = (from_y + 9 * side, to_y + 11 * side)
  bow = side * (14 + (to_x - from_x).abs() / 14)

  <path
    class="arrow"
    d="M{from_x} {start} C{from_x} {start + bow} {to_x} {end + bow} {to_x} {end}"
  />
}
