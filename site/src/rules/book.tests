import ./dates
import ./fixtures { approval, fixed, load, observance_of, parish_with, rule_on }
import ./spreadsheet { all_columns }

// Each decision that still applies in 2027, by the calendar, name and date of its observance.
fn decided(book: Book) -> List<Text> {
  book.decisions.filter_map(decision => {
    :observance(id) = decision.entry else return none
    it = book.observances.get(id) else panic("a decision has outlived its observance")
    if it.when.date_in(2027) == decision.date { some(describe(it)) } else { none }
  })
}

fn describe(it: Observance) -> Text { "{it.calendar.name}: {it.name}, {it.when.label()}" }

test "namesakes keep their own decisions when a file reorders them, or drops one" {
  (first, second) = ("Novena,4 July,Local feast,", "Novena,11 July,Local feast,")
  var book = parish_with([first, second])
  rule_on(edit book, 1, :overriding(approval))
  load(edit book, :parish, [second, first])
  expect decided(book) == ["parish: Novena, 11 July"]
  load(edit book, :parish, [second])
  expect decided(book) == ["parish: Novena, 11 July"]
}

test "a file with a wrong date, and then one that corrects it, lose no decision" {
  var book = parish_with(["Novena,4 July,Local feast,"])
  rule_on(edit book, 0, :overriding(approval))
  load(edit book, :parish, ["Novena,4 June,Local feast,"])
  expect decided(book).is_empty()
  load(edit book, :parish, ["Novena,4 July,Local feast,"])
  expect decided(book) == ["parish: Novena, 4 July"]
}

test "a name that's only typed differently in a file keeps its decisions" {
  var book = parish_with(["St Thérèse,4 July,Local feast,"])
  rule_on(edit book, 0, :overriding(approval))
  typed = each("St The\u{301}re\u{300}se", "St Thérèse\u{a0}", "ST THÉRÈSE")
  load(edit book, :parish, ["{typed},4 July,Local feast,"])
  expect decided(book).size == 1
}

// With two names and three dates, most files have namesakes, and share rows with the book.
type Name = aidan | bede
type Day = Int where 1 <= it <= 3
data Row { name: Name, day: Day, rank: Standard }

fn observance(row: Row, calendar: Calendar) -> Observance {
  observance_of(row.name.name, fixed(7, row.day), row.rank, calendar: calendar)
}

test "a file with a rank that has gone changes nothing" {
  var book = parish_with(["Novena,4 July,Local feast,"])
  before = copy book
  good = observance(Row { name: :aidan, day: 1, rank: :feast }, :parish)
  expect book.replace_calendar(
    :parish,
    [good, Observance { ..good, rank_id: 99 }],
    all_columns,
  ) fails UnknownRank {}
  expect book == before
}

test "a file replaces one calendar, and only the decisions on what it lacks stop applying" (
  had: List<(Row, Calendar)>,
  rows: List<Row>,
  calendar: Calendar,
) {
  var book = Book()
  for at, (row, its_calendar) in had {
    book.save_observance(none, observance(row, its_calendar))
    rule_on(edit book, at, :moved(dates.date(2027, 7, 9), approval))
  }

  incoming = rows.map(row => observance(row, calendar))
  others = book.observances.values().filter(it => it.calendar != calendar)
  before = decided(book)
  book.replace_calendar(calendar, incoming, all_columns)

  (found, wanted) = (book.observances.values(), others + incoming)
  expect found.size == wanted.size
  expect wanted.all(one => found.count(it => it == one) == wanted.count(it => it == one))
  after = decided(book)
  for one in before {
    expect after.count(it => it == one)
      == min(before.count(it => it == one), wanted.count(it => describe(it) == one))
  }
}

fn approved_against(book: Book) -> List<Text>? {
  book.decisions[0].against.map(all => all.map(it => Text(book.rank(it.rank_id).name)))
}

test "an override records what outranks it on its date, and no equal, lower rank or other date" {
  var book = parish_with([
    "Aidan,4 July,Memorial,",
    "Bede,4 July,Memorial,",
    "Chad,4 July,Feast,optional",
    "Dunstan,4 July,Local memorial,",
    "Ebba,5 July,Solemnity,",
  ])
  rule_on(edit book, 0, :overriding(approval))
  expect approved_against(book) == some(["Sunday", "Feast"])
}

test "an override that was approved against nothing isn't taken for one from an older page" {
  var book = parish_with(["Aidan,6 July,Memorial,"])
  rule_on(edit book, 0, :overriding(approval))
  load(edit book, :diocese, ["Bede,6 July,Feast,"])
  expect Book.from_saved(json.encode(book)) == book and approved_against(book) == some([])
}
