import json
import ./book { Book, Decision }
import ./dates { date }
import ./fixtures { approval, empty_sheet, load, parish_with, rule_from, rule_on }
import ./removals { removals }

const rows: [Str] = ["Aidan,6 July,Feast,", "Bede,6 July,Memorial,later"]

// The years from 2026 to 2033 in which each standing decision applies.
fn years(book: Book) -> List<Text> {
  book.standing.map(it => {
    applying = List.filled_by(8, at => Year(2026 + at)).filter(year => it.applies_in(year))
    "{it.ruling.kind().name}: {applying.map(year => "{year - 2000}").join(" ")}"
  })
}

test "a standing decision replaces those of its observance and kind, from its first year on" {
  var book = parish_with(rows)
  rule_from(edit book, 0, 2032, :commemorated)
  rule_from(edit book, 1, 2031, :overriding(approval))
  rule_from(edit book, 1, 2027, :commemorated)
  rule_from(edit book, 1, 2032, :commemorated)
  rule_from(edit book, 1, 2029, :commemorated)
  expect years(book) == [
    "commemoration: 32 33",
    "override: 31 32 33",
    "commemoration: 27 28",
    "commemoration: 29 30 31 32 33",
  ]
}

test "in its first year alone, it replaces what a one-year decision would" {
  var book = parish_with(rows)
  bede = EntryId.observance(book.observances.keys()[1])
  rule_on(edit book, 0, :overriding(approval))
  rule_on(edit book, 0, :chosen)
  rule_on(edit book, 1, :moved(date(2027, 7, 9), approval))
  rule_on(edit book, 1, :commemorated)
  book.decide(Decision { entry: bede, date: date(2028, 7, 6), ruling: :commemorated })
  book.decide(Decision { entry: bede, date: date(2028, 7, 6), ruling: :overriding(approval) })
  rule_from(edit book, 1, 2027, :overriding(approval))
  expect book.decisions.map(it => (it.date.year, it.ruling.kind().name))
    == [(2027, "commemoration"), (2028, "commemoration"), (2028, "override")]
  rule_from(edit book, 1, 2027, :commemorated)
  expect book.decisions.map(it => it.date.year) == [2028, 2028]
}

test "it can be skipped, taken back and ended, and the one after it is left alone" {
  var book = parish_with(rows)
  rule_from(edit book, 1, 2027, :commemorated)
  rule_from(edit book, 1, 2033, :commemorated)
  for year in [Year(2031), 2028, 2029, 2026] { book.set_skipped(book.standing[0], year, true) }
  book.set_skipped(book.standing[0], 2029, false)
  expect years(book) == ["commemoration: 27 29 30 32", "commemoration: 33"]
  book.end_standing(book.standing[0], 2030)
  expect years(book) == ["commemoration: 27 29", "commemoration: 33"]
  expect book.standing[0].skips == [2028]
  book.end_standing(book.standing[0], 2027)
  expect years(book) == ["commemoration: 33"]
}

test "it counts as one decision, and goes with its observance" {
  var book = parish_with(rows)
  rule_from(edit book, 0, 2027, :commemorated)
  rule_from(edit book, 1, 2027, :overriding(approval))
  rule_on(edit book, 1, :commemorated)
  expect removals(book, :parish, empty_sheet).map(it => it.decisions) == [1, 2]
  load(edit book, :parish, ["Bede,7 July,Memorial,"])
  expect years(book) == ["override: 27 28 29 30 31 32 33"]
  book.remove_observance(book.look_at(book.observances.keys()[0]) else panic("it's there"))
  expect book.standing.is_empty()
}

test "a backup is refused if two of a kind overlap, or an approval is blank" {
  var book = parish_with(rows)
  rule_from(edit book, 1, 2027, :overriding(approval))
  rule_from(edit book, 1, 2030, :overriding(approval))
  backup = json.encode(book)
  expect Book.from_backup(backup) == book
  expect Book.from_backup(backup.replace("2029", "2030")) is none
  expect Book.from_backup(backup.replace("A jubilee", " ")) is none
}
