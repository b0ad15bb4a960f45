import ./book { Book }
import ./dates { date }
import ./fixtures { approval, load, parish_with, questions_in, rule_from, rule_on }
import ./reasons { explain }
import ./year { settle_year }

// What has this day, and why if it's by an override.
fn kept(book: Book, year: Year, month: Int, day: Int) -> Text {
  settled = settle_year(book, year)
  it = settled.principal(date(year, month, day)) else panic("every day has a celebration")
  "{it.entry.name}. {explain(settled, it)}".trim()
}

fn lapses(book: Book, year: Year) -> List<Text> {
  questions_in(book, year).filter_map(it => {
    Text(
      try (try it.text.strip_prefix("The override for ")).strip_suffix(". Should it be renewed?")
    )
  })
}

const approved = "Override approved by The bishop: “A jubilee”"

test "a Sunday stands for every Sunday, and a year with nothing above it has no override" {
  var book = parish_with(["Aidan,4 July,Feast,optional"])
  rule_from(edit book, 0, 2027, :overriding(approval))
  expect kept(book, 2021, 7, 4) == "14th Sunday of Ordinary Time."
  expect kept(book, 2028, 7, 4) == "Tuesday, week 13 of Ordinary Time."
  load(edit book, :parish, ["Aidan,9 July,Feast,optional"])
  expect kept(book, 2028, 7, 9) == "Aidan. {approved} (every year since 2027)"
}

test "a privileged weekday stands for every other, in Advent as in Lent" {
  var book = parish_with(["Patrick,17 March,Memorial,"])
  rule_from(edit book, 0, 2027, :overriding(approval))
  load(edit book, :parish, ["Patrick,18 December,Memorial,"])
  expect kept(book, 2028, 12, 18).starts_with("Patrick. Override")
  expect lapses(book, 2033) == ["Patrick wasn't approved against 4th Sunday of Advent"]
}

test "an observance is covered under the rank that it had, and a Sunday doesn't stand for one" {
  var book = parish_with(["Aidan,first Sunday of July,Memorial,"])
  load(edit book, :diocese, ["Bede,first Sunday of July,Feast,"])
  rule_from(edit book, 0, 2027, :overriding(approval))
  expect lapses(book, 2030).is_empty()
  load(edit book, :diocese, ["Bede,first Sunday of July,Sunday,"])
  expect lapses(book, 2030) == ["Aidan wasn't approved against Bede"]
}

test "it gives way to its feast's move by hand, with no question, and stays on record" {
  var book = parish_with(["Aidan,6 July,Memorial,later", "Bede,6 July,Feast,"])
  rule_from(edit book, 0, 2026, :overriding(approval))
  rule_on(edit book, 0, :moved(date(2027, 7, 9), approval))
  expect kept(book, 2027, 7, 6) == "Bede." and kept(book, 2027, 7, 9).starts_with("Aidan. Moved")
  expect kept(book, 2028, 7, 6).starts_with("Aidan. Override")
  load(edit book, :diocese, ["Chad,6 July,Solemnity,"])
  expect lapses(book, 2027).is_empty() and lapses(book, 2028).size == 1
}

test "a one-year override that has lapsed is asked about, and a standing one doesn't wait for it" {
  var book = parish_with(["Aidan,6 July,Memorial,", "Bede,6 July,Feast,"])
  rule_on(edit book, 0, :overriding(approval))
  load(edit book, :diocese, ["Chad,6 July,Solemnity,"])
  rule_from(edit book, 0, 2026, :overriding(approval))
  expect kept(book, 2027, 7, 6) == "Aidan. {approved} (every year since 2026)"
  expect lapses(book, 2027) == ["Aidan wasn't approved against Chad"]

  load(edit book, :diocese, ["Chad,6 July,Solemnity,", "Ebba,6 July,Local solemnity,"])
  expect lapses(book, 2027)
    == ["Aidan wasn't approved against Chad and Ebba", "Aidan wasn't approved against Ebba"]
  load(edit book, :diocese, ["Ebba,6 July,Local solemnity,"])
  expect lapses(book, 2027) == ["Aidan wasn't approved against Ebba"]
}

test "of two that would hold, the one recorded last does, even if its years began earlier" {
  var book = parish_with(["Aidan,6 July,Memorial,", "Bede,6 July,Memorial,", "Chad,6 July,Feast,"])
  rule_from(edit book, 0, 2028, :overriding(approval))
  rule_from(edit book, 1, 2027, :overriding(approval))
  expect kept(book, 2029, 7, 6) == "Bede. {approved} (every year since 2027)"
  book.set_skipped(book.standing[1], 2029, true)
  expect kept(book, 2029, 7, 6) == "Aidan. {approved} (every year since 2028)"
}

test "on one day, a one-year override's lapse is asked about before a standing one's" {
  var book = parish_with(["Aidan,6 July,Memorial,", "Bede,6 July,Local memorial,"])
  rule_from(edit book, 0, 2026, :overriding(approval))
  rule_on(edit book, 1, :overriding(approval))
  load(edit book, :diocese, ["Chad,6 July,Solemnity,"])
  expect lapses(book, 2027)
    == ["Bede wasn't approved against Chad", "Aidan wasn't approved against Chad"]
}
