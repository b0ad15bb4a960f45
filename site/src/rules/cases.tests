import ./book { Book, Calendar }
import ./dates { Year }
import ./fixtures { fixed, load, observance_of, parish_with, rule_on }
import ./ranks { Rule, Standard }
import ./sample
import ./year { settle_year }

test "whichever option is picked has the day, and the case is then settled" (year: Year, pick: u8) {
  set_time_limit(120s)
  var book = sample.book()
  before = cases(settle_year(book, year))
  picked = before.map(case => case.options[pick % case.options.size].id)
  for at, case in before { book.decide(case.choice_of(picked[at])) }

  // To settle a tie can move the loser onto the day of another case, which then closes.
  for case in cases(settle_year(book, year)) {
    at = before.find_where(it => it.date == case.date) else continue
    expect case.is_settled() and case.holder.id == picked[at]
  }
}

fn cases_in(book: Book, year: Year) -> List<Case> { cases(settle_year(book, year)) }

test "the choice between namesakes is repeated the next year" {
  var book = parish_with(["St Hilda,6 July,Memorial,"])
  load(edit book, :diocese, ["St Hilda,6 July,Memorial,"])
  rule_on(edit book, 0, :chosen)
  for choice in repeat_choices(cases_in(book, 2028), cases_in(book, 2027)) { book.decide(choice) }
  expect cases_in(book, 2028).map(it => (it.holder.source, it.is_settled())) == [(:parish, true)]
}

// With two names and two dates, most cases have namesakes. Neither date is a Sunday in either year.
type Name = aidan | bede
data Row { name: Name, calendar: Calendar, is_later: Bool, rank: Standard, is_optional: Bool }

fn book_of(rows: [Row]) -> Book {
  var book = Book()
  for row in rows {
    when = fixed(7, if row.is_later { 7 } else { 6 })
    rule: Rule = if row.is_optional { :optional } else { :omit }
    saint = observance_of(row.name.name, when, row.rank, calendar: row.calendar, rule: rule)
    book.save_observance(none, saint)
  }

  book
}

fn offered(book: Book) -> List<List<EntryId>> {
  cases_in(book, 2027).map(case => case.options.map(it => it.id))
}

// A day of the season has another id each year.
fn picks(book: Book, year: Year) -> List<EntryId?> {
  settled = cases_in(book, year).filter(case => case.is_settled())
  settled.map(case => if case.holder.source == :season { none } else { some(case.holder.id) })
}

test "any choice leaves the options where they were, and is repeated the next year" (
  rows: List<Row>,
  pick: u8,
) {
  set_time_limit(120s)
  var book = book_of(rows)
  before = offered(book)
  for case in cases_in(book, 2027) {
    book.decide(case.choice_of(case.options[pick % case.options.size].id))
  }

  expect offered(book) == before and picks(book, 2027).size == before.size
  for choice in repeat_choices(cases_in(book, 2028), cases_in(book, 2027)) { book.decide(choice) }
  expect picks(book, 2028) == picks(book, 2027)
}
