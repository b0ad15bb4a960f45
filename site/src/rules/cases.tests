import ./book { Book }
import ./books { load, parish_with, rule_on }
import ./dates { Year }
import ./sample
import ./year { settle_year }

test "whichever option is picked has the day, and the case is then settled" (year: Year, pick: u8) {
  set_time_limit(120s)
  var book = sample.book()
  before = cases(settle_year(book, year))
  picked = before.map(case => case.options[pick % case.options.size].id)
  for at, case in before { book.decide(case.choice_of(picked[at])) }

  // To settle a tie can move the loser onto the day of another case, which then closes.
  for case in cases(settle_year(book, year)) {
    at = before.find_where(it => it.date == case.date) else continue
    expect case.is_settled() and case.holder.id == picked[at]
  }
}

fn cases_in(book: Book, year: Year) -> List<Case> { cases(settle_year(book, year)) }

test "the choice between namesakes is repeated the next year" {
  var book = parish_with(["St Hilda,6 July,Memorial,"])
  load(edit book, :diocese, ["St Hilda,6 July,Memorial,"])
  rule_on(edit book, 0, :chosen)
  for choice in repeat_choices(cases_in(book, 2028), cases_in(book, 2027)) { book.decide(choice) }
  expect cases_in(book, 2028).map(it => (it.holder.source, it.is_settled())) == [(:parish, true)]
}
