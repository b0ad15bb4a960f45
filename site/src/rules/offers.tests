import ./dates { date }
import ./fixtures { approval, load, parish_with, rule_from, rule_on }
import ./report
import ./year { settle_year }

// What the sheet for 6 July 2027 has under Aidan.
fn under_aidan(book: Book) -> (List<Notice>, List<Offer>) {
  ordo = settle_year(book, 2027)
  parties = report.parties(ordo, date(2027, 7, 6))
  aidan = parties.first_where(it => it.entry.name == "Aidan") else panic("it's his date")
  (notices(book, 2027, ordo, aidan), offers(book, ordo, aidan, parties))
}

test "what has its day with nothing above it is offered nothing" {
  (said, offered) = under_aidan(parish_with(["Aidan,6 July,Feast,", "Bede,6 July,Memorial,"]))
  expect said.is_empty() and offered.is_empty()
}

test "each decision that's recorded is offered no more, and can be withdrawn" {
  var book = parish_with(["Aidan,6 July,Memorial,", "Bede,6 July,Feast,"])
  every_year = Offer.commemorate_every_year(book.observances.keys()[0])
  expect under_aidan(book).1 == [:override, :commemorate, every_year]
  rule_on(edit book, 0, :commemorated)
  expect under_aidan(book).1 == [:override, every_year, :withdraw(:commemoration)]
  rule_from(edit book, 0, 2027, :commemorated)
  expect under_aidan(book).1 == [:override]
  rule_on(edit book, 0, :overriding(approval))
  expect under_aidan(book).1 == [:override_every_year, :withdraw(:override)]
  rule_from(edit book, 0, 2027, :overriding(approval))
  expect under_aidan(book).1.is_empty()
}

test "a lapsed move comes before a lapsed override, and a one-year lapse before a standing one" {
  var book = parish_with(["Aidan,6 July,Memorial,later", "Bede,6 July,Feast,"])
  rule_from(edit book, 0, 2026, :overriding(approval))
  rule_on(edit book, 0, :overriding(approval))
  load(edit book, :diocese, ["Chad,6 July,Solemnity,", "Ebba,9 July,Feast,"])
  once = Lapse { term: :one_year, unapproved: [:observance(book.observances.keys()[2])] }
  expect under_aidan(book).0
    == [:lapsed_override(once), :lapsed_override(Lapse { ..once, term: :standing })]

  rule_on(edit book, 0, :moved(date(2027, 7, 9), approval))
  (said, offered) = under_aidan(book)
  expect said == [:lapsed_move(date(2027, 7, 9)), :lapsed_override(once)]
  expect offered
    == [:follow(date(2027, 7, 7)), :override, :move, :withdraw(:override), :withdraw(:move)]
}
