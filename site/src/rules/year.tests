import ./book { Decision, UnknownRank }
import ./dates { date }
import ./fixtures { approval, fixed, observance_of }
import ./report { omitted }

fn principal(book: Book, year: Year, month: Int, day: Int) -> Text? {
  settle_year(book, year).principal(date(year, month, day))?.entry.name
}

test "an empty book has just the seasons" {
  settled = settle_year(Book(), 2028)
  expect settled.placements.size == 366 and settled.placements.all(it => it.fate == :kept)
}

test "a patron replaces a green Sunday, and gives way to a Sunday of Easter" {
  var book = Book()
  book.save_observance(none, observance_of("St Mark", fixed(4, 25), :local_solemnity))
  book.save_observance(none, observance_of("St Luke", fixed(10, 17), :local_solemnity))
  expect principal(book, 2027, 4, 25) == "5th Sunday of Easter"
  expect principal(book, 2027, 4, 26) == "St Mark"
  expect principal(book, 2027, 10, 17) == "St Luke"
}

test "an override is for one date, and a later choice for that date waits until it's withdrawn" {
  var book = Book()
  book.save_observance(none, observance_of("St David", fixed(3, 1), :local_memorial))
  (david, day) = (book.observances.keys()[0], date(2027, 3, 1))
  book.decide(Decision { entry: :observance(david), date: day, ruling: :overriding(approval) })
  expect principal(book, 2027, 3, 1) == "St David"
  expect principal(book, 2029, 3, 1) == "Thursday, week 2 of Lent"

  var edited = copy book
  edited.save_observance(
    book.look_at(david),
    observance_of("St David", fixed(3, 2), :local_memorial),
  )
  expect principal(edited, 2027, 3, 2) == "Tuesday, week 3 of Lent"

  book.decide(Decision { entry: :season(day), date: day, ruling: :chosen })
  expect principal(book, 2027, 3, 1) == "St David"
  book.withdraw(:observance(david), day, :override)
  expect principal(book, 2027, 3, 1) == "Monday, week 3 of Lent"
  expect book.decisions.size == 1
}

test "an observance needs a rank that's in the table" {
  var book = Book()
  stray = Observance { ..observance_of("St Nobody", fixed(1, 1), :feast), rank_id: 99 }
  expect book.save_observance(none, stray) fails UnknownRank {}
}

test "a tie is proposed for the diocese, even if the parish's was entered first" {
  var book = Book()
  book.save_observance(none, observance_of("Ours", fixed(7, 6), :memorial))
  book.save_observance(none, observance_of("Theirs", fixed(7, 6), :memorial, calendar: :diocese))
  expect principal(book, 2027, 7, 6) == "Theirs"
}

test "a Sunday that gives way is listed as omitted, even Easter, and a weekday isn't" {
  var book = Book()
  book.save_observance(none, observance_of("On a Sunday", fixed(10, 17), :local_solemnity))
  book.save_observance(none, observance_of("On a Monday", fixed(10, 18), :local_solemnity))
  book.save_observance(none, observance_of("At Easter", fixed(3, 28), :local_solemnity))
  book.decide(Decision {
    entry: :observance(book.observances.keys()[2]),
    date: date(2027, 3, 28),
    ruling: :overriding(approval),
  })

  expect omitted(settle_year(book, 2027)).map(it => it.entry.name)
    == ["Easter Sunday", "29th Sunday of Ordinary Time"]

  // Easter is on 28 March again in 2032, for which there's no override.
  expect principal(book, 2032, 3, 28) == "Easter Sunday"
}
