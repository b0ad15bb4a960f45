import ./book { Decision }
import ./dates
import ./fixtures { empty_sheet, load, parish_with, rule_on }

test "those with decisions come first, with their number over all years" {
  var book = parish_with(["Aidan,6 July,Feast,", "Bede,7 July,Feast,"])
  rule_on(edit book, 1, :chosen)
  book.decide(Decision { ..book.decisions[0], date: dates.date(2031, 7, 7) })
  expect removals(book, :parish, empty_sheet).map(it => (it.observance.name, it.decisions))
    == [("Bede", 2), ("Aidan", 0)]
  expect removals(book, :diocese, empty_sheet).is_empty()
}

test "a file is refused if it would now remove more than was named" {
  var book = parish_with(["Aidan,6 July,Feast,"])
  named = removals(book, :parish, empty_sheet)
  load(edit book, :parish, ["Aidan,6 July,Feast,", "Bede,7 July,Feast,"])
  expect replace_as_named(edit book, :parish, empty_sheet, named) fails NotNamed {}
  expect book.observances.size == 2
}
