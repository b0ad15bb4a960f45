import ./books { parish_with, rule_on }
import ./dates { date }

fn named(all: [Line]) -> List<Text> {
  all.map(it => "{it.date.map(dates.short_date) else "No date"}: {it.name}")
}

test "a civil year has all its days, and its lists in order of date" {
  var book = parish_with([
    "Carol Service,12 December,Local memorial,",
    "Patron,7 February,Local memorial,",
    "Founder,7 February,Local memorial,",
    "Leap Day,29 February,Local memorial,",
  ])

  rule_on(edit book, 1, :commemorated)
  printed = civil_year(Settled(book, 2027))
  expect printed.days.size == 365 and printed.months().size == 12
  expect named(printed.omitted)
    == ["No date: Leap Day", "Sun 7 Feb: Founder", "Sun 12 Dec: Carol Service"]
  expect named(printed.commemorations) == ["Sun 7 Feb: Patron"]
  expect printed.days.filter(it => not it.commemorated.is_empty()).map(it => it.date)
    == [date(2027, 2, 7)]
}
