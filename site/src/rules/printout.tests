import ./commemorations
import ./dates { DateRule, MonthDay, date }
import ./fixtures { approval, fixed, observance_of, parish_with, rule_from, rule_on }
import ./ranks { Rule, Standard, Words }
import ./report

fn named(all: [Line]) -> List<Text> {
  all.map(it => if it.date is some(day) { "{day}: {it.name}" } else { it.name })
}

fn from_advent(book: Book, year: Year) -> Printout { of_year(book, Settled(book, year), true) }

fn asked(book: Book, year: Year) -> List<Text> {
  from_advent(book, year).questions.map(it => it.text)
}

test "a civil year has all its days, and its lists in order of date" {
  var book = parish_with([
    "Carol Service,12 December,Local memorial,",
    "Patron,7 February,Local memorial,",
    "Founder,7 February,Local memorial,",
    "Leap Day,29 February,Local memorial,",
  ])

  rule_on(edit book, 1, :commemorated)
  printed = of_year(book, Settled(book, 2027), false)
  expect printed.days.size == 365 and printed.months().size == 12
  expect named(printed.omitted) == ["Leap Day", "2027-02-07: Founder", "2027-12-12: Carol Service"]
  expect named(printed.commemorations) == ["2027-02-07: Patron"]
  expect printed.days.filter(it => not it.commemorated.is_empty()).map(it => it.date)
    == [date(2027, 2, 7)]
}

test "a church's year runs from Advent to Advent, however early or late that is" {
  (year, first, last, months) = each(
    (1584, "1583-11-27", "1584-12-01", 14),
    (1970, "1969-11-30", "1970-11-28", 13),
    (2023, "2022-11-27", "2023-12-02", 14),
    (2024, "2023-12-03", "2024-11-30", 12),
    (2025, "2024-12-01", "2025-11-29", 12),
    (9999, "9998-11-29", "9999-11-27", 13),
  )
  printed = from_advent(Book(), Year(year))
  expect printed.days.first()?.date == Date.parse(first)
  expect printed.days.last()?.date == Date.parse(last)
  expect printed.days[0].principal.entry.name == "1st Sunday of Advent"
  expect printed.months().size == months
}

test "1583 has no year before it, so its civil year is printed" {
  expect from_advent(Book(), 1583) == of_year(Book(), Settled(Book(), 1583), false)
}

test "a feast that moves across the start of Advent is listed on both sides" {
  book = parish_with([
    "Patron,27 November,Solemnity,",
    "Founder,27 November,Local solemnity,later",
    "Dedication,28 November,Local solemnity,earlier",
  ])

  both: List<Text> = ["2027-11-27: Founder", "2027-11-28: Dedication"]
  (before, after) = (from_advent(book, 2027), from_advent(book, 2028))
  expect named(before.moved).filter(it => it.starts_with("2027")) == both
  expect named(after.moved).filter(it => it.starts_with("2027")) == both
  expect before.days.last_where(it => it.principal.is_moved())?.date == date(2027, 11, 26)
  expect after.days.first_where(it => it.principal.is_moved())?.date == date(2027, 11, 29)
}

test "an observance with no date is omitted from the church's year that it would have been in" {
  book = parish_with([
    "Leap Day,29 February,Local memorial,",
    "Year's End,Sunday on or after 30 December,Solemnity,",
  ])

  // 2028 is the leap year. 2026 and 2027 have no Sunday as late as 30 December.
  expect named(from_advent(book, 2027).omitted) == ["Year's End", "Leap Day"]
  expect named(from_advent(book, 2028).omitted) == ["Year's End"]
  expect named(from_advent(book, 2029).omitted) == ["Leap Day", "2028-12-31: The Holy Family"]
  loss = "is omitted. Its date doesn't occur this year. Should it be kept in some way?"
  expect asked(book, 2027) == ["Year's End {loss}", "Leap Day {loss}"]
  expect asked(book, 2028) == ["Year's End {loss}"]
  expect asked(book, 2029) == ["Leap Day {loss}"]
}

test "a question keeps the words of its civil year, and so its answer" {
  var book = parish_with([
    "Patron,13 June,Memorial,",
    "Patron,13 December,Memorial,",
    "Jubilee,13 June,Solemnity,",
    "Jubilee,13 December,Solemnity,",
  ])

  loss = "Patron is omitted. Outranked by Jubilee (Solemnity). Should it be kept in some way?"
  expect asked(book, 2029) == ["{loss} (13 December)", "{loss} (13 June)"]
  book.answer(2029, "{loss} (13 December)", "No")
  expect asked(book, 2029).size == 2
  book.answer(2028, "{loss} (13 December)", "No")
  expect asked(book, 2029) == ["{loss} (13 June)"]
}

test "her own question is on its year's sheet, even in the words of one that's raised in Advent" {
  var book = parish_with(["Carol Service,12 December,Local memorial,"])
  expect asked(book, 2027).is_empty()
  words = Words(asked(book, 2028)[0])
  book.ask(2027, words)
  expect from_advent(book, 2027).questions == [Question { text: words, is_own: true }]
  expect from_advent(book, 2028).questions
    == [Question { text: words, date: date(2027, 12, 12), is_own: true }]
}

// The drawn feasts crowd around the start of Advent, from 25 November to 4 December.
type When = near_advent(Offset) | leap_day | years_end
type Offset = Int where 0 <= it <= 9
type Decided = nothing | commemorated | overriding
data Feast { when: When, rank: Standard, rule: Rule?, decided: Decided, is_namesake: Bool }
type Shown = Int where 1584 <= it <= 9998

fn book_of(feasts: [Feast], since: Year) -> Book {
  var drawn = Book()
  for at, feast in feasts {
    when: DateRule = match feast.when {
      :near_advent(n) if n < 6 => fixed(11, 25 + n)
      :near_advent(n) => fixed(12, n - 5)
      :leap_day => fixed(2, 29)
      :years_end => :on_or_after(:sunday, MonthDay { month: 12, day: 29 })
    }

    name: Words = if feast.is_namesake { "Patron" } else { "Saint {at}" }
    drawn.save_observance(
      none,
      observance_of(name, when, feast.rank, rule: feast.rule, color: :red),
    )
    match feast.decided {
      :nothing => {}
      :commemorated => rule_from(edit drawn, at, since, :commemorated)
      :overriding => rule_from(edit drawn, at, since, :overriding(approval))
    }
  }

  drawn
}

// This is what she did by hand: print two civil years, and cut each at its 1st Sunday of Advent.
test "a church's year is two civil printouts, cut together" (feasts: List<Feast>, year: Shown) {
  book = book_of(feasts, year - 1)
  one = of_year(book, Settled(book, year - 1), false)
  two = of_year(book, Settled(book, year), false)
  (first, next) = (advent_by_name(year - 1), advent_by_name(year))
  printed = from_advent(book, year)
  expect printed.days == (one.days + two.days).filter(it => first <= it.date < next)
  expect printed.open_cases == (one.open_cases + two.open_cases).filter(it => first <= it < next)
  expect printed.overrides == cut(one.overrides + two.overrides, first, next)
  expect printed.commemorations == cut(one.commemorations + two.commemorations, first, next)
  expect printed.omitted.filter(it => it.date is not none)
    == cut(one.omitted + two.omitted, first, next)
  expect printed.questions.filter(it => it.date is not none)
    == (one.questions + two.questions).filter(it => it.date is some(day) and first <= day < next)

  arrivals = printed.days.map(it => it.principal).filter(it => it.is_moved())
  expect printed.moved == (one.moved + two.moved).filter(line => {
    line.date is some(day)
      and (first <= day < next or arrivals.any(it => {
        it.entry.date == day
          and line.reason.contains("Moved to {dates.long_date(it.day() else day)}")
      }))
  })

  // Nothing of a civil year falls between its two church's years, even if it has no date.
  following = from_advent(book, year + 1)
  expect printed.days.last()?.date.plus_days(1) == following.days[0].date
  expect two.omitted.all(it => printed.omitted.has(it) or following.omitted.has(it))
  expect two.questions.all(it => printed.questions.has(it) or following.questions.has(it))
}

test "an observance is said to fall outside just if both its dates do, and it has no day" (
  feasts: List<Feast>,
  year: Shown,
) {
  book = book_of(feasts, year - 1)
  (first, next) = (advent_by_name(year - 1), advent_by_name(year))
  printed = from_advent(book, year)
  var expected = List<Line>()
  for id, it in book.observances {
    (early, late) = (it.when.date_in(year - 1) else continue, it.when.date_in(year) else continue)
    if early >= first or late < next { continue }
    if printed.days.any(day => day.principal.entry.id == :observance(id)) { continue }
    both = "{dates.short_date(early)} {year - 1} and {dates.short_date(late)} {year}"
    reason = "Its date falls outside this church's year, on {both}."
    expected.push(Line { entry: :observance(id), date: none, name: it.name, reason })
  }

  expect printed.omitted.filter(it => it.reason.contains("outside")) == expected
  expect not printed.questions.any(it => it.text.contains("outside"))
}

// Those with no date come first, and the rest go by date.
fn is_in_order(all: [Date?]) -> Bool {
  dated = all.filter_map(it => it).sorted()
  all == all.filter(it => it is none) + dated.map(it => some(it))
}

test "in any year, each list and each year's questions are in order, with no date first" (
  feasts: List<Feast>,
  year: Year,
  is_churchs: Bool,
) {
  undated = Feast {
    when: :leap_day,
    rank: :feast,
    rule: none,
    decided: :nothing,
    is_namesake: false,
  }

  book = book_of(feasts + [undated], year)
  settled = Settled(book, year)
  expect is_in_order(report.omitted(settled.ordo).map(it => it.entry.date))
  expect is_in_order(commemorations.of_year(settled.ordo).map(it => it.entry.date))
  expect is_in_order(settled.questions.map(it => it.date))

  printed = of_year(book, settled, is_churchs)
  expect is_in_order(printed.questions.map(it => it.date))
  for list in [printed.moved, printed.overrides, printed.commemorations, printed.omitted] {
    expect is_in_order(list.map(it => it.date))
  }
}

fn advent_by_name(year: Year) -> Date {
  dates.dates_of(year)
      .first_where(it => seasons.season_day(it, year).name == "1st Sunday of Advent")
    else panic("every year has an Advent")
}

fn cut(all: [Line], first: Date, next: Date) -> List<Line> {
  all.filter(it => it.date is some(day) and first <= day < next)
}

test "namesakes with no date share one question, which is asked on the side of Advent of each" {
  book = parish_with([
    "Patron,29 February,Local memorial,",
    "Patron,Sunday on or after 30 December,Local memorial,",
  ])

  // Both are missing from 2027, and neither is from 2028.
  loss = "Patron is omitted. Its date doesn't occur this year. Should it be kept in some way?"
  expect Settled(book, 2027).questions.map(it => it.text) == [loss]
  expect asked(book, 2027) == [loss, loss] and asked(book, 2028) == [loss]
}
