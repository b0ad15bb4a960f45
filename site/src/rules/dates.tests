test "Easter falls on its published dates, including the earliest and the latest" {
  years: List<Year> = [1818, 1943, 1954, 1981, 2008, 2024, 2025, 2026, 2027, 2038]
  expect years.map(year => day_and_month(easter(year))) == [
    "22 March", "25 April", "18 April", "19 April", "23 March",
    "31 March", "20 April", "5 April", "28 March", "25 April",
  ]
}

// Knuth works from the epact, so his method shares no step with the one that the page uses.
fn easter_by_epact(year: Int) -> Date? {
  (golden, century) = (year % 19 + 1, year / 100 + 1)
  (dropped, moon) = (3 * century / 4 - 12, (8 * century + 5) / 25 - 5)
  var epact = (11 * golden + 20 + moon - dropped).floor_mod(30)
  if epact == 24 or (epact == 25 and golden > 11) { epact += 1 }
  full_moon = if 44 - epact < 21 { 74 - epact } else { 44 - epact }
  in_march = full_moon + 7 - (5 * year / 4 - dropped - 10 + full_moon) % 7
  date(year, 3, 1).plus_days(in_march - 1)
}

test "Easter agrees with another method in every year, and its offsets stay in the year" {
  for year in 1583..=9999 {
    expect easter(year) == easter_by_epact(year)
    expect weekday_of(easter(year)) == :sunday
    expect DateRule.from_easter(-80).date_in(year) is not none
    expect DateRule.from_easter(250).date_in(year) is not none
  }
}

test "each kind of rule finds its date" {
  january_7 = MonthDay { month: 1, day: 7 }
  expect DateRule.fixed(january_7).date_in(2027) == date(2027, 1, 7)
  expect DateRule.from_easter(-46).date_in(2027) == date(2027, 2, 10)
  expect DateRule.in_month(:fourth, :thursday, 11).date_in(2027) == date(2027, 11, 25)
  expect DateRule.in_month(:first, :monday, 11).date_in(2027) == date(2027, 11, 1)
  expect DateRule.in_month(:last, :sunday, 10).date_in(2027) == date(2027, 10, 31)
  expect DateRule.in_month(:last, :monday, 10).date_in(2027) == date(2027, 10, 25)
  expect DateRule.on_or_after(:sunday, january_7).date_in(2027) == date(2027, 1, 10)
  expect DateRule.on_or_after(:sunday, january_7).date_in(2024) == date(2024, 1, 7)
}

test "a rule may have no date in some years" {
  leap_day = DateRule.fixed(MonthDay { month: 2, day: 29 })
  expect leap_day.date_in(2027) is none
  expect leap_day.date_in(2028) == date(2028, 2, 29)
  expect DateRule.on_or_after(:sunday, MonthDay { month: 12, day: 30 }).date_in(2027) is none
}

test "a rule never gives a date in another year" (rule: DateRule, year: Year) {
  if rule.date_in(year) is some(found) { expect found.year == year }
}

test "dates and rules are written as people say them" {
  expect long_date(date(2027, 3, 25)) == "Thursday 25 March"
  expect short_date(date(2027, 3, 25)) == "Thu 25 Mar"
  expect DateRule.from_easter(-46).label() == "Easter - 46"
  expect DateRule.in_month(:last, :sunday, 10).label() == "last Sunday of October"
}
