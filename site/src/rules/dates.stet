// Easter, and the ways in which an observance names its date.
import time { Date }

// Easter is reckoned by the Gregorian calendar, whose first whole year was 1583.
pub type Year = Int where 1583 <= it <= 9999, "must be a year from 1583 to 9999"

// Between these bounds, a date that's counted from Easter always falls in Easter's own year.
pub type EasterOffset = Int where -80 <= it <= 250, "must be from 80 days before to 250 days after"

pub table Weekday | label: Str {
  monday          | "Monday"
  tuesday         | "Tuesday"
  wednesday       | "Wednesday"
  thursday        | "Thursday"
  friday          | "Friday"
  saturday        | "Saturday"
  sunday          | "Sunday"
}

pub type Week = first | second | third | fourth | last

// 2000 was a leap year, so 29 February is allowed.
pub data MonthDay { month: time.Month, day: time.Day } where day <= time.days_in_month(2000, month)

pub type DateRule =
  | fixed(MonthDay)
  | from_easter(EasterOffset)
  | in_month(week: Week, weekday: Weekday, month: time.Month)
  | on_or_after(weekday: Weekday, start: MonthDay)

// Returns none if the year has no such date, as with 29 February.
pub fn DateRule.date_in(self, year: Year) -> Date? {
  // It finds the date that the rule describes, and only finds none if the year has none.
  claim if result is some(day) { day.year == year and falls_on(self, day, year) }
  claim every day: Date {
    if day.year == year and falls_on(self, day, year) { result == day }
  }

  found = try match self {
    :fixed(day) => Date.of(year, day.month, day.day)
    :from_easter(offset) => easter(year).plus_days(offset)
    :in_month(week, weekday, month) => next_weekday(start_of_week(year, month, week), weekday)
    :on_or_after(weekday, start) => next_weekday(try Date.of(year, start.month, start.day), weekday)
  }

  if found.year == year { found } else { none }
}

// Where something falls in its civil year. A rule can find no date in two ways, and each of those
// has its place in the year too.
pub type Timing = on(Date) | no_leap_day | past_december

pub fn DateRule.can_run_past_december(self) -> Bool {
  self is :on_or_after(_, start) and start.month == 12
}

// What each rule means, said of a date without working one out.
pub spec fn falls_on(rule: DateRule, day: Date, year: Year) -> Bool {
  match rule {
    :fixed(named) => day.month == named.month and day.day == named.day
    :from_easter(offset) => time.days_between(easter(year), day) == offset
    :in_month(week, weekday, month) =>
      day.month == month and day.weekday() == Int(weekday) + 1 and is_in_week(day, week)
    :on_or_after(weekday, start) => day.weekday() == Int(weekday) + 1
      and Date.of(year, start.month, start.day) is some(first)
      and 0 <= time.days_between(first, day) < 7
  }
}

spec fn is_in_week(day: Date, week: Week) -> Bool {
  match week {
    :first => day.day <= 7
    :second => 8 <= day.day <= 14
    :third => 15 <= day.day <= 21
    :fourth => 22 <= day.day <= 28
    :last => day.day + 7 > time.days_in_month(day.year, day.month)
  }
}

// This is the "anonymous Gregorian" computus, as Meeus gives it.
pub fn easter(year: Year) -> Date {
  // It's a Sunday from 22 March to 25 April. That it's the right one is only tested.
  claim result.year == year and result.weekday() == 7
  claim (result.month == 3 and result.day >= 22) or (result.month == 4 and result.day <= 25)

  (golden, century, rest) = (year % 19, year / 100, year % 100)
  moon_shift = (century - (century + 8) / 25 + 1) / 3
  to_full_moon = (19 * golden + century - century / 4 - moon_shift + 15) % 30
  to_sunday = (32 + 2 * (century % 4) + 2 * (rest / 4) - to_full_moon - rest % 4) % 7
  weeks_early = (golden + 11 * to_full_moon + 22 * to_sunday) / 451
  count = to_full_moon + to_sunday - 7 * weeks_early + 114
  date(year, count / 31, count % 31 + 1)
}

// For a date that's known to exist.
pub fn date(year: Int, month: Int, day: Int) -> Date {
  Date.of(year, month, day) else panic("there is no such date")
}

pub fn dates_of(year: Year) -> List<Date> {
  // It has every date of the year and no other, each once and in order.
  claim every day: Date { result.has(day) == (day.year == year) }
  claim every i in 0..result.size {
    every j in 0..i { result[j].day_number() < result[i].day_number() }
  }

  date(year, 1, 1).through(date(year, 12, 31))
}

// Puts whatever has no date first. Day numbers are negative before 1970, so 0 wouldn't do that.
pub fn sort_key(day: Date?) -> Int { day?.day_number() else Int.min_value() }

pub fn weekday_of(day: Date) -> Weekday { Weekday.all[day.weekday() - 1] }

// Returns `start` itself if it's that weekday.
pub fn next_weekday(start: Date, weekday: Weekday) -> Date? {
  claim every day: Date {
    (result == day)
      == (day.weekday() == Int(weekday) + 1 and 0 <= time.days_between(start, day) < 7)
  }

  start.plus_days((Int(weekday) - Int(weekday_of(start))).floor_mod(7))
}

fn start_of_week(year: Year, month: time.Month, week: Week) -> Date {
  day = if week == :last { time.days_in_month(year, month) - 6 } else { 7 * Int(week) + 1 }
  date(year, month, day)
}

pub fn month_name(month: time.Month) -> Str { time.month_names[month - 1] }

// As in "Mar".
pub fn short_month(month: time.Month) -> Str { month_name(month).first_bytes(3) }

// As in "Thu".
pub fn short_weekday(day: Date) -> Str { weekday_of(day).label.first_bytes(3) }

// As in "25 March".
pub fn day_and_month(day: Date) -> Text { "{day.day} {month_name(day.month)}" }

// As in "Thursday 25 March".
pub fn long_date(day: Date) -> Text { "{weekday_of(day).label} {day_and_month(day)}" }

// As in "Thu 25 Mar".
pub fn short_date(day: Date) -> Text { "{short_weekday(day)} {day.day} {short_month(day.month)}" }

pub fn DateRule.label(self) -> Text {
  match self {
    :fixed(day) => "{day.day} {month_name(day.month)}"
    :from_easter(offset) => "Easter {if offset < 0 { "-" } else { "+" }} {offset.abs()}"
    :in_month(week, weekday, month) => "{week.name} {weekday.label} of {month_name(month)}"
    :on_or_after(weekday, start) => "{weekday.label} on or after {DateRule.fixed(start).label()}"
  }
}
