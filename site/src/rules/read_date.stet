// Reads a date as a calendar gives it: "25 March", "Easter + 39", "last Sunday of October" or
// "Sunday on or after 7 January".
import time
import ./dates { DateRule, EasterOffset, MonthDay, Week, Weekday }

pub fn read_date_rule(text: Str) -> DateRule? {
  lower = text.trim().lower_ascii()
  if lower.strip_prefix("easter") is some(rest) { return read_offset(rest.replace(" ", "")) }

  // A spreadsheet turns "25 March" into "25-Mar".
  spaced = lower.replace("-", " ")
  match spaced.words().list() {
    [one, other] => some(:fixed(try read_month_day(one, other)))
    [week, weekday, "of" | "in", month] => some(
      :in_month(try Week.from_name(week), try Weekday.from_name(weekday), try read_month(month))
    )
    [weekday, "on", "or", "after", one, other] =>
      some(:on_or_after(try Weekday.from_name(weekday), try read_month_day(one, other)))
    else => none
  }
}

fn read_offset(signed: Str) -> DateRule? {
  if signed.is_empty() { return some(:from_easter(0)) }
  if signed[0] is not '+' | '-' { return none }
  some(:from_easter(try EasterOffset.of(try signed.to_int())))
}

fn read_month_day(one: Str, other: Str) -> MonthDay? {
  if one.to_int() is some(day) { return month_day(try read_month(other), day) }
  month_day(try read_month(one), try other.to_int())
}

pub fn month_day(month: Int, day: Int) -> MonthDay? {
  in_leap_year = try time.Date.of(2000, month, day)
  MonthDay { month: in_leap_year.month, day: in_leap_year.day }
}

// Three letters are enough to tell the months apart.
fn read_month(word: Str) -> time.Month? {
  if word.size < 3 { return none }
  time.Month.of(1 + try time.month_names.find_where(name => name.lower_ascii().starts_with(word)))
}

test "every rule reads back from its label" (rule: DateRule) {
  expect read_date_rule(rule.label()) == rule
}

test "a date may be written in the usual ways" {
  for text in ["March 25", " 25 mar ", "25-Mar"] {
    expect read_date_rule(text)?.label() == "25 March"
  }

  expect read_date_rule("Easter") == some(:from_easter(0))
  expect read_date_rule("easter-46") == some(:from_easter(-46))
}

test "what isn't a date is refused, and never guessed at" {
  for text in [
    "",
    "30 February",
    "3/4",
    "1 Ju",
    "Easter 3",
    "Easter + 300",
    "fifth Sunday of May",
  ] {
    expect read_date_rule(text) is none
  }
}
