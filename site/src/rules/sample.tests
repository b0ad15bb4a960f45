import ./dates { Year, day_and_month }
import ./year { settle_year }

fn kept_on(year: Year, name: Str) -> Text {
  settled = settle_year(book(), year)
  placement = settled.placements.first_where(it => it.entry.name == name) else return "unknown"
  day_and_month(placement.day() else return "omitted")
}

test "the transfers that the Church has published come out the same" {
  expect kept_on(2024, "The Annunciation") == "8 April"
  expect kept_on(2024, "The Immaculate Conception") == "9 December"
  expect kept_on(2023, "St Joseph") == "20 March"
  expect kept_on(2018, "The Annunciation") == "9 April"
  expect kept_on(2008, "St Joseph") == "15 March"
  expect kept_on(2008, "The Annunciation") == "31 March"
  expect kept_on(2025, "All Souls") == "2 November"
  expect kept_on(2025, "The Exaltation of the Holy Cross") == "14 September"
  expect kept_on(2026, "St Luke") == "omitted"
}

test "in 2027 the dedication waits behind the Annunciation" {
  expect kept_on(2027, "The Annunciation") == "5 April"
  expect kept_on(2027, "Anniversary of the Church's Dedication") == "6 April"
}

test "every day of any year has a principal celebration" (year: Year) {
  set_time_limit(120s)
  settled = settle_year(book(), year)
  expect settled.placements.count(it => it.day() is not none) == settled.days.size
}
