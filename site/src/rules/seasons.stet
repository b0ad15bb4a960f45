// What each day is in the Church's year, before any saint or local feast is laid over it.
import time { Date }
import ./dates { Year, date, easter, next_weekday, weekday_of }
import ./ranks { Standard }

pub table Color | label: Str {
  white         | "White"
  red           | "Red"
  green         | "Green"
  violet        | "Violet"
  rose          | "Rose"
}

pub data SeasonDay { name: Text, rank: Standard, color: Color }

// A plain weekday is what's left when nothing is celebrated, so to replace one omits nothing.
pub fn SeasonDay.is_plain_weekday(self) -> Bool { @rank is :weekday | :major_weekday }

pub fn season_day(day: Date, year: Year) -> SeasonDay {
  // A Sunday never has a weekday's rank, which would let it give way without being listed.
  claim if day.weekday() == 7 { result.rank is not :weekday | :major_weekday }

  from_easter = time.days_between(easter(year), day)
  from_advent = time.days_between(start_of_advent(year), day)
  from_baptism = time.days_between(sunday_from(year, 1, 7), day)
  if day_counted_from_easter(from_easter) is some(named) { return named }

  if from_baptism < 0 {
    christmas_time(day)
  } else if from_easter < -46 {
    ordinary_time(day, from_baptism / 7 + 1)
  } else if from_easter < 0 {
    lent(day, from_easter)
  } else if from_easter < 49 {
    easter_time(day, from_easter / 7 + 1)
  } else if from_advent < 0 {
    // After Pentecost the weeks are counted back from Advent, so that the last is always the 34th.
    ordinary_time(day, 35 + from_advent.floor_div(7))
  } else if day < date(year, 12, 25) {
    advent(day, from_advent / 7 + 1)
  } else {
    christmas_octave(day)
  }
}

pub fn start_of_advent(year: Year) -> Date {
  // It's the fourth Sunday before Christmas.
  claim result.year == year and result.weekday() == 7
  claim 22 <= time.days_between(result, date(year, 12, 25)) <= 28

  sunday_from(year, 11, 27)
}

fn day_counted_from_easter(offset: Int) -> SeasonDay? {
  match offset {
    -46 => named("Ash Wednesday", :principal_day, :violet)
    -7 => named("Palm Sunday", :principal_day, :red)
    -3 => named("Holy Thursday", :triduum, :white)
    -2 => named("Good Friday", :triduum, :red)
    -1 => named("Holy Saturday", :triduum, :violet)
    0 => named("Easter Sunday", :triduum, :white)
    49 => named("Pentecost", :principal_day, :red)
    56 => named("The Most Holy Trinity", :solemnity, :white)
    else => none
  }
}

fn christmas_time(day: Date) -> SeasonDay {
  if is_sunday(day) { return named("Sunday of Christmas Time", :sunday, :white) }
  named("{weekday_of(day).label} of Christmas Time", :weekday, :white)
}

fn ordinary_time(day: Date, week: Int) -> SeasonDay {
  if is_sunday(day) and week == 34 { return named("Christ the King", :solemnity, :white) }
  named(
    in_week(day, week, "Ordinary Time"),
    if is_sunday(day) { :sunday } else { :weekday },
    :green,
  )
}

fn lent(day: Date, from_easter: Int) -> SeasonDay {
  week = 7 + from_easter.floor_div(7)
  weekday = weekday_of(day).label
  if week == 0 {
    return named("{weekday} after Ash Wednesday", :major_weekday, :violet)
  }

  if week == 6 {
    return named("{weekday} of Holy Week", :principal_day, :violet)
  }

  name = in_week(day, week, "Lent")
  if not is_sunday(day) { return named(name, :major_weekday, :violet) }
  named(name, :principal_day, if week == 4 { :rose } else { :violet })
}

fn easter_time(day: Date, week: Int) -> SeasonDay {
  if week == 1 {
    return named("Easter {weekday_of(day).label}", :principal_day, :white)
  }

  named(
    in_week(day, week, "Easter"),
    if is_sunday(day) { :principal_day } else { :weekday },
    :white,
  )
}

fn advent(day: Date, week: Int) -> SeasonDay {
  name = in_week(day, week, "Advent")
  if is_sunday(day) {
    return named(name, :principal_day, if week == 3 { :rose } else { :violet })
  }

  named(name, if day.month == 12 and day.day >= 17 { :major_weekday } else { :weekday }, :violet)
}

fn christmas_octave(day: Date) -> SeasonDay {
  if day.day == 25 { return named("Christmas Day", :principal_day, :white) }

  // When Christmas is a Sunday the octave has no other, so the Holy Family has Friday the 30th.
  if is_sunday(day) or (day.day == 30 and weekday_of(day) == :friday) {
    return named("The Holy Family", :lords_feast, :white)
  }

  named("{ordinal(day.day - 24)} Day of the Christmas Octave", :major_weekday, :white)
}

fn named(name: Str, rank: Standard, color: Color) -> SeasonDay { SeasonDay { name, rank, color } }

fn in_week(day: Date, week: Int, season: Str) -> Text {
  if is_sunday(day) { return "{ordinal(week)} Sunday of {season}" }
  "{weekday_of(day).label}, week {week} of {season}"
}

fn is_sunday(day: Date) -> Bool { weekday_of(day) == :sunday }

fn sunday_from(year: Year, month: Int, day: Int) -> Date {
  next_weekday(date(year, month, day), :sunday) else panic("the year has a Sunday after this date")
}

fn ordinal(number: Int) -> Text {
  ending = match if number / 10 == 1 { 0 } else { number % 10 } {
    1 => "st"
    2 => "nd"
    3 => "rd"
    else => "th"
  }

  "{number}{ending}"
}
