import ./dates { dates_of }

fn on(year: Year, month: Int, day: Int) -> Text {
  found = season_day(date(year, month, day), year)
  "{found.name} / {found.rank.name} / {found.color.name}"
}

test "the seasons of 2027 begin and end on the right days" {
  expect on(2027, 1, 3) == "Sunday of Christmas Time / sunday / white"
  expect on(2027, 1, 9) == "Saturday of Christmas Time / weekday / white"
  expect on(2027, 1, 11) == "Monday, week 1 of Ordinary Time / weekday / green"
  expect on(2027, 1, 17) == "2nd Sunday of Ordinary Time / sunday / green"
  expect on(2027, 2, 9) == "Tuesday, week 5 of Ordinary Time / weekday / green"
  expect on(2027, 2, 10) == "Ash Wednesday / principal_day / violet"
  expect on(2027, 2, 13) == "Saturday after Ash Wednesday / major_weekday / violet"
  expect on(2027, 2, 14) == "1st Sunday of Lent / principal_day / violet"
  expect on(2027, 3, 7) == "4th Sunday of Lent / principal_day / rose"
  expect on(2027, 3, 20) == "Saturday, week 5 of Lent / major_weekday / violet"
  expect on(2027, 3, 22) == "Monday of Holy Week / principal_day / violet"
  expect on(2027, 3, 26) == "Good Friday / triduum / red"
  expect on(2027, 4, 3) == "Easter Saturday / principal_day / white"
  expect on(2027, 4, 4) == "2nd Sunday of Easter / principal_day / white"
  expect on(2027, 5, 15) == "Saturday, week 7 of Easter / weekday / white"
  expect on(2027, 5, 16) == "Pentecost / principal_day / red"
  expect on(2027, 5, 17) == "Monday, week 7 of Ordinary Time / weekday / green"
  expect on(2027, 5, 23) == "The Most Holy Trinity / solemnity / white"
  expect on(2027, 6, 13) == "11th Sunday of Ordinary Time / sunday / green"
  expect on(2027, 11, 21) == "Christ the King / solemnity / white"
  expect on(2027, 11, 28) == "1st Sunday of Advent / principal_day / violet"
  expect on(2027, 12, 12) == "3rd Sunday of Advent / principal_day / rose"
  expect on(2027, 12, 16) == "Thursday, week 3 of Advent / weekday / violet"
  expect on(2027, 12, 17) == "Friday, week 3 of Advent / major_weekday / violet"
  expect on(2027, 12, 26) == "The Holy Family / lords_feast / white"
  expect on(2027, 12, 29) == "5th Day of the Christmas Octave / major_weekday / white"
}

test "the Holy Family is on the 30th when Christmas is a Sunday" {
  expect on(2022, 12, 25) == "Christmas Day / principal_day / white"
  expect on(2022, 12, 30) == "The Holy Family / lords_feast / white"
}

test "every year has each great day once, and no Sunday is a plain weekday" (year: Year) {
  days = dates_of(year).map(day => (day, season_day(day, year)))
  for name in ["Ash Wednesday", "Christ the King", "4th Sunday of Advent", "The Holy Family"] {
    expect days.count(((_, found)) => found.name == name) == 1
  }

  expect days.all(((day, found)) => not (is_sunday(day) and found.is_plain_weekday()))
}
