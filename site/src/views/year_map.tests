import test_tabs { css }
import ../helpers { open_2027 }

with test_tabs

test "the summary and the map agree with the year" {
  tab = open_2027()
  expect tab.texts(css(".summary")) == [
    "The two calendars make 31 collisions this year. 3 celebrations move, 43 are omitted, and 13 optional cases are left to settle.",
  ]
  expect tab.count(css(".cell")) == 365 and tab.count(css(".cell circle")) == 31
  expect tab.texts(css(".cell.parish")) == ["6", "26", "24", "13"]
  expect tab.texts(css(".cell[data-color=rose]")) == ["7", "12"]
  expect tab.texts(css(".cell.strong[data-tip*=' Feb:']"))
    == ["2", "7", "10", "14", "21", "22", "28"]
}

test "an arrow runs from a feast's own date to its new one" {
  tab = open_2027()

  // Thursday 25 March is in column 25 of row 3, and Monday 5 April is in column 8 of row 4.
  expect tab.attribute(css("[data-tip='Thu 25 Mar: Holy Thursday']"), "transform")
    == "translate(752 90)"
  expect tab.attribute(css("[data-tip='Mon 5 Apr: The Annunciation']"), "transform")
    == "translate(276 118)"
  expect tab.count(css(".arrow[d^='M752 99 '][d$=' 276 129']")) == 1
  expect tab.count(css(".arrow")) == 3
}

test "a click on the map opens that day" {
  tab = open_2027()
  tab.click(css("[data-tip='Fri 24 Sep: Our Lady of Walsingham']"))
  expect tab.is_visible("Friday 24 September 2027")
}
