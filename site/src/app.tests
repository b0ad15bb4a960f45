import test_tabs { css }
import ./helpers { open_2027 }

with test_tabs

test "a month lays the two calendars side by side" {
  tab = open_2027()
  tab.click("April")
  expect tab.count(css("tbody tr")) == 30
  expect tab.texts(css("tbody tr:nth-child(25) .claimant")) == [
    "5th Sunday of Easter",
    "St Mark, Evangelist",
    "St Mark, Patron of the Parish to Mon 26 Apr",
  ]
  expect tab.texts(css("th")) == ["Day", "Diocese", "Parish", "Celebrated"]
  expect tab.texts(css("td:nth-child(3) .claimant"))
    == ["St Mark, Patron of the Parish to Mon 26 Apr"]
  expect tab.texts(css("tbody tr:nth-child(25) del")) == ["St Mark, Evangelist"]
  expect tab.texts(css("tbody tr:nth-child(26) .principal > *"))
    == ["St Mark, Patron of the Parish", "Local solemnity", "from Sun 25 Apr"]
}

test "the year can be stepped or typed, and is remembered" {
  tab = open_2027()
  tab.click("Next year")
  tab.reload()
  expect tab.is_visible("Diocese of Aldermouth · Easter is on 16 April")
  tab.type("Year", "20")
  tab.press("enter")
  expect tab.has_text(css("hgroup"), "16 April")
  tab.type("Year", "9999")
  tab.press("enter")
  expect tab.is_disabled("Next year") and not tab.is_disabled("Previous year")
}

test "every screen fits a phone" {
  set_time_limit(120s)
  tab = open_2027()
  tab.resize(390, 800)
  for screen in Screen.all {
    tab.visit("/?screen={screen.name}")
    expect not tab.overflows_horizontally(css("html"))
  }
}

test "no run of clicks and typing makes the page fail" {
  set_time_limit(240s)
  for screen in Screen.all {
    tab = open_2027(screen.name)
    tab.run_random_steps(20)
    tab.close()
  }
}
