import test_tabs { css }
import ./helpers { go_to, open_2027 }

with test_tabs

test "a month lays the two calendars side by side" {
  tab = open_2027()
  tab.click("April")
  expect tab.count(css("tbody tr")) == 30
  expect tab.texts(css("tbody tr:nth-child(25) .claimant")) == [
    "5th Sunday of Easter",
    "St Mark, Evangelist",
    "St Mark, Patron of the Parish to Mon 26 Apr",
  ]
  expect tab.texts(css("th")) == ["Day", "Diocese", "Parish", "Celebrated"]
  expect tab.texts(css("td:nth-child(3) .claimant"))
    == ["St Mark, Patron of the Parish to Mon 26 Apr"]
  expect tab.texts(css("tbody tr:nth-child(25) del")) == ["St Mark, Evangelist"]
  expect tab.texts(css("tbody tr:nth-child(26) .principal > *"))
    == ["St Mark, Patron of the Parish", "Local solemnity", "from Sun 25 Apr"]
}

test "the year can be stepped or typed, and is remembered" {
  tab = open_2027()
  tab.click("Next year")
  tab.reload()
  expect tab.is_visible("Diocese of Aldermouth · Easter is on 16 April")
  tab.type("Year", "20")
  tab.press("enter")
  expect tab.has_text(css("hgroup"), "16 April")
  tab.type("Year", "9999")
  tab.press("enter")
  expect tab.is_disabled("Next year") and not tab.is_disabled("Previous year")
}

test "every screen fits a phone" {
  set_time_limit(120s)
  tab = open_2027()
  tab.resize(390, 800)
  for screen in Screen.all {
    tab.visit("/?screen={screen.name}")
    expect not tab.overflows_horizontally(css("html"))
  }
}

test "no run of clicks and typing makes the page fail" {
  set_time_limit(240s)
  for screen in Screen.all {
    tab = open_2027(screen.name)
    tab.run_random_steps(20)
    tab.close()
  }
}

// One of each kind of field: its screen, the buttons that open it, and its selector.
const places_to_type: List<(Text, List<Text>, Text)> = [
  ("questions", [], "article:first-child input"),
  ("questions", [], ".one-line input"),
  ("calendars", [], ".tools input"),
  ("calendars", ["Add an observance"], "dialog label:first-child input"),
  ("ranks", [], ".ranks li:first-child .name"),
  ("ranks", [], ".ranks li:first-child .reach input"),
  ("ranks", [], ".one-line input"),
  (
    "collisions",
    ["Review 3 October", "Override for Harvest Thanksgiving"],
    "label + label > input:not([type=checkbox])",
  ),
]

test "the browser asks before a reload would lose what's being typed, in any field" {
  set_time_limit(120s)
  (place, buttons, field) = places_to_type[each(0..places_to_type.size)]
  tab = open_2027(place)
  for button in buttons { tab.click(button) }
  tab.type(css(field), "12")
  tab.reload()
  expect tab.browser_messages() == ["Leave site?"]
}

test "it doesn't ask once the typing is saved or given up, or after a search" {
  tab = open_2027("calendars")
  tab.type("Name of the parish", "St Anne's")
  tab.press("enter")
  tab.reload()
  tab.type("Search", "Hilda")
  tab.reload()
  tab.click("Add an observance")
  tab.type("Name", "St Oswald")
  tab.press("escape")
  tab.reload()
  tab.type("Name of the parish", "St Bede's")
  tab.click("The year")
  expect tab.texts(css("h1")) == ["St Bede's"] and tab.browser_messages().is_empty()
}

test "with both calendars empty, each screen says that it has nothing to list" {
  tab = open_2027("calendars")
  for button in ["Empty it", "Empty", "Diocese (126)", "Empty it", "Empty"] { tab.click(button) }
  for (place, words) in [
    ("collisions", "Nothing collides this year."),
    ("cases", "There are no optional cases this year."),
    ("questions", "This year raises no questions."),
  ] {
    go_to(tab, place)
    expect tab.texts(css(".empty")) == [words]
  }

  go_to(tab, "print")
  expect tab.texts(css(".paper > h3, .paper > p")) == [
    "Moved",
    "None this year.",
    "Overrides",
    "None this year.",
    "Commemorations",
    "None this year.",
    "Omitted",
    "None this year.",
  ]
  expect tab.count(css(".draft, .questions")) == 0
}
