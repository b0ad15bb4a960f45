import test_tabs { becomes_true, css }
import ../helpers { open_2027 }

with test_tabs

test "each move is listed with its reason, and the days that it passed over" {
  tab = open_2027("collisions")
  tab.click("Moves (3)")
  expect tab.texts(css("article:nth-of-type(2) .badge")) == ["Stays", "Moves"]
  expect tab.texts(css(".reason")) == [
    "Outranked by Holy Thursday (Paschal Triduum). Moved to Monday 5 April.",
    "Outranked by Easter Tuesday (Privileged day). Moved to Tuesday 6 April.",
    "Outranked by 5th Sunday of Easter (Privileged day). Moved to Monday 26 April.",
    "Outranked by 5th Sunday of Easter (Privileged day).",
  ]

  expect tab.texts(css("article:nth-of-type(2) .closed")) == ["31", "1", "2", "3", "4", "5"]
  expect tab.attribute(css("article:nth-of-type(2) .closed", text: "5"), "data-tip")
    == "Mon 5 Apr: The Annunciation"
  expect tab.texts(css(".landing")) == ["Mon 5 Apr", "Tue 6 Apr", "Mon 26 Apr"]
}

test "every collision of 2027 is listed" {
  tab = open_2027("collisions")
  expect tab.texts(css("[role=tab]"))
    == ["Every collision (31)", "Moves (3)", "Omitted (43)", "Commemorations (0)"]
  expect tab.texts(css(".date-block b")).join(" ")
    == "10 17 24 31 10 11 14 23 7 17 25 30 11 25 2 3 30 5 13 11 25 1 8 15 22 29 3 17 17 21 26"
}

test "each omitted observance has its reason" {
  tab = open_2027("collisions")
  tab.click("Omitted (43)")
  for (name, reason) in [
    ("Polycarp", "Outranked by Tuesday, week 2 of Lent (Privileged weekday)."),
    ("Hilda", "Outranked by St Elizabeth of Hungary (Memorial)."),
    ("Nicholas", "Optional, and not chosen."),
    ("20th Sunday", "Outranked by The Assumption (Solemnity)."),
    (
      "Boniface",
      "The Immaculate Heart of Mary has the same rank, and is proposed until one is chosen.",
    ),
  ] {
    tab.type("Search", name)
    expect becomes_true(1s, () => tab.texts(css("tbody td:last-child")).first() == reason)
  }
}
