import test_tabs { css }
import ../helpers { approve, open_2027 }

with test_tabs

test "a month is printed with what's celebrated, and with its weekdays if asked" {
  tab = open_2027("print")
  expect tab.texts(css(".month:nth-child(4) .name"))[4..] == [
    "The Annunciation",
    "Anniversary of the Church's Dedication",
    "St John Baptist de la Salle",
    "3rd Sunday of Easter",
    "4th Sunday of Easter",
    "5th Sunday of Easter",
    "St Mark, Patron of the Parish",
    "St Catherine of Siena",
  ]
  expect tab.texts(css(".month:nth-child(4) .parish .day")) == ["Tue 6", "Mon 26"]
  expect tab.texts(css(".month:nth-child(4) .parish small"))[1]
    == "Local solemnity, red, from Sun 25 Apr"
  tab.click("Include plain weekdays")
  expect tab.count(css(".month li")) == 365
}

test "moves, overrides and omissions are printed with their reasons" {
  tab = open_2027("collisions")
  tab.click("Review 3 October")
  tab.click("Override for Harvest Thanksgiving")
  approve(tab, "override")
  tab.visit("/?screen=print")
  expect tab.texts(css("#moved .day")) == ["Thu 25 Mar", "Tue 30 Mar", "Sun 25 Apr"]
  expect tab.texts(css("#overrides span"))
    == ["Sun 3 Oct", "Harvest Thanksgiving. Override approved by Fr Okafor: “The school attends”"]
  omitted = tab.texts(css("#omitted span:last-child"))
  expect omitted.size == 43
  expect omitted.last() == "St Stephen. Outranked by The Holy Family (Feast of the Lord)."
  expect omitted.any(
    line => line.starts_with("27th Sunday of Ordinary Time. Set aside for Harvest")
  )
}

test "the printout is a draft until every case is settled, and asks only what's still open" {
  tab = open_2027("print")
  draft = "Draft: 13 optional cases are still to be settled."
  expect tab.is_visible(draft)
  expect tab.texts(css(".questions b"))
    == ["Saturday 5 June.", "Sunday 3 October.", "Wednesday 17 November."]
  tab.visit("/?screen=cases")
  tab.click("Accept the remaining proposals")
  tab.visit("/?screen=questions")
  tab.type(css("article:first-child input"), "No")
  tab.click("Print")
  expect tab.count(css(".draft")) == 0
    and tab.texts(css(".questions b")) == ["Wednesday 17 November."]
}

test "the controls are left off the paper" {
  tab = open_2027("print")
  expect tab.is_visible("Print the year") and tab.is_visible("Undo")
  tab.set_printing(true)
  expect not tab.is_visible("Print the year") and not tab.is_visible("Undo")
  expect tab.is_visible("Questions for the Pastor, 2027")
}
