import test_tabs { BrowserTab, css, role }
import ../helpers { approve, hilda, open_2027, open_day, printed_about }

with test_tabs

fn verdicts(tab: BrowserTab) -> List<Text> {
  tab.texts(css("dialog .verdict > .badge, dialog .title b"))
}

test "a displaced feast can be followed to its new date, and back" {
  tab = open_2027()
  tab.click("March")
  tab.click("Thursday 25 March")
  expect verdicts(tab) == ["Stays", "Holy Thursday", "Moves", "The Annunciation"]
  tab.click("Follow to 5 April")
  expect verdicts(tab) == ["Arrives", "The Annunciation"] and tab.is_visible("Back to 25 March")
  tab.press("escape")
  expect tab.is_visible("April 2027") and tab.count(css("dialog")) == 0
}

test "an override does nothing until it's recorded in full, and can be withdrawn" {
  tab = open_2027("collisions")
  tab.click("Review 17 November")
  before = verdicts(tab)
  tab.click("Override for {hilda}")
  tab.click("Record the override")
  expect tab.texts(role(:alert)).has("Say who approved it.")
  tab.type("Approved by", "Fr Okafor")
  tab.type("Reason", "   ")
  tab.click("Record the override")
  expect tab.is_visible("Give the reason.") and verdicts(tab) == before

  approve(tab, "override")
  expect verdicts(tab) == ["Stays", hilda, "Omitted", "St Elizabeth of Hungary"]
  expect tab.texts(css("dialog .reason"))[1]
    == "Set aside for {hilda}, by an override approved by Fr Okafor: “The school attends”"
  tab.click("Withdraw the override")
  expect verdicts(tab) == before
}

test "a form that's abandoned changes nothing" {
  tab = open_2027("collisions")
  tab.click("Review 3 October")
  tab.click("Override for Harvest Thanksgiving")
  tab.type("Reason", "Custom")
  tab.click("Close")
  tab.click("Review 3 October")
  expect tab.count(css("dialog form")) == 0 and tab.is_disabled("Undo")
}

test "a move by hand offers only the days that the table allows" {
  tab = open_2027()
  tab.click("June")
  tab.click("Tuesday 29 June")
  tab.click("Move Sts Peter and Paul")

  // Within 21 days, only a solemnity on 24 June and a feast on 3 July are closed.
  days = tab.texts(css("dialog option")).map(label => label.cut_text(" (").0)
  expect days.size == 1 + 40 and days[1] == "Tuesday 8 June" and days[40] == "Tuesday 20 July"
  expect not days.has("Thursday 24 June") and not days.has("Saturday 3 July")

  approve(tab, "move")
  expect tab.is_visible("Choose the day.")
  tab.type("Move to", "Sunday 27 June (13th Sunday of Ordinary Time)")
  approve(tab, "move")
  expect verdicts(tab)
    == ["Stays", "Tuesday, week 13 of Ordinary Time", "Moves", "Sts Peter and Paul"]
  tab.click("Follow to 27 June")
  expect tab.texts(css("dialog .reason"))[1]
    == "Outranked by Sts Peter and Paul, moved from 29 June."
}

test "a day with a chosen option is still offered for a move by hand" {
  tab = open_2027("cases")
  tab.click("St George")
  tab.click("Collisions")
  tab.click("Review 25 April")
  tab.click("Move St Mark, Patron of the Parish")
  days = tab.texts(css("dialog option")).map(label => label.cut_text(" (").0)
  expect days.size == 1 + 30 and days[1] == "Wednesday 7 April" and days[30] == "Saturday 15 May"
  expect days.has("Friday 23 April")
}

test "each override is marked in the month, and its approver is offered once" {
  tab = open_2027("collisions")
  for (day, name) in [
    ("3 October", "Harvest Thanksgiving"),
    ("17 October", "St Ignatius of Antioch"),
  ] {
    tab.click("Review {day}")
    tab.click("Override for {name}")
    approve(tab, "override")
    tab.click("Close")
  }

  tab.click("The year")
  expect tab.texts(css("tbody tr:has(.badge.danger) .day-label b")) == ["3", "17"]
  tab.click("Collisions")
  tab.click("Review 17 March")
  tab.click("Override for St Patrick")
  tab.type("Approved by", "ok")
  expect tab.texts(css("[role=listbox] [role=option]")) == ["Fr Okafor"]
}

test "a feast with no day within its reach is omitted, and can't be moved by hand" {
  tab = open_2027("ranks")
  tab.type("Reach of Solemnity", "1")
  tab.press("enter")
  expect printed_about(tab, "omitted", "The Annunciation") == [
    "Outranked by Holy Thursday (Paschal Triduum). The table allows no free day this year within 1 day.",
  ]

  before = tab.stored(:local, "book")
  open_day(tab, 25, "March")
  tab.click("Move The Annunciation")
  expect tab.is_visible("The table allows no other day within its reach.")
  approve(tab, "move")
  expect tab.texts(css("dialog [role=alert]")) == ["Choose the day."]
  expect tab.stored(:local, "book") == before
}
