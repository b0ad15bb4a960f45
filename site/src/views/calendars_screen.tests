import test_tabs { BrowserTab, css, open_tab }
import ../helpers { add_observance, approve, celebrated, open_2027, override }

with test_tabs

test "a new solemnity on Ascension Day moves to the day after" {
  tab = open_2027()
  add_observance(tab, "St Edbert", "6 May", "Local solemnity")
  expect tab.is_visible("Parish (9)")
  expect tab.texts(css("tbody tr:nth-child(5) td"))
    == ["St Edbert", "6 May", "Thu 6 May", "Local solemnity"]
  expect celebrated(tab, 6, "May") == "The Ascension" and celebrated(tab, 7, "May") == "St Edbert"
}

test "the form shows how it reads a date, and saves nothing until it's right" {
  tab = open_2027("calendars")
  tab.click("Add an observance")
  tab.click("Save")
  expect tab.is_visible("Give it a name.")
  tab.type("Name", "St Oswald")
  tab.type("Date", "30 February")
  tab.click("Save")
  expect tab.is_visible("Write its date as in one of the examples.")
  tab.type("Date", "easter + 60")
  expect tab.is_visible("In 2027 that's Thursday 27 May.")
  tab.click("Cancel")
  expect tab.is_visible("Parish (8)") and tab.is_disabled("Undo")
}

test "an observance with no date this year is listed as omitted" {
  tab = open_2027()
  add_observance(tab, "St Oswald", "29 February", "Local memorial")
  tab.visit("/?screen=collisions")
  tab.click("Omitted (44)")
  expect tab.texts(css("tbody tr:first-child td"))[1..]
    == ["St Oswald", "Parish", "Its date doesn't occur this year."]
}

test "an edit keeps what it doesn't change, and a removal can be undone" {
  tab = open_2027("calendars")
  tab.click("Edit Harvest Thanksgiving")
  tab.click("Save")
  expect tab.is_disabled("Undo")
  tab.click("Edit Harvest Thanksgiving")
  tab.click("Remove")
  expect tab.is_visible("Parish (7)")
  tab.click("Undo")
  tab.click("Edit Harvest Thanksgiving")
  tab.type("Rule", "Move to a later day")
  tab.click("Save")
  expect celebrated(tab, 4, "October") == "Harvest Thanksgiving"
}

test "a move by hand lapses when a new feast closes its day, and the pastor is asked" {
  tab = open_2027("collisions")
  tab.click("Review 25 April")
  tab.click("Move St Mark, Patron of the Parish")
  tab.type("Move to", "Tuesday 27 April (Tuesday, week 5 of Easter)")
  approve(tab, "move")
  expect celebrated(tab, 27, "April") == "St Mark, Patron of the Parish"

  add_observance(tab, "St Zita", "27 April", "Feast")
  expect celebrated(tab, 27, "April") == "St Zita"
  expect celebrated(tab, 26, "April") == "St Mark, Patron of the Parish"
  tab.visit("/?screen=questions")
  expect tab.texts(css(".question"))[0].contains("was to move to 27 April, which is no longer open")
}

test "the parish can be renamed, but not to nothing" {
  tab = open_2027("calendars")
  for name in ["St Anne's", " "] {
    tab.type("Name of the parish", name)
    tab.press("enter")
  }

  tab.click("The year")
  expect tab.texts(css("h1")) == ["St Anne's"]
}

test "an observance of the diocese keeps its calendar and its own rule when it's edited" {
  tab = open_2027("calendars")
  tab.click("Diocese (126)")
  tab.click("Edit The Baptism of the Lord")
  expect tab.value("Rule") == "later"
  tab.click("Save")
  expect tab.is_disabled("Undo")
}

const outdated = "This was changed or removed in another tab. Cancel, and look again."

fn open_form(name: Str) -> BrowserTab {
  tab = open_tab("/?screen=calendars")
  tab.click("Edit {name}")
  tab
}

fn expect_refused(tab: BrowserTab, button: Str) {
  before = tab.stored(:local, "book")
  tab.click(button)
  expect tab.texts(css("dialog [role=alert]")) == [outdated]
  expect tab.stored(:local, "book") == before
}

test "a form that's left open doesn't touch what another tab has put in its observance's place" {
  set_time_limit(120s)
  one = open_2027()
  add_observance(one, "Parish Picnic", "second Sunday of July", "Local feast")
  other = open_form("Parish Picnic")
  other.type("Name", "Summer Picnic")
  one.click("Undo")
  add_observance(one, "Founders Mass", "13 June", "Local feast")
  override(one, "Founders Mass", 13, "June")

  expect_refused(other, each("Save", "Remove"))
  expect other.value("Name") == "Summer Picnic"
  expect celebrated(one, 13, "June") == "Founders Mass"
  expect celebrated(one, 11, "July") == "15th Sunday of Ordinary Time"
}

test "of two tabs that edit one observance, the second is refused until it has looked again" {
  one = open_2027("calendars")
  one.click("Edit Harvest Thanksgiving")
  other = open_form("Harvest Thanksgiving")
  one.type("Date", "26 September")
  one.click("Save")
  other.type("Name", "Harvest Festival")
  expect_refused(other, "Save")

  for button in ["Cancel", "Edit Harvest Thanksgiving"] { other.click(button) }
  expect other.value("Date") == "26 September"
  other.type("Name", "Harvest Festival")
  one.click("Edit Our Lady of Walsingham")
  one.click("Remove")
  other.click("Save")
  expect one.is_visible("Edit Harvest Festival") and one.is_visible("Parish (7)")
}

test "a form doesn't bring back what another tab has removed, even if it hasn't heard of that" {
  one = open_2027("calendars")
  one.click("Edit Harvest Thanksgiving")
  elsewhere = open_tab("/?screen=calendars", browser: "laptop")
  for button in ["Edit Harvest Thanksgiving", "Remove"] { elsewhere.click(button) }
  one.store(:local, "book", elsewhere.stored(:local, "book"), is_heard: each(true, false))
  expect_refused(one, "Save")
  one.click("Cancel")
  expect one.is_visible("Parish (7)")
}

test "the diocese's new name is trimmed, can't be blank, and heads both sheets" {
  tab = open_2027("calendars")
  tab.click("Diocese (126)")
  for name in ["  Diocese of Eastwold ", " "] {
    tab.type("Name of the diocese", name)
    tab.press("enter")
  }

  tab.click("Print")
  heading = "St Mark's, Thornbeck · Diocese of Eastwold"
  expect tab.texts(css(".title p")) == [heading, heading]
  expect tab.stored(:local, "book") is some(saved) and saved.contains(`"Diocese of Eastwold"`)
}
