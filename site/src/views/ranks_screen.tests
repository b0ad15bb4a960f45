import test_tabs { BrowserTab, css, open_tab }
import ../helpers { add_observance, celebrated, choose_file, hilda, open_2027 }

with test_tabs

fn enter(tab: BrowserTab, field: Str, text: Str) {
  tab.type(field, text)
  tab.press("enter")
}

test "raising a rank changes who has the day" {
  tab = open_2027("ranks")
  tab.focus(css(".ranks li:nth-child(11) button"))
  for key in ["space", "up", "space"] { tab.press(key) }
  expect tab.value(css(".ranks li:nth-child(10) .name")) == "Local memorial"
  expect celebrated(tab, 17, "November") == hilda
}

test "a rank's rule, reach and landing decide where a feast goes" {
  tab = open_2027("ranks")
  tab.type("Rule for Local feast", "Move to a later day")
  expect celebrated(tab, 4, "October") == "Harvest Thanksgiving"

  tab.visit("/?screen=ranks")
  tab.type("Landing on Memorial", "Closed to moves")
  expect celebrated(tab, 5, "October") == "Harvest Thanksgiving"

  tab.visit("/?screen=ranks")
  enter(tab, "Reach of Local feast", "1")
  tab.visit("/?screen=questions")
  expect tab.texts(css(".question"))[1]
    .contains("The table allows no free day this year within 1 day.")
}

test "a blank name, a name that's taken and a reach of nothing are refused" {
  tab = open_2027("ranks")
  enter(tab, "Name of Feast", " ")
  enter(tab, "Name of Feast", "memorial")
  expect tab.is_visible("There is already a rank called “memorial”.")
  enter(tab, "Reach of Feast", "0")
  expect tab.value("Name of Feast") == "Feast" and tab.is_disabled("Undo")
}

test "a rank of her own can be removed, but not while it's in use" {
  tab = open_2027("ranks")
  enter(tab, "A rank of your own", "Votive Mass")
  expect tab.value(css(".ranks li:nth-child(13) .name")) == "Votive Mass"
  tab.click("Remove Votive Mass")
  expect tab.count(css(".ranks li")) == 13
  tab.click("Undo")
  add_observance(tab, "Mass for Peace", "4 January", "Votive Mass")
  tab.click("Ranks")
  expect tab.count(css(".ranks li")) == 14 and not tab.is_visible("Remove Votive Mass")
}

fn admitted(tab: BrowserTab) -> Text {
  List
    .filled_by(tab.count(css(".admits")), at => {
      tab.value(css(".ranks li:nth-child({at + 1}) .admits"))
    })
    .join(" ")
}

test "six ranks start by admitting a commemoration, whatever they're called, and that can be changed" {
  tab = open_2027("ranks")
  expect admitted(tab) == "0 0 0 0 0 1 1 1 1 1 1 0 0"
  enter(tab, "Name of Feast", "Festival")
  enter(tab, "A rank of your own", "Feast")
  tab.type("Commemorations that Solemnity admits", "3")
  tab.type("Commemorations that Memorial admits", "0")
  tab.reload()
  expect admitted(tab) == "0 0 3 0 0 1 1 1 1 0 1 0 0 0"
}

test "a form or a file is refused if another tab has just removed its rank" {
  tab = open_2027("ranks")
  enter(tab, "A rank of your own", "Votive Mass")
  other = open_tab("/?screen=calendars")
  other.click("Add an observance")
  other.type("Name", "Mass for Peace")
  other.type("Date", "4 January")
  other.type(css("dialog label:nth-of-type(3) select"), "Votive Mass")
  tab.click("Remove Votive Mass")
  other.click("Save")
  expect other.texts(css("dialog [role=alert]")) == ["That rank has been removed. Choose another."]
  other.click("Cancel")
  expect other.is_visible("Parish (8)")

  enter(tab, "A rank of your own", "Votive Mass")
  choose_file(other, "ours.csv", "Name,Date,Rank\nMass for Peace,4 January,Votive Mass\n")
  tab.click("Remove Votive Mass")
  other.click("Replace")
  expect other.is_visible("One of its ranks has just been removed. Nothing was changed.")
  expect other.is_visible("Parish (8)")
}
