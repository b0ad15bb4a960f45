// A double click on a button that erases something.
import test_tabs { BrowserTab, css, in_row, wait }
import ./helpers { commemorate_every_year, go_to, open_2027, open_day, override }

with test_tabs

const hilda = "St Hilda, Patron of the School"
const patrick = "Commemoration of St Patrick"
const harvest = "Override for Harvest Thanksgiving"

fn standing(tab: BrowserTab) -> List<Text> { tab.texts(css(".standing b")) }

test "a double click ends one standing decision, and two clicks a second apart end two" {
  set_time_limit(120s)
  tab = open_2027()
  commemorate_every_year(tab, "St Patrick", 17, "March")
  override(tab, "Harvest Thanksgiving", 3, "October")
  go_to(tab, "questions")
  tab.double_click(in_row(patrick, "End it"))
  expect standing(tab) == [harvest]
  tab.click("Undo")
  expect standing(tab) == [patrick, harvest]
  for title in [patrick, harvest] {
    wait(1s)
    tab.click(in_row(title, "End it"))
  }

  expect standing(tab).is_empty()
}

test "a double click ends one standing decision on a day's sheet" {
  set_time_limit(120s)
  tab = open_2027()
  commemorate_every_year(tab, hilda, 17, "November")
  override(tab, hilda, 17, "November")
  open_day(tab, 17, "November")
  tab.double_click(in_row("Standing commemoration", "End it"))
  expect standing(tab) == ["Standing override"]
}

// Answers the questions for 5 June and 17 November, and then settles both days.
fn leave_two_answers(tab: BrowserTab) {
  go_to(tab, "questions")
  for (at, answer) in [(1, "St Boniface"), (3, "Name her")] {
    tab.type(css("article:nth-child({at}) input"), answer)
    tab.press("enter")
  }

  go_to(tab, "cases")
  tab.click("St Boniface")
  open_day(tab, 17, "November")
  tab.click("Commemorate {hilda}")
  tab.click("Close")
}

test "a double click removes one earlier answer" {
  set_time_limit(120s)
  tab = open_2027()
  leave_two_answers(tab)
  go_to(tab, "questions")
  tab.double_click(in_row("St Boniface", "Remove"))
  expect tab.texts(css(".earlier .answer")) == ["Name her"]
}

test "a double click on a chosen option opens its case again, as one step to undo" {
  tab = open_2027("cases")
  tab.click("St Blaise")
  wait(1s)
  tab.double_click("St Blaise")
  expect tab.is_visible("0 of 13 settled")
  tab.click("Undo")
  expect tab.is_visible("1 of 13 settled")
}
