import test_tabs { BrowserTab, css, in_row, open_tab }
import ../helpers { add_observance, approve, open_2027 }

with test_tabs

const chosen = css("[aria-pressed=true] b")

const lapsed =
  "St Ebba was to move to 23 July, which is no longer open to it. Is there another day?"

test "the cases are the free days with an option, and the ties" {
  tab = open_2027("cases")
  expect tab.texts(css(".date-block b")).join(" ") == "13 18 20 3 23 1 13 5 22 16 9 22 6"
  expect tab.is_visible("0 of 13 settled")
  expect tab.count(css(".warning", text: "Proposed in a tie")) == 1
}

test "a choice replaces another for that day, shows in the year, and can be taken back" {
  tab = open_2027("cases")
  tab.click("St Fabian")
  tab.click("St Sebastian")
  expect tab.texts(chosen) == ["St Sebastian"] and tab.is_visible("1 of 13 settled")
  tab.visit("/")
  tab.click("January")
  expect tab.texts(css("tbody tr:nth-child(20) .name")) == ["St Sebastian"]
  expect tab.texts(css("tbody tr:has(.badge) .day-label b")) == ["13", "18"]
  tab.visit("/?screen=cases")
  tab.click("St Sebastian")
  expect tab.is_visible("0 of 13 settled")
}

test "accepting the rest keeps the choices made, and is one step to undo" {
  tab = open_2027("cases")
  tab.click("St Boniface")
  tab.click("Accept the remaining proposals")
  expect tab.is_visible("13 of 13 settled") and tab.texts(chosen).has("St Boniface")
  tab.click("Undo")
  expect tab.texts(chosen) == ["St Boniface"]
  tab.press("control+shift+z")
  expect tab.is_visible("13 of 13 settled") and tab.is_disabled("Redo")
}

test "last year's choices are repeated where the same options come up" {
  tab = open_2027("cases")
  tab.click("Repeat last year's choices")
  expect tab.is_visible("None of the open cases was settled in 2026.")
  for option in ["St Blaise", "St George", "Wednesday, week 1 of Ordinary Time"] {
    tab.click(option)
  }

  // In 2028 St George falls on a Sunday of Easter.
  tab.click("Next year")
  tab.click("Repeat last year's choices")
  expect tab.texts(chosen) == ["Thursday, week 1 of Ordinary Time", "St Blaise"]
}

test "two tabs share their choices, and neither can undo the other's" {
  (one, other) = (open_2027("cases"), open_tab("/?screen=cases"))
  one.click("St Hilary")
  other.click("St Blaise")
  expect one.texts(chosen) == ["St Hilary", "St Blaise"] and one.is_disabled("Undo")
  other.click("Undo")
  expect one.texts(chosen) == ["St Hilary"]
}

// St Ebba ties with St Bega on 20 July. Her move to the 23rd lapses when a feast closes that day.
fn open_with_lapsed_move() -> BrowserTab {
  tab = open_2027()
  add_observance(tab, "St Ebba", "20 July", "Local solemnity")
  add_observance(tab, "St Bega", "20 July", "Local solemnity")
  tab.click("Collisions")
  tab.click("Review 20 July")
  tab.click("Move St Ebba")
  tab.type("Move to", "Friday 23 July (Friday, week 16 of Ordinary Time)")
  approve(tab, "move")
  add_observance(tab, "St Apollinaris", "23 July", "Feast")
  tab.visit("/?screen=cases")
  tab
}

test "a move that has lapsed stays on record when its feast is accepted or picked" {
  tab = open_with_lapsed_move()
  tab.click(each("Accept the remaining proposals", "St Ebba"))
  tab.visit("/?screen=questions")
  expect tab.texts(css(".question")).has(lapsed)
}

test "a case whose feast has a lapsed move stays open, with a reason, until that's withdrawn" {
  tab = open_with_lapsed_move()
  tab.click("Accept the remaining proposals")
  expect tab.is_visible("13 of 14 settled")
  expect tab.has_text(css("body"), "The choice for 20 July wasn't made")
  tab.visit("/?screen=questions")
  tab.click(in_row(lapsed, "Review"))
  tab.click("Withdraw the move")
  tab.click("St Ebba")
  expect tab.texts(chosen) == ["St Ebba"]
}

test "the keyboard undoes a choice, and redoes it" {
  tab = open_2027("cases")
  tab.click("St Blaise")
  expect tab.is_visible("1 of 13 settled")
  tab.press("control+z")
  expect tab.is_visible("0 of 13 settled")
  tab.press("control+shift+z")
  expect tab.is_visible("1 of 13 settled")
}
