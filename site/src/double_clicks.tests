// A double click on a button that erases something.
import test_tabs { BrowserTab, css, in_row, wait }
import ./helpers { commemorate_every_year, go_to, hilda, open_2027, open_day, override, show_year }

with test_tabs

const patrick = "Commemoration of St Patrick"
const harvest = "Override for Harvest Thanksgiving"

fn standing(tab: BrowserTab) -> List<Text> { tab.texts(css(".standing b")) }

test "a double click ends one standing decision, and two clicks a second apart end two" {
  set_time_limit(120s)
  tab = open_2027()
  commemorate_every_year(tab, "St Patrick", 17, "March")
  override(tab, "Harvest Thanksgiving", 3, "October")
  go_to(tab, "questions")
  tab.double_click(in_row(patrick, "End it"))
  expect standing(tab) == [harvest]
  tab.click("Undo")
  expect standing(tab) == [patrick, harvest]
  for title in [patrick, harvest] {
    wait(1s)
    tab.click(in_row(title, "End it"))
  }

  expect standing(tab).is_empty()
}

test "a double click ends one standing decision on a day's sheet" {
  set_time_limit(120s)
  tab = open_2027()
  commemorate_every_year(tab, hilda, 17, "November")
  override(tab, hilda, 17, "November")
  open_day(tab, 17, "November")
  tab.double_click(in_row("Standing commemoration", "End it"))
  expect standing(tab) == ["Standing override"]
}

// Answers the questions for 5 June and 17 November, and then settles both days.
fn leave_two_answers(tab: BrowserTab) {
  go_to(tab, "questions")
  for (at, answer) in [(1, "St Boniface"), (3, "Name her")] {
    tab.type(css("article:nth-child({at}) input"), answer)
    tab.press("enter")
  }

  go_to(tab, "cases")
  tab.click("St Boniface")
  open_day(tab, 17, "November")
  tab.click("Commemorate {hilda}")
  tab.click("Close")
}

test "a double click removes one earlier answer" {
  set_time_limit(120s)
  tab = open_2027()
  leave_two_answers(tab)
  go_to(tab, "questions")
  tab.double_click(in_row("St Boniface", "Remove"))
  expect tab.texts(css(".earlier .answer")) == ["Name her"]
}

test "a double click on a chosen option opens its case again, as one step to undo" {
  tab = open_2027("cases")
  tab.click("St Blaise")
  wait(1s)
  tab.double_click("St Blaise")
  expect tab.is_visible("0 of 13 settled")
  tab.click("Undo")
  expect tab.is_visible("1 of 13 settled")
}

// Each list has several rows, so that another button is ready to take the place of any that goes.
fn crowd(tab: BrowserTab) {
  leave_two_answers(tab)
  commemorate_every_year(tab, "St Patrick", 17, "March")
  override(tab, "St Patrick", 17, "March")
  override(tab, "Harvest Thanksgiving", 3, "October")
  override(tab, hilda, 17, "November", every_year: false)
  for (screen, field) in [
    ("questions", "A question of your own"),
    ("ranks", "A rank of your own"),
  ] {
    go_to(tab, screen)
    for words in ["First", "Second"] {
      tab.type(field, words)
      tab.press("enter")
    }
  }
}

// A screen, the buttons that lead on from it, and a selector for the buttons to try there.
const places: List<(Text, List<Text>, Text)> = [
  ("questions", [], "main button:not(.year-picker *)"),
  ("ranks", [], ".fields button"),
  ("collisions", ["Review 17 March"], "dialog .verdict button"),
  ("collisions", ["Review 17 November"], "dialog .verdict button"),
  ("calendars", ["Edit Harvest Thanksgiving"], "dialog button"),
  ("calendars", ["Empty it"], "dialog button"),
]

// In a later year, to end a standing decision leaves it in the list.
test "a double click on any of these buttons does what one click does, as one step to undo" {
  set_time_limit(240s)
  (screen, path, buttons) = places[each(0..places.size)]
  tab = open_2027()
  tab.resize(1280, 2400)
  crowd(tab)
  if screen == "questions" { show_year(tab, each(2027, 2028)) }
  before = tab.stored(:local, "book")
  start_over(tab, before, screen, path)
  area = css(if path.is_empty() { "main" } else { "dialog" })
  (corner, all) = (tab.bounding_box(area), tab.bounding_boxes(css(buttons)))
  expect all.size >= 2
  for box in all {
    outcomes = [false, true].map(is_double => {
      start_over(tab, before, screen, path)
      tab.point_at(area, box.x - corner.x + box.width / 2.0, box.y - corner.y + box.height / 2.0)
      if is_double {
        tab.double_click(area)
      } else {
        tab.pointer_down()
        tab.pointer_up()
      }

      tab.stored(:local, "book")
    })

    expect outcomes[1] == outcomes[0]
    if outcomes[1] == before { continue }
    wait(1s)
    tab.press("escape")
    tab.click("Undo")
    expect tab.stored(:local, "book") == before and tab.is_disabled("Undo")
  }
}

fn start_over(tab: BrowserTab, book: Text?, screen: Str, path: [Text]) {
  tab.store(:local, "book", book)
  tab.visit("/?screen={screen}")
  for button in path { tab.click(button) }
  wait(1s)
}
