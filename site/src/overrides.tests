// An override as the calendars change under it, read back from every screen that it shows on.
import test_tabs { BrowserTab, css, in_row }
import ./helpers {
  add_observance, approve, asked_about, celebrated, choose_file, elizabeth, go_to, hilda, loss,
  open_2027, override, printed, renewal,
}

with test_tabs

fn open_with_override() -> BrowserTab {
  tab = open_2027()
  override(tab, hilda, 17, "November", every_year: false, reason: "School jubilee")
  tab
}

fn add_hugh(tab: BrowserTab, rank: Str = "Local solemnity") {
  add_observance(tab, "St Hugh", "17 November", rank, to_diocese: true)
}

fn edit_in_diocese(tab: BrowserTab, name: Str) {
  go_to(tab, "calendars")
  tab.click(css("[role=tab]:last-child"))
  tab.type("Search", name)
  tab.click("Edit {name}")
}

test "an override lapses when a solemnity is added to its date, and the pastor is asked" {
  tab = open_with_override()
  add_hugh(tab)
  expect celebrated(tab, 17, "November") == "St Hugh"
  expect celebrated(tab, 18, "November") == "Thursday, week 33 of Ordinary Time"
  expect printed(tab, "omitted").filter(it => it.contains("St Hugh")) == [
    "{elizabeth}. Outranked by St Hugh (Local solemnity).",
    "{hilda}. Outranked by St Hugh (Local solemnity).",
  ]
  expect printed(tab, "overrides").is_empty()
  expect tab.texts(css(".questions li")).has("Wednesday 17 November. {renewal(hilda, "St Hugh")}")
  expect asked_about(tab, hilda)
    == [renewal(hilda, "St Hugh"), loss(hilda, "Outranked by St Hugh (Local solemnity).")]
}

test "a lapsed override holds again when the cause goes, and can be renewed" {
  set_time_limit(120s)
  tab = open_with_override()
  add_hugh(tab)
  edit_in_diocese(tab, "St Hugh")
  tab.click("Remove")
  expect printed(tab, "overrides") == ["{hilda}. Override approved by The pastor: “School jubilee”"]
  expect asked_about(tab, hilda).is_empty()

  add_hugh(tab)
  override(tab, hilda, 17, "November", every_year: false, reason: "School jubilee")
  expect asked_about(tab, hilda).is_empty()
  expect celebrated(tab, 17, "November") == hilda and celebrated(tab, 18, "November") == "St Hugh"
}

test "its day says that an override has lapsed, until it's withdrawn" {
  tab = open_with_override()
  add_hugh(tab)
  go_to(tab, "questions")
  tab.click(in_row(renewal(hilda, "St Hugh"), "Review"))
  expect tab.texts(css("dialog .alert"))
    == ["Its override has lapsed, since it wasn't approved against St Hugh."]
  tab.click("Withdraw the override")
  expect tab.count(css("dialog .alert")) == 0
  tab.click("Close")
  expect not asked_about(tab, hilda).has(renewal(hilda, "St Hugh"))
}

test "a new rank lapses an override, but a feast that would move onto its day passes on" {
  set_time_limit(120s)
  tab = open_with_override()
  edit_in_diocese(tab, elizabeth)
  tab.type(css("dialog label:nth-of-type(3) select"), "Feast")
  tab.click("Save")
  expect asked_about(tab, hilda)
    == [renewal(hilda, elizabeth), loss(hilda, "Outranked by {elizabeth} (Feast).")]

  tab.click("Undo")
  add_observance(tab, "St Margaret", "16 November", "Solemnity", to_diocese: true)
  add_observance(tab, "St Hugh", "16 November", "Local solemnity", to_diocese: true)
  expect asked_about(tab, hilda).is_empty()
  expect celebrated(tab, 17, "November") == hilda and celebrated(tab, 18, "November") == "St Hugh"
}

test "an override that only an option has lapsed can be renewed, though its feast has the day" {
  tab = open_with_override()
  edit_in_diocese(tab, elizabeth)
  tab.type(css("dialog label:nth-of-type(3) select"), "Feast")
  tab.type("Rule", "Optional")
  tab.click("Save")
  expect celebrated(tab, 17, "November") == hilda and printed(tab, "overrides").is_empty()
  expect asked_about(tab, hilda) == [renewal(hilda, elizabeth)]
  tab.click(in_row(renewal(hilda, elizabeth), "Review"))
  tab.click("Override for {hilda}")
  approve(tab, "override")
  tab.click("Close")
  expect asked_about(tab, hilda).is_empty() and printed(tab, "overrides").size == 1
}

test "a lapsed override outlasts a choice on its day, and then holds again" {
  tab = open_with_override()
  add_hugh(tab, "Memorial")
  go_to(tab, "cases")
  expect tab.texts(css("[aria-label$='17 November'] .option:has(.warning) b")) == [elizabeth]
  tab.click("Accept the remaining proposals")
  expect tab.is_visible("14 of 14 settled") and celebrated(tab, 17, "November") == elizabeth
  expect asked_about(tab, hilda).has(renewal(hilda, "St Hugh"))

  edit_in_diocese(tab, "St Hugh")
  tab.click("Remove")
  expect celebrated(tab, 17, "November") == hilda
}

// St Hilda has her override, and a rule that lets her move.
fn open_with_movable_hilda() -> BrowserTab {
  tab = open_with_override()
  go_to(tab, "calendars")
  tab.click("Edit {hilda}")
  tab.type("Rule", "Move to a later day")
  tab.click("Save")
  tab
}

fn move_hilda(tab: BrowserTab) {
  go_to(tab, "collisions")
  tab.click("Review 17 November")
  tab.click("Move {hilda}")
  tab.type("Move to", "Friday 19 November (Friday, week 33 of Ordinary Time)")
  approve(tab, "move")
}

test "a move by hand replaces an override that holds" {
  tab = open_with_movable_hilda()
  move_hilda(tab)
  expect tab.is_visible("Withdraw the move") and not tab.is_visible("Withdraw the override")
}

test "a move by hand leaves a lapsed override on record, and stands until it's withdrawn" {
  set_time_limit(120s)
  tab = open_with_movable_hilda()
  add_hugh(tab)
  move_hilda(tab)
  expect tab.is_visible("Withdraw the move") and tab.is_visible("Withdraw the override")
  expect celebrated(tab, 19, "November") == hilda
    and asked_about(tab, hilda) == [renewal(hilda, "St Hugh")]

  edit_in_diocese(tab, "St Hugh")
  tab.click("Remove")
  expect celebrated(tab, 19, "November") == hilda
  tab.click("Wednesday 17 November")
  expect tab.is_visible("Its override will hold again if the move is withdrawn.")
  tab.click("Withdraw the move")
  expect celebrated(tab, 17, "November") == hilda
}

// The sample with St Hilda's override, as it was saved before one said what it's approved against.
const old_book: Str = embed "old_book.json"

test "an override from an older page covers what's in that book, and nothing added afterwards" {
  tab = open_2027("calendars")
  if each("browser", "backup") == "browser" {
    tab.store(:local, "book", old_book)
  } else {
    tab.click("Restore a backup…")
    choose_file(tab, "backup.json", old_book)
    tab.click("Restore")
  }

  expect celebrated(tab, 17, "November") == hilda
  add_hugh(tab)
  tab.reload()
  expect celebrated(tab, 17, "November") == "St Hugh"
  expect asked_about(tab, hilda).has(renewal(hilda, "St Hugh"))
}
