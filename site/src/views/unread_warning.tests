import json
import test_tabs { BrowserTab, css, open_tab }
import ../helpers { choose_file, go_to, open_2027 }
import ../rules/book { Book }

with test_tabs

const warning = css("main > .alert.danger")

// Saves a book, and then cuts off its last characters. Returns what's left.
fn damage(tab: BrowserTab, by: Int = 5) -> Text {
  go_to(tab, "cases")
  tab.click("St Hilary")
  saved = tab.stored(:local, "book") else panic("the choice was saved")
  cut = Text(saved.first_bytes(saved.size - by))
  tab.store(:local, "book", cut)
  cut
}

// What each warning's button downloads.
fn offered(tab: BrowserTab) -> List<Text> {
  before = tab.downloads().size
  for at in 1..=tab.count(warning) {
    tab.click(css("main > .alert:nth-child({at}) button", text: "Download the old text"))
  }

  tab.downloads()[before..].map(it => Text(it.body.utf8() else panic("it's text")))
}

test "the warning about an unreadable book outlasts an edit, and downloads its text" {
  tab = open_2027()
  cut = damage(tab)
  tab.reload()
  tab.click("St Blaise")
  tab.reload()
  expect tab.count(warning) == 1 and offered(tab) == [cut]
}

type Step = choose | choose_and_undo | choose_in_other_tab | restore | reload | damage_again

test "after any two steps, each text that couldn't be read is still offered, once" {
  set_time_limit(240s)
  tab = open_2027()
  var lost: List<Text> = [damage(tab)]
  for step in [each(Step.all), each(Step.all)] {
    go_to(tab, "cases")
    match step {
      :choose => tab.click("St Blaise")
      :choose_and_undo => for button in ["St Blaise", "Undo"] { tab.click(button) }
      :choose_in_other_tab => open_tab("/?screen=cases").click("St Blaise")
      :restore => {
        go_to(tab, "calendars")
        choose_file(tab, "backup.json", json.encode(Book()))
        tab.click("Restore")
        tab.click("Undo")
      }
      :reload => tab.reload()
      :damage_again => lost.push(damage(tab, by: 5 + lost.size))
    }

    expect offered(tab).sorted() == lost.sorted()
  }
}

test "a dismissed warning stays away, in every tab, and the edits since are kept" {
  tab = open_2027()
  cut = damage(tab)
  tab.reload()
  edits = each(0, 1)
  if edits == 1 { tab.click("St Blaise") }
  other = open_tab("/")
  tab.click("Dismiss")
  tab.click("Cancel")
  expect offered(tab) == [cut] and offered(other) == [cut]

  tab.click("Dismiss")
  tab.click("Erase it")
  expect tab.count(warning) == 0 and other.count(warning) == 0
  tab.reload()
  expect tab.is_visible("{edits} of 13 settled")
  other.click(css("nav a[href='?screen=cases']"))
  other.click("St George")
  tab.reload()
  expect tab.count(warning) == 0
}

test "an edit straight after a dismissal doesn't bring the warning back" {
  tab = open_2027()
  _ = damage(tab)
  for button in ["Dismiss", "Erase it", "St Blaise"] { tab.click(button) }
  tab.reload()
  expect tab.count(warning) == 0 and tab.is_visible("1 of 13 settled")
}

test "what an older page set aside is offered too, and is dismissed by itself" {
  tab = open_2027()
  tab.store(:local, "book.unread", "an older book")
  cut = damage(tab)
  expect offered(tab) == ["an older book", cut]
  tab.click(css("main > .alert:first-child button", text: "Dismiss"))
  tab.click("Erase it")
  tab.click("St Blaise")
  tab.reload()
  expect offered(tab) == [cut]
}

test "the text is offered even if there's no room to copy it" {
  tab = open_2027()
  tab.set_storage_full(true)
  tab.store(:local, "book", "not a book")
  tab.visit("/?screen=cases")
  tab.click("St Blaise")
  tab.reload()
  expect offered(tab) == ["not a book"]
}
