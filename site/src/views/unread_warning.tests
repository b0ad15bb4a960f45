import test_tabs { BrowserTab, css }
import ../helpers { go_to, open_2027 }

with test_tabs

const warning = css("main > .alert.danger")

// Saves a book, and then cuts off its last characters. Returns what's left.
fn damage(tab: BrowserTab, by: Int = 5) -> Text {
  go_to(tab, "cases")
  tab.click("St Hilary")
  saved = tab.stored(:local, "book") else panic("the choice was saved")
  cut = Text(saved.first_bytes(saved.size - by))
  tab.store(:local, "book", cut)
  cut
}

// What each warning's button downloads.
fn offered(tab: BrowserTab) -> List<Text> {
  before = tab.downloads().size
  for at in 1..=tab.count(warning) {
    tab.click(css("main > .alert:nth-child({at}) button", text: "Download the old text"))
  }

  tab.downloads()[before..].map(it => Text(it.body.utf8() else panic("it's text")))
}

test "the warning about an unreadable book outlasts an edit, and downloads its text" {
  tab = open_2027()
  cut = damage(tab)
  tab.reload()
  tab.click("St Blaise")
  tab.reload()
  expect tab.count(warning) == 1 and offered(tab) == [cut]
}
