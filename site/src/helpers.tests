import test_tabs { BrowserTab, css, open_tab, role }

// Opens one screen of the sample parish's 2027, when Easter is on 28 March.
pub fn open_2027(screen: Str = "year") -> BrowserTab {
  tab = open_tab("/?screen=year")
  tab.type("Year", "2027")
  tab.press("enter")
  tab.visit("/?screen={screen}")
  tab
}

// Fills in the form for an override or a move, and sends it.
pub fn approve(tab: BrowserTab, request: Str) {
  tab.type("Approved by", "Fr Okafor")
  tab.type("Reason", "The school attends")
  tab.click("Record the {request}")
}

pub fn add_observance(tab: BrowserTab, name: Str, date: Str, rank: Str) {
  tab.visit("/?screen=calendars")
  tab.click("Add an observance")
  tab.type("Name", name)
  tab.type("Date", date)
  tab.type(css("dialog label:nth-of-type(3) select"), rank)
  tab.click("Save")
}

// The name of what's celebrated on a day of the year that's being planned.
pub fn celebrated(tab: BrowserTab, day: Int, month: Str) -> Text {
  tab.visit("/")
  tab.click(role(:button, month))
  tab.texts(css("tbody tr:nth-child({day}) .name")).join("")
}
