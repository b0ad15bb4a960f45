import test_tabs { BrowserTab, css, open_tab, role }

// Opens one screen of the sample parish's 2027, when Easter is on 28 March.
pub fn open_2027(screen: Str = "year") -> BrowserTab {
  tab = open_tab("/?screen=year")
  tab.type("Year", "2027")
  tab.press("enter")
  tab.visit("/?screen={screen}")
  tab
}

// Fills in the form for an override or a move, and sends it.
pub fn approve(tab: BrowserTab, request: Str) {
  tab.type("Approved by", "Fr Okafor")
  tab.type("Reason", "The school attends")
  tab.click("Record the {request}")
}

// Goes to a screen without a reload, so that what was done can still be undone.
pub fn go_to(tab: BrowserTab, screen: Str) { tab.click(css("nav a[href='?screen={screen}']")) }

// Records an override that gives 17 November to St Hilda.
pub fn override_for_hilda(tab: BrowserTab) {
  go_to(tab, "collisions")
  tab.click("Review 17 November")
  tab.click("Override for St Hilda, Patron of the School")
  tab.type("Approved by", "The pastor")
  tab.type("Reason", "School jubilee")
  tab.click("Record the override")
  tab.click("Close")
}

pub fn add_observance(tab: BrowserTab, name: Str, date: Str, rank: Str, to_diocese: Bool = false) {
  tab.visit("/?screen=calendars")
  if to_diocese { tab.click(css("[role=tab]:last-child")) }
  tab.click("Add an observance")
  tab.type("Name", name)
  tab.type("Date", date)
  tab.type(css("dialog label:nth-of-type(3) select"), rank)
  tab.click("Save")
}

// The name of what's celebrated on a day of the year that's being planned.
pub fn celebrated(tab: BrowserTab, day: Int, month: Str) -> Text {
  tab.visit("/")
  tab.click(role(:button, month))
  tab.texts(css("tbody tr:nth-child({day}) .name")).join("")
}

pub fn choose_file(tab: BrowserTab, name: Str, bytes: [u8]) {
  tab.add_file(name, "text/plain", bytes)
  tab.type(css("input[type=file][accept='.{name.cut('.').1 else ""}']"), name)
}
