import test_tabs { BrowserTab, css, open_tab, role }

// Opens one screen of the sample parish's 2027, when Easter is on 28 March.
pub fn open_2027(screen: Str = "year") -> BrowserTab {
  tab = open_tab("/?screen=year")
  tab.type("Year", "2027")
  tab.press("enter")
  tab.visit("/?screen={screen}")
  tab
}

// Fills in the form for an override or a move, and sends it.
pub fn approve(tab: BrowserTab, request: Str) {
  tab.type("Approved by", "Fr Okafor")
  tab.type("Reason", "The school attends")
  tab.click("Record the {request}")
}

// Goes to a screen without a reload, so that what was done can still be undone.
pub fn go_to(tab: BrowserTab, screen: Str) { tab.click(css("nav a[href='?screen={screen}']")) }

// Records an override that gives 17 November to St Hilda.
pub fn override_for_hilda(tab: BrowserTab) {
  go_to(tab, "collisions")
  tab.click("Review 17 November")
  tab.click("Override for St Hilda, Patron of the School")
  tab.type("Approved by", "The pastor")
  tab.type("Reason", "School jubilee")
  tab.click("Record the override")
  tab.click("Close")
}

pub fn add_observance(tab: BrowserTab, name: Str, date: Str, rank: Str, to_diocese: Bool = false) {
  tab.visit("/?screen=calendars")
  if to_diocese { tab.click(css("[role=tab]:last-child")) }
  tab.click("Add an observance")
  tab.type("Name", name)
  tab.type("Date", date)
  tab.type(css("dialog label:nth-of-type(3) select"), rank)
  tab.click("Save")
}

// The name of what's celebrated on a day of the year that's being planned.
pub fn celebrated(tab: BrowserTab, day: Int, month: Str) -> Text {
  tab.visit("/")
  tab.click(role(:button, month))
  tab.texts(css("tbody tr:nth-child({day}) .name")).join("")
}

pub fn choose_file(tab: BrowserTab, name: Str, bytes: [u8]) {
  tab.add_file(name, "text/plain", bytes)
  tab.type(css("input[type=file][accept='.{name.cut('.').1 else ""}']"), name)
}

pub fn show_year(tab: BrowserTab, year: Int) {
  go_to(tab, "year")
  tab.type("Year", "{year}")
  tab.press("enter")
}

// Opens a day of the year that's being planned, without a reload.
pub fn open_day(tab: BrowserTab, day: Int, month: Str) {
  go_to(tab, "year")
  tab.click(role(:button, month))
  tab.click(css("tbody tr:nth-child({day}) .day-label"))
}

// What the month shows as celebrated on a day, and then each commemoration under it.
pub fn shown_on(tab: BrowserTab, day: Int, month: Str) -> List<Text> {
  go_to(tab, "year")
  tab.click(role(:button, month))
  tab.texts(css("tbody tr:nth-child({day}) .name, tbody tr:nth-child({day}) .also"))
}

// The lines of one of the printout's lists that are about this observance.
pub fn printed_about(tab: BrowserTab, list: Str, name: Str) -> List<Text> {
  go_to(tab, "print")
  tab.texts(css("#{list} span:last-child"))
    .filter_map(it => it.strip_prefix("{name}. ").map(rest => Text(rest)))
}

pub fn asked_about(tab: BrowserTab, name: Str) -> List<Text> {
  go_to(tab, "questions")
  tab.texts(css(".question")).filter(it => {
    it.starts_with(name) or it.starts_with("The override for {name}")
  })
}

pub fn override(tab: BrowserTab, name: Str, day: Int, month: Str, every_year: Bool = true) {
  open_day(tab, day, month)
  tab.click("Override for {name}")
  tab.type("Approved by", "The pastor")
  tab.type("Reason", "Parish custom")
  if every_year { tab.click("Every year from this one") }
  tab.click("Record the override")
  tab.click("Close")
}

pub fn commemorate_every_year(tab: BrowserTab, name: Str, day: Int, month: Str) {
  open_day(tab, day, month)
  tab.click("Commemorate {name} every year from this one")
  tab.click("Close")
}
