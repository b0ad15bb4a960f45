import test_tabs { BrowserTab, css, open_tab, role }

// In the sample, both have 17 November.
pub const hilda = "St Hilda, Patron of the School"
pub const elizabeth = "St Elizabeth of Hungary"

// Opens one screen of the sample parish's 2027, when Easter is on 28 March.
pub fn open_2027(screen: Str = "year") -> BrowserTab {
  tab = open_tab("/?screen=year")
  tab.type("Year", "2027")
  tab.press("enter")
  tab.visit("/?screen={screen}")
  tab
}

// Fills in the form for an override or a move, and sends it.
pub fn approve(
  tab: BrowserTab,
  request: Str,
  by: Str = "Fr Okafor",
  reason: Str = "The school attends",
) {
  tab.type("Approved by", by)
  tab.type("Reason", reason)
  tab.click("Record the {request}")
}

// Goes to a screen without a reload, so that what was done can still be undone.
pub fn go_to(tab: BrowserTab, screen: Str) { tab.click(css("nav a[href='?screen={screen}']")) }

pub fn add_observance(tab: BrowserTab, name: Str, date: Str, rank: Str, to_diocese: Bool = false) {
  tab.visit("/?screen=calendars")
  if to_diocese { tab.click(css("[role=tab]:last-child")) }
  tab.click("Add an observance")
  tab.type("Name", name)
  tab.type("Date", date)
  tab.type(css("dialog label:nth-of-type(3) select"), rank)
  tab.click("Save")
}

pub fn choose_file(tab: BrowserTab, name: Str, bytes: [u8]) {
  tab.add_file(name, "text/plain", bytes)
  tab.type(css("input[type=file][accept='.{name.cut('.').1 else ""}']"), name)
}

pub fn show_year(tab: BrowserTab, year: Int) {
  go_to(tab, "year")
  tab.type("Year", "{year}")
  tab.press("enter")
}

// Opens a day of the year that's being planned, without a reload.
pub fn open_day(tab: BrowserTab, day: Int, month: Str) {
  go_to(tab, "year")
  tab.click(role(:button, month))
  tab.click(css("tbody tr:nth-child({day}) .day-label"))
}

// What the month shows as celebrated on a day, and then each commemoration under it.
pub fn shown_on(tab: BrowserTab, day: Int, month: Str) -> List<Text> {
  go_to(tab, "year")
  tab.click(role(:button, month))
  tab.texts(css("tbody tr:nth-child({day}) .name, tbody tr:nth-child({day}) .also"))
}

// The same after a reload, and as one text, for a day that has no commemoration.
pub fn celebrated(tab: BrowserTab, day: Int, month: Str) -> Text {
  tab.visit("/")
  shown_on(tab, day, month).join(" ")
}

// The lines of one of the printout's lists, each as its date, which may be empty, and its words.
pub fn printed_with_dates(tab: BrowserTab, list: Str) -> List<(Text, Text)> {
  go_to(tab, "print")
  tab.texts(css("#{list} span")).chunks(2).map(it => (it[0], it[1]))
}

pub fn printed(tab: BrowserTab, list: Str) -> List<Text> {
  printed_with_dates(tab, list).map(it => it.1)
}

// The reasons that one of those lists gives for this observance.
pub fn printed_about(tab: BrowserTab, list: Str, name: Str) -> List<Text> {
  printed(tab, list).filter_map(it => it.strip_prefix("{name}. ").map(rest => Text(rest)))
}

// Every question that names this observance.
pub fn asked_about(tab: BrowserTab, name: Str) -> List<Text> {
  go_to(tab, "questions")
  tab.texts(css(".question")).filter(it => it.contains(name))
}

pub fn loss(name: Str, reason: Str) -> Text {
  "{name} is omitted. {reason} Should it be kept in some way?"
}

pub fn renewal(name: Str, others: Str) -> Text {
  "The override for {name} wasn't approved against {others}. Should it be renewed?"
}

// Records an override, approved by the pastor.
pub fn override(
  tab: BrowserTab,
  name: Str,
  day: Int,
  month: Str,
  every_year: Bool = true,
  reason: Str = "Parish custom",
) {
  open_day(tab, day, month)
  tab.click("Override for {name}")
  if every_year { tab.click("Every year from this one") }
  approve(tab, "override", by: "The pastor", reason: reason)
  tab.click("Close")
}

pub fn commemorate_every_year(tab: BrowserTab, name: Str, day: Int, month: Str) {
  open_day(tab, day, month)
  tab.click("Commemorate {name} every year from this one")
  tab.click("Close")
}
