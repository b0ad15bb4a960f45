import test_tabs { BrowserTab, open_tab }

// Opens one screen of the sample parish's 2027, when Easter is on 28 March.
pub fn open_2027(screen: Str = "year") -> BrowserTab {
  tab = open_tab("/?screen=year")
  tab.type("Year", "2027")
  tab.press("enter")
  tab.visit("/?screen={screen}")
  tab
}

// Fills in the form for an override or a move, and sends it.
pub fn approve(tab: BrowserTab, request: Str) {
  tab.type("Approved by", "Fr Okafor")
  tab.type("Reason", "The school attends")
  tab.click("Record the {request}")
}
