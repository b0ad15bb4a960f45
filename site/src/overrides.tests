// An override as the calendars change under it, read back from every screen that it shows on.
import test_tabs { BrowserTab, css }
import ./helpers { add_observance, celebrated, go_to, open_2027, override_for_hilda }

with test_tabs

const hilda = "St Hilda, Patron of the School"
const elizabeth = "St Elizabeth of Hungary"

fn open_with_override() -> BrowserTab {
  tab = open_2027()
  override_for_hilda(tab)
  tab
}

fn add_hugh(tab: BrowserTab, rank: Str = "Local solemnity") {
  add_observance(tab, "St Hugh", "17 November", rank, to_diocese: true)
}

fn renewal(others: Str) -> Text {
  "The override for {hilda} wasn't approved against {others}. Should it be renewed?"
}

fn asked_about_hilda(tab: BrowserTab) -> List<Text> {
  go_to(tab, "questions")
  tab.texts(css(".question")).filter(it => it.contains(hilda))
}

fn printed(tab: BrowserTab, appendix: Str) -> List<Text> {
  go_to(tab, "print")
  tab.texts(css("#{appendix} span:last-child"))
}

test "an override lapses when a solemnity is added to its date, and the pastor is asked" {
  tab = open_with_override()
  add_hugh(tab)
  expect celebrated(tab, 17, "November") == "St Hugh"
  expect celebrated(tab, 18, "November") == "Thursday, week 33 of Ordinary Time"
  expect printed(tab, "omitted").filter(it => it.contains("St Hugh")) == [
    "{elizabeth}. Outranked by St Hugh (Local solemnity).",
    "{hilda}. Outranked by St Hugh (Local solemnity).",
  ]
  expect printed(tab, "overrides").is_empty()
  expect tab.texts(css(".questions li")).has("Wednesday 17 November. {renewal("St Hugh")}")
  expect asked_about_hilda(tab) == [
    renewal("St Hugh"),
    "{hilda} is omitted. Outranked by St Hugh (Local solemnity). Should it be kept in some way?",
  ]
}
