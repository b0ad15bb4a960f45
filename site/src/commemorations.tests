// Commemorations, read back from every screen that they show on.
import test_tabs { BrowserTab, css }
import ./helpers {
  add_observance, asked_about, elizabeth, go_to, hilda, loss, open_2027, open_day, printed_about,
  show_year, shown_on,
}

with test_tabs

const outranked = "Outranked by {elizabeth} (Memorial)."
const no_room = "There's no room to commemorate it."

fn commemorate(tab: BrowserTab, name: Str) {
  open_day(tab, 17, "November")
  tab.click("Commemorate {name}")
  tab.click("Close")
}

fn let_memorial_admit(tab: BrowserTab, places: Int) {
  go_to(tab, "ranks")
  tab.type("Commemorations that Memorial admits", "{places}")
}

test "a commemoration is shown, printed and listed, in place of an omission and its question" {
  tab = open_2027()
  commemorate(tab, hilda)
  expect shown_on(tab, 17, "November") == [elizabeth, "Also: {hilda}"]
  expect tab.attribute(css("tbody tr:nth-child(17) .swatch"), "aria-label") == "White"
  expect tab.count(css("tbody tr:nth-child(17) del")) == 0
  expect tab.has_text(css(".summary"), "42 are omitted")

  go_to(tab, "collisions")
  tab.click("Commemorations (1)")
  expect tab.texts(css("tbody td")) == ["Wed 17 Nov", hilda, "Parish", outranked]
  expect tab.is_visible("Omitted (42)")

  expect printed_about(tab, "commemorations", hilda) == [outranked]
  expect printed_about(tab, "omitted", hilda).is_empty() and tab.count(css("#omitted li")) == 42
  expect tab.texts(css(".month li:has(.also) :is(.day, .name, small, .also)"))
    == ["Wed 17", elizabeth, "Memorial, white", "Also: {hilda}"]
  expect asked_about(tab, hilda).is_empty() and tab.texts(css("[aria-current] .waiting")) == ["2"]
}

test "a commemoration is for one year, and needs room" {
  tab = open_2027()
  commemorate(tab, hilda)
  show_year(tab, 2028)
  expect printed_about(tab, "omitted", hilda) == [outranked]
  expect asked_about(tab, hilda) == [loss(hilda, outranked)]

  show_year(tab, 2027)
  let_memorial_admit(tab, 0)
  expect printed_about(tab, "omitted", hilda) == ["{outranked} {no_room}"]
  expect asked_about(tab, hilda) == [loss(hilda, "{outranked} {no_room}")]
  tab.click("Undo")
  expect shown_on(tab, 17, "November") == [elizabeth, "Also: {hilda}"]
}

test "its day shows a commemoration, until it's withdrawn" {
  tab = open_2027()
  open_day(tab, 17, "November")
  tab.click("Commemorate {hilda}")
  expect tab.texts(css("dialog .verdict > .badge, dialog .title b, dialog .also"))
    == ["Stays", elizabeth, "Also: {hilda}", "Also", hilda]
  expect not tab.is_visible("Commemorate {hilda}")
  tab.click("Withdraw the commemoration")
  tab.click("Close")
  expect shown_on(tab, 17, "November") == [elizabeth]
  expect asked_about(tab, hilda) == [loss(hilda, outranked)]
}

test "none is offered for an option that wasn't chosen, or on a day that admits none" {
  tab = open_2027("cases")
  tab.click("St Blaise")
  go_to(tab, "ranks")
  tab.type("Commemorations that Optional memorial admits", each("0", "1"))
  for (day, month, name) in [(3, "February", "St Ansgar"), (25, "April", "St Mark, Evangelist")] {
    open_day(tab, day, month)
    expect tab.texts(css("dialog .title b")).has(name)
    expect tab.count(css("dialog [aria-label^=Commemorate]")) == 0
    tab.click("Close")
  }
}

test "the diocese's goes first, and whatever has the day sets the number" {
  set_time_limit(120s)
  tab = open_2027()
  add_observance(tab, "St Hugh", "17 November", "Local memorial", to_diocese: true)
  commemorate(tab, hilda)
  commemorate(tab, "St Hugh")
  expect shown_on(tab, 17, "November") == [elizabeth, "Also: St Hugh"]
  expect asked_about(tab, hilda) == [loss(hilda, "{outranked} {no_room}")]
  let_memorial_admit(tab, 2)
  expect shown_on(tab, 17, "November") == [elizabeth, "Also: St Hugh", "Also: {hilda}"]

  add_observance(tab, "St Margaret", "16 November", "Solemnity", to_diocese: true)
  add_observance(tab, "St Edmund", "16 November", "Local solemnity", to_diocese: true)
  expect shown_on(tab, 17, "November") == ["St Edmund"]
  for name in [hilda, "St Hugh"] {
    expect printed_about(tab, "omitted", name)
      == ["Outranked by St Edmund, moved from 16 November. {no_room}"]
  }

  go_to(tab, "calendars")
  tab.click(css("[role=tab]:last-child"))
  tab.type("Search", "St Edmund")
  tab.click("Edit St Edmund")
  tab.click("Remove")
  expect shown_on(tab, 17, "November") == [elizabeth, "Also: St Hugh", "Also: {hilda}"]
}
