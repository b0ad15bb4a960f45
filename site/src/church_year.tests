// The printout from Advent to Advent, read back from the page.
import test_tabs { BrowserTab, css, open_tab }
import ./helpers {
  add_observance, approve, go_to, open_2027, open_day, printed, printed_with_dates, show_year,
}

with test_tabs

const box = "From Advent to Advent"
const carols = "Carol Service"

fn open_ticked() -> BrowserTab {
  tab = open_2027("print")
  tab.click(box)
  tab
}

fn print_year(tab: BrowserTab, year: Int) {
  show_year(tab, year)
  go_to(tab, "print")
}

fn titles(tab: BrowserTab) -> List<Text> { tab.texts(css(".title h2")) }

fn months(tab: BrowserTab) -> List<Text> { tab.texts(css(".month h3")) }

// The days of one month, or the lines of one list, each as its date and its name.
fn dated(tab: BrowserTab, part: Str) -> List<Text> {
  cells = tab.texts(css("{part} .day, {part} .name, {part} b"))
  cells.chunks(2).map(it => it.join(": "))
}

fn sheet(tab: BrowserTab) -> List<Text> { tab.texts(css(".questions li")) }

fn ask(tab: BrowserTab, year: Int, question: Str) {
  show_year(tab, year)
  go_to(tab, "questions")
  tab.type("A question of your own", question)
  tab.click("Add the question")
}

test "the months run from one Advent to the next, each with its year" {
  tab = open_ticked()
  expect titles(tab) == ["The Calendar for 2026–2027", "Questions for the Pastor, 2026–2027"]
  expect months(tab).size == 13
  expect months(tab)[..3] == ["November 2026", "December 2026", "January 2027"]
  expect months(tab).last() == "November 2027"
  expect dated(tab, ".month:first-child")
    == ["Sun 29: 1st Sunday of Advent", "Mon 30: St Andrew, Apostle"]
  tab.click("Include plain weekdays")
  expect tab.count(css(".month li")) == 364
  expect dated(tab, ".month").last() == "Sat 27: Saturday, week 34 of Ordinary Time"
}

test "the lists, the draft line and the pastor's sheet are for the church's year" {
  tab = open_ticked()
  omitted = dated(tab, "#omitted")
  expect omitted.size == 44
  expect omitted[..3] == [
    "Sun 6 Dec 2026: St Nicholas",
    "Sun 13 Dec 2026: St Lucy",
    "Sun 27 Dec 2026: St John, Apostle",
  ]
  expect omitted.last() == "Sun 21 Nov 2027: The Presentation of Mary"
  expect tab.texts(css("#omitted span:last-child"))[1]
    == "St Lucy. Outranked by 3rd Sunday of Advent (Privileged day)."
  expect dated(tab, "#moved").size == 3
  expect dated(tab, "#moved")[0] == "Thu 25 Mar 2027: The Annunciation"
  expect tab.texts(css(".draft")) == ["Draft: 12 optional cases are still to be settled."]
  expect tab.texts(css(".questions b"))
    == ["Saturday 5 June 2027.", "Sunday 3 October 2027.", "Wednesday 17 November 2027."]
}

test "a case in Advent is settled in its civil year, and printed with the next" {
  tab = open_ticked()
  before = tab.texts(css(".paper"))
  tab.click("Next year")
  expect months(tab).size == 14
  tab.click("Include plain weekdays")
  days = tab.texts(css(".month .day"))
  expect days.size == 371 and days.first() == "Sun 28" and days.last() == "Sat 2"
  expect months(tab).first() == "November 2027" and months(tab).last() == "December 2028"
  expect tab.count(css("#omitted li")) == 42
  expect tab.texts(css(".draft"))
    == ["Draft: 12 optional cases are still to be settled (1 of them in 2027)."]
  expect not dated(tab, ".month:nth-child(2)").has("Mon 6: St Nicholas")

  show_year(tab, 2027)
  go_to(tab, "cases")
  tab.click("St Nicholas")
  print_year(tab, 2028)
  expect dated(tab, ".month:nth-child(2)").has("Mon 6: St Nicholas")
  expect tab.count(css("#omitted li")) == 41
  expect tab.texts(css(".draft")) == ["Draft: 11 optional cases are still to be settled."]
  tab.click("Previous year")
  expect tab.texts(css(".paper")) == before
}

test "the sheet leaves off what's answered, and ends with her own for the year on show" {
  tab = open_ticked()
  add_observance(tab, carols, "13 December", "Local memorial")
  go_to(tab, "print")
  expect sheet(tab).size == 4
  expect sheet(tab)[0]
    == "Sunday 13 December 2026. Carol Service is omitted. Outranked by 3rd Sunday of Advent (Privileged day). Should it be kept in some way?"

  show_year(tab, 2026)
  go_to(tab, "questions")
  expect tab.has_text(css("article:last-child"), carols)
  tab.type(css("article:last-child input"), "No")
  print_year(tab, 2027)
  raised = sheet(tab)
  expect raised.size == 3 and raised[0].starts_with("Saturday 5 June 2027.")

  ask(tab, 2026, "Who has the keys?")
  ask(tab, 2027, "Is the hall booked?")
  go_to(tab, "print")
  expect sheet(tab) == raised + ["Is the hall booked?"]
}

test "an override and a commemoration in Advent are printed with the next year" {
  tab = open_ticked()
  add_observance(tab, carols, "13 December", "Local memorial")
  open_day(tab, 13, "December")
  tab.click("Override for {carols}")
  tab.click("Every year from this one")
  approve(tab, "override", by: "The pastor", reason: "Parish custom")
  tab.click("Commemorate St Lucy")
  tab.click("Close")
  go_to(tab, "print")
  expect tab.count(css("#overrides li, #commemorations li, .also")) == 0

  tab.click("Next year")
  expect dated(tab, ".month:nth-child(2)").has("Mon 13: {carols}")
  expect tab.texts(css(".also")) == ["Also: St Lucy"]
  expect tab.has_text(css(".month:nth-child(2) li.parish"), "Also: St Lucy")
  approval = "approved by The pastor: “Parish custom” (every year since 2027)"
  expect tab.texts(css("#overrides span")) == ["Mon 13 Dec 2027", "{carols}. Override {approval}"]
  expect tab.texts(css("#commemorations span"))
    == ["Mon 13 Dec 2027", "St Lucy. Set aside for {carols}, by an override {approval}"]
}

test "the box is remembered, does nothing in 1583, and gives back the civil year when unticked" {
  tab = open_2027("print")
  civil = tab.texts(css(".paper"))
  expect not tab.is_checked(box)
  tab.click(box)
  expect tab.is_disabled("Undo")
  tab.reload()
  expect tab.is_checked(box) and tab.is_disabled("Undo") and tab.browser_messages().is_empty()

  print_year(tab, 1583)
  expect tab.is_disabled(box) and titles(tab)[0] == "The Calendar for 1583"
  expect months(tab).size == 12 and months(tab)[0] == "January"
  tab.click("Next year")
  tab.click("Include plain weekdays")
  days = tab.texts(css(".month .day"))
  expect days.first() == "Sun 27" and days.last() == "Sat 1" and not tab.is_disabled(box)
  expect months(tab).first() == "November 1583" and months(tab).last() == "December 1584"

  print_year(tab, 2027)
  tab.click(box)
  expect titles(tab)[0] == "The Calendar for 2027" and months(tab)[0] == "January"
  expect tab.count(css("#omitted li")) == 43
  expect tab.texts(css(".draft")) == ["Draft: 13 optional cases are still to be settled."]
  expect tab.texts(css(".paper")) == civil
}

test "the box is no part of a backup, of undo or of another screen, and tabs share it" {
  tab = open_2027("cases")
  tab.click("St Blaise")
  cases_screen = tab.screen()
  go_to(tab, "calendars")
  tab.click("Download a backup")
  other = open_tab("/?screen=print")
  other.click(box)
  tab.click("Download a backup")
  expect tab.downloads()[0].body == tab.downloads()[1].body
  go_to(tab, "cases")
  expect tab.screen() == cases_screen

  go_to(tab, "print")
  tab.click("Undo")
  expect tab.is_checked(box) and titles(tab)[0] == "The Calendar for 2026–2027"
  expect not open_tab("/?screen=print", browser: "laptop").is_checked(box)
}

test "the church's year fits a phone" {
  tab = open_ticked()
  tab.resize(390, 800)
  expect not tab.overflows_horizontally(css("html"))
}

const andrew = "St Andrew, Apostle"
const outside = "Its date falls outside this church's year, on Sat 30 Nov 2030 and Sun 30 Nov 2031."

// The lines at the top of Omitted, as far as they have no date.
fn undated(tab: BrowserTab) -> List<Text> {
  all = printed_with_dates(tab, "omitted")
  all[..all.find_where(it => not it.0.is_empty()) else all.size].map(it => it.1)
}

test "St Andrew is listed as omitted from a church's year that has no 30 November" {
  set_time_limit(120s)
  tab = open_ticked()
  print_year(tab, 2031)
  expect printed(tab, "omitted").size == 41 and undated(tab)[0] == "{andrew}. {outside}"
  expect sheet(tab).size == 3
  for (year, count) in [(2030, 40), (2032, 44)] {
    print_year(tab, year)
    expect printed(tab, "omitted").size == count
      and not tab.has_text(css("#omitted"), "falls outside")
  }
}

test "so is the parish's own solemnity, unless it's moved into that year" {
  set_time_limit(120s)
  tab = open_ticked()
  add_observance(tab, "Founders Day", "30 November", "Local solemnity")
  print_year(tab, 2031)
  expect printed(tab, "omitted").size == 42
  expect undated(tab)[..2].sorted() == ["Founders Day. {outside}", "{andrew}. {outside}"]

  add_observance(tab, "Jubilee", "30 November", "Solemnity")
  go_to(tab, "print")
  expect dated(tab, ".month:first-child").has("Mon 2: Founders Day")
  expect dated(tab, "#moved")[0] == "Sat 30 Nov 2030: Founders Day"
  expect printed(tab, "omitted").size == 42 and not tab.has_text(css("#omitted"), "Founders Day")
  expect undated(tab)[..2].sorted() == ["Jubilee. {outside}", "{andrew}. {outside}"]
  expect sheet(tab).size == 3
}

test "an observance with no date comes first, before 1970 too" {
  set_time_limit(120s)
  tab = open_2027()
  add_observance(tab, "Leap Day", "29 February", "Local memorial")
  for (year, from_advent) in [(1969, false), (1583, false), (1969, true)] {
    print_year(tab, year)
    if from_advent { tab.click(box) }
    expect undated(tab)[0] == "Leap Day. Its date doesn't occur this year."
    expect sheet(tab)[0].starts_with("Leap Day is omitted.")
    if year == 1969 and not from_advent {
      expect printed(tab, "omitted").size == 46 and sheet(tab).size == 4
    }
  }

  // 1968–1969 has no 30 November either.
  expect undated(tab)[1].starts_with("{andrew}. Its date falls outside")
}

test "a date that's counted from Easter can miss one church's year, and come twice in the next" {
  set_time_limit(120s)
  fair = "Winter Fair"
  tab = open_ticked()
  add_observance(tab, fair, "Easter + 240", "Local feast")
  print_year(tab, 2028)
  expect not dated(tab, ".month").any(it => it.contains(fair))
  expect tab.texts(css(".appendix li")).filter(it => it.contains(fair)) == [
    "{fair}. Its date falls outside this church's year, on Tue 23 Nov 2027 and Tue 12 Dec 2028.",
  ]
  expect tab.has_text(css("#omitted"), fair) and not sheet(tab).any(it => it.contains(fair))

  print_year(tab, 2029)
  expect dated(tab, ".month").count(it => it.contains(fair)) == 2
  expect months(tab)[0] == "December 2028"
    and dated(tab, ".month:first-child").has("Tue 12: {fair}")
  expect months(tab)[11] == "November 2029"
    and dated(tab, ".month:nth-child(12)").has("Tue 27: {fair}")
  expect not (tab.texts(css(".appendix li")) + sheet(tab)).any(it => it.contains(fair))
}
