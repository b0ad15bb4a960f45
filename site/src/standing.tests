// Standing decisions, read back from the page in year after year.
import test_tabs { BrowserTab, css, open_tab }
import ./helpers {
  add_observance, approve, asked_about, choose_file, commemorate_every_year, elizabeth, go_to,
  hilda, loss, open_2027, open_day, override, printed_about, renewal, show_year, shown_on,
}

with test_tabs

const harvest = "Harvest Thanksgiving"
const festival = "Parish Festival"
const approval = "approved by The pastor: “Parish custom”"

fn shown_in(tab: BrowserTab, year: Int, day: Int, month: Str) -> List<Text> {
  show_year(tab, year)
  shown_on(tab, day, month)
}

fn listed(tab: BrowserTab) -> List<Text> {
  go_to(tab, "questions")
  tab.texts(css(".standing p"))
}

const sunday = "33rd Sunday of Ordinary Time"

test "St Patrick is commemorated every year that has room for him, even on a plain weekday" {
  set_time_limit(120s)
  tab = open_2027()
  commemorate_every_year(tab, "St Patrick", 17, "March")
  go_to(tab, "print")
  expect tab.texts(css(".month li:has(.also) :is(.day, .name, small, .also)"))
    == ["Wed 17", "Wednesday, week 5 of Lent", "violet", "Also: St Patrick"]
  expect shown_in(tab, 2028, 17, "March") == ["Friday, week 2 of Lent", "Also: St Patrick"]

  show_year(tab, 2030)
  expect printed_about(tab, "omitted", "St Patrick")
    == ["Outranked by 2nd Sunday of Lent (Privileged day). There's no room to commemorate it."]
  expect asked_about(tab, "St Patrick").is_empty()
  expect listed(tab) == ["Commemoration of St Patrick", "Every year from 2027."]

  expect shown_in(tab, 2026, 17, "March") == ["Tuesday, week 4 of Lent"]
  expect printed_about(tab, "omitted", "St Patrick")
    == ["Outranked by Tuesday, week 4 of Lent (Privileged weekday)."]
}

test "Harvest Thanksgiving has its Sunday every year, and the pastor isn't asked again" {
  set_time_limit(240s)
  tab = open_2027()
  override(tab, harvest, 3, "October")
  for (year, day, week) in [(2027, 3, "27th"), (2028, 1, "26th"), (2029, 7, "27th")] {
    expect shown_in(tab, year, day, "October") == [harvest]
    expect printed_about(tab, "omitted", "{week} Sunday of Ordinary Time")
      == ["Set aside for {harvest}, by an override {approval} (every year since 2027)"]
  }

  expect printed_about(tab, "overrides", harvest) == ["Override {approval} (every year since 2027)"]
  for year in 2027..=2036 {
    show_year(tab, year)
    expect asked_about(tab, harvest).is_empty()
  }

  show_year(tab, 2026)
  expect asked_about(tab, harvest)
    == [loss(harvest, "Outranked by 27th Sunday of Ordinary Time (Sunday).")]
  go_to(tab, "calendars")
  choose_file(tab, "ours.csv", "Name,Date,Rank\nSt Ebba,25 August,Feast\n")
  expect tab.texts(css("#removed li"))[0] == "{harvest} (first Sunday of October), with 1 decision"
}

test "St Hilda's override lapses on a Sunday, where she can be commemorated instead" {
  set_time_limit(240s)
  tab = open_2027()
  override(tab, hilda, 17, "November")
  for year in [2027, 2028, 2029, 2031] { expect shown_in(tab, year, 17, "November") == [hilda] }
  expect shown_in(tab, 2030, 17, "November") == [sunday]
  expect asked_about(tab, hilda)
    == [renewal(hilda, sunday), loss(hilda, "Outranked by {sunday} (Sunday).")]

  commemorate_every_year(tab, hilda, 17, "November")
  expect shown_on(tab, 17, "November") == [sunday, "Also: {hilda}"]
  expect asked_about(tab, hilda) == [renewal(hilda, sunday)]
  expect shown_in(tab, 2031, 17, "November") == [hilda]

  show_year(tab, 2030)
  override(tab, hilda, 17, "November", every_year: false)
  expect shown_on(tab, 17, "November") == [hilda] and asked_about(tab, hilda).is_empty()
  expect printed_about(tab, "overrides", hilda) == ["Override {approval}"]
  expect shown_in(tab, 2041, 17, "November") == [sunday, "Also: {hilda}"]
  expect asked_about(tab, hilda) == [renewal(hilda, sunday)]
}

fn expect_skipped_and_ended(tab: BrowserTab) {
  for year in [2027, 2029, 2031] { expect shown_in(tab, year, 17, "November") == [hilda] }
  for (year, holder, rank) in [
    (2028, elizabeth, "Memorial"),
    (2032, elizabeth, "Memorial"),
    (2041, sunday, "Sunday"),
  ] {
    expect shown_in(tab, year, 17, "November") == [holder]
    expect asked_about(tab, hilda) == [loss(hilda, "Outranked by {holder} ({rank}).")]
  }

  expect listed(tab) == ["Override for {hilda}", "From 2027 to 2031, {approval} Skipped in 2028."]
  expect tab.count(css(".standing button")) == 0
}

test "a skip and an end outlast a reload and a backup, and the skip can be taken back" {
  set_time_limit(240s)
  tab = open_2027()
  override(tab, hilda, 17, "November")
  for (year, button) in [(2028, "Not this year"), (2032, "End it")] {
    show_year(tab, year)
    go_to(tab, "questions")
    tab.click(button)
  }

  expect_skipped_and_ended(tab)
  tab.reload()
  expect_skipped_and_ended(tab)

  go_to(tab, "calendars")
  tab.click("Download a backup")
  other = open_tab("/?screen=calendars", browser: "laptop")
  other.click("Restore a backup…")
  choose_file(other, "backup.json", tab.downloads()[0].body)
  other.click("Restore")
  expect_skipped_and_ended(other)

  show_year(tab, 2028)
  go_to(tab, "questions")
  tab.click("Take back the skip")
  expect shown_on(tab, 17, "November") == [hilda]
}

test "of two standing overrides the later has the day, and a one-year override goes before both" {
  set_time_limit(240s)
  tab = open_2027()
  override(tab, harvest, 3, "October")
  add_observance(tab, festival, "1 October", "Local feast")
  show_year(tab, 2028)
  override(tab, festival, 1, "October")
  set_aside = "Set aside for {festival}, by an override {approval} (every year since 2028)"
  for year in [2028, 2034] {
    expect shown_in(tab, year, 1, "October") == [festival]
    expect asked_about(tab, harvest) == [loss(harvest, set_aside)]
  }

  expect shown_in(tab, 2029, 1, "October") == [festival]
    and shown_on(tab, 7, "October") == [harvest]
  expect printed_about(tab, "overrides", festival).is_empty()

  show_year(tab, 2034)
  override(tab, harvest, 1, "October", every_year: false)
  expect shown_on(tab, 1, "October") == [harvest]
  expect asked_about(tab, festival)
    == [loss(festival, "Set aside for {harvest}, by an override {approval}")]
  expect shown_in(tab, 2028, 1, "October") == [festival]
}

// The sample with St Hilda's override, as it was saved before there were commemorations.
fn last_pages_book() -> Text {
  oldest_book.replace(
    `jubilee"}}`,
    `jubilee"}},"against":[{"entry":{"observance":125},"rank_id":9}]`,
  )
}

const oldest_book: Str = embed "old_book.json"

test "an older book opens as it was, and a Sunday of Lent is only covered by its name" {
  set_time_limit(240s)
  tab = open_2027()
  expect last_pages_book() != oldest_book
  tab.store(:local, "book", last_pages_book())
  tab.reload()
  expect shown_on(tab, 17, "November") == [hilda]
    and tab.has_text(css(".summary"), "43 are omitted")
  go_to(tab, "ranks")
  expect tab.value("Commemorations that Memorial admits") == "1"
  expect tab.value("Commemorations that Solemnity admits") == "0"

  show_year(tab, 2030)
  override(tab, "St Patrick", 17, "March")
  for year in [2030, 2041] { expect shown_in(tab, year, 17, "March") == ["St Patrick"] }
  for (year, holder) in [(2031, "Monday, week 3 of Lent"), (2047, "3rd Sunday of Lent")] {
    expect shown_in(tab, year, 17, "March") == [holder]
    expect asked_about(tab, "St Patrick") == [renewal("St Patrick", holder)]
  }
}

test "on its day, an override can be made a standing one, skipped and ended, and each undone" {
  set_time_limit(120s)
  tab = open_2027()
  override(tab, hilda, 17, "November", every_year: false, reason: "School jubilee")
  open_day(tab, 17, "November")
  tab.click("Override every year…")
  approve(tab, "override", by: "The pastor", reason: "Parish custom")
  expect tab.texts(css("dialog .standing p"))
    == ["Standing override", "Every year from 2027, {approval}"]
  expect not tab.is_visible("Withdraw the override")
  tab.click("Not this year")
  tab.click("End it")
  tab.click("Close")
  expect listed(tab).is_empty()

  tab.click("Undo")
  expect listed(tab)[1].ends_with("Skipped in 2027.")
    and shown_on(tab, 17, "November") == [elizabeth]
  tab.click("Undo")
  expect shown_in(tab, 2028, 17, "November") == [hilda]
  tab.click("Undo")
  expect shown_on(tab, 17, "November") == [elizabeth]
    and shown_in(tab, 2027, 17, "November") == [hilda]
}

test "a day of the season can't have a standing override" {
  tab = open_2027()
  open_day(tab, 15, "August")
  tab.click("Override for 20th Sunday of Ordinary Time")
  expect tab.is_visible("Record the override") and not tab.is_visible("Every year from this one")
}

test "two tabs keep each other's standing decisions, and offer their approvers" {
  set_time_limit(120s)
  tab = open_2027()
  other = open_tab("/?screen=questions")
  override(tab, harvest, 3, "October")
  open_day(tab, 17, "November")
  tab.click("Override for {hilda}")
  other.click("Not this year")
  tab.type("Approved by", "past")
  expect tab.texts(css("[role=listbox] [role=option]")) == ["The pastor"]
  tab.click("Cancel")
  tab.click("Commemorate {hilda} every year from this one")
  expect listed(other) == [
    "Override for {harvest}",
    "Every year from 2027, {approval} Skipped in 2027.",
    "Commemoration of {hilda}",
    "Every year from 2027.",
  ]
}

const founders = "Founders Mass"

const moved_feast =
  "A standing override doesn't hold against a moved feast. Record one for this year."

fn open_with_founders() -> BrowserTab {
  tab = open_2027()
  add_observance(tab, founders, "5 April", "Local memorial")
  tab
}

test "a standing override against a moved feast is refused, and one for the year needs no retyping" {
  set_time_limit(120s)
  tab = open_with_founders()
  before = tab.stored(:local, "book")
  open_day(tab, 5, "April")
  tab.click("Override for {founders}")
  tab.click("Every year from this one")
  approve(tab, "override")
  expect tab.texts(css("dialog [role=alert]")) == [moved_feast]
  expect tab.count(css(".standing")) == 0 and tab.stored(:local, "book") == before

  tab.click("Every year from this one")
  tab.click("Record the override")
  tab.click("Close")
  expect [5, 6, 7].flat_map(day => shown_on(tab, day, "April"))
    == [founders, "The Annunciation", "Anniversary of the Church's Dedication"]
  expect printed_about(tab, "overrides", founders)
    == ["Override approved by Fr Okafor: “The school attends”"]
}

fn alerts_on_5_april(tab: BrowserTab) -> List<Text> {
  open_day(tab, 5, "April")
  alerts = tab.texts(css("dialog .alert"))
  tab.click("Close")
  alerts
}

test "a day's sheet says when an earlier year's standing override does nothing against a moved feast" {
  set_time_limit(120s)
  tab = open_with_founders()
  expect alerts_on_5_april(tab).is_empty()
  show_year(tab, 2025)
  override(tab, founders, 5, "April")
  expect shown_on(tab, 5, "April") == [founders] and alerts_on_5_april(tab).is_empty()

  expect shown_in(tab, 2027, 5, "April") == ["The Annunciation"]
  expect asked_about(tab, founders)
    == [loss(founders, "Outranked by The Annunciation, moved from 25 March.")]
  expect alerts_on_5_april(tab) == [moved_feast]
  go_to(tab, "questions")
  tab.click("Not this year")
  expect alerts_on_5_april(tab).is_empty()
  tab.click("Undo")
  override(tab, founders, 5, "April", every_year: false)
  expect shown_on(tab, 5, "April") == [founders] and alerts_on_5_april(tab).is_empty()
}

test "a standing override is refused if another tab has removed what outranked it" {
  tab = open_2027()
  open_day(tab, 17, "November")
  tab.click("Override for {hilda}")
  tab.click("Every year from this one")
  other = open_tab("/?screen=calendars")
  other.click("Diocese (126)")
  for button in ["Empty it", "Empty"] { other.click(button) }
  approve(tab, "override")
  expect tab.texts(css("dialog [role=alert]"))
    == ["Nothing outranks it on this day now, so a standing override would do nothing."]
  expect listed(other).is_empty()
}

test "a day's sheet says that a standing override has lapsed, and one that's ended keeps its year" {
  set_time_limit(120s)
  tab = open_2027()
  override(tab, hilda, 17, "November")
  show_year(tab, 2030)
  open_day(tab, 17, "November")
  expect tab.texts(css("dialog .alert"))
    == ["Its standing override has lapsed, since it wasn't approved against {sunday}."]
  tab.click("Close")

  show_year(tab, 2028)
  go_to(tab, "questions")
  tab.click("End it")
  expect listed(tab) == ["Override for {hilda}", "In 2027 alone, {approval}"]
  expect tab.count(css(".standing button")) == 0
  tab.click("Previous year")
  expect tab.texts(css(".standing button")) == ["Not this year", "End it"]
  expect shown_on(tab, 17, "November") == [hilda]
    and shown_in(tab, 2028, 17, "November") == [elizabeth]
}
