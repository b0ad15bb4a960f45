import test_tabs { BrowserTab, css, in_row, open_tab }
import ../helpers {
  add_observance, approve, celebrated, choose_file, go_to, hilda, open_2027, override, show_year,
}
import ../rules/sample
import ../rules/seasons { Color }

with test_tabs

test "a spreadsheet replaces one calendar, and what remains keeps its decisions" {
  tab = open_2027("collisions")
  tab.click("Review 3 October")
  tab.click("Override for Harvest Thanksgiving")
  approve(tab, "override")
  tab.visit("/?screen=calendars")
  choose_file(
    tab,
    "ours.csv",
    "Name,Date,Rank\nSt Ebba,25 August,Local feast\nHarvest Thanksgiving,3 October,Local feast\n",
  )
  tab.click("Replace")
  expect tab.texts(css("[role=tab]")) == ["Parish (2)", "Diocese (126)"]
  tab.click("Download as CSV")
  expect tab.downloads()[0].body.ends_with("St Ebba,25 August,Local feast,White,\r\n")
  expect celebrated(tab, 3, "October") == "Harvest Thanksgiving"
}

test "a file with a mistake, or a question that's declined, changes nothing" {
  tab = open_2027("calendars")
  choose_file(tab, "ours.csv", "Name,Date,Rank\nSt Ebba,25 August,Feast\nSt Bega,someday,Feast\n")
  expect tab.is_visible("Line 3: “someday” isn't a date that this page knows. Nothing was changed.")
  choose_file(tab, "ours.json", `{"ranks":[],"observances":[],"decisions":[],"next_id":0}`)
  expect tab.is_visible("That isn't a backup from this page. Nothing was changed.")
  tab.click("Empty it")
  tab.click("Cancel")
  expect tab.is_visible("Parish (8)") and tab.is_disabled("Undo")
}

test "a backup carries the work to another browser" {
  tab = open_2027("cases")
  tab.click("St Blaise")
  tab.click("Calendars")
  tab.click("Download a backup")

  other = open_tab("/?screen=calendars", browser: "laptop")
  other.click("Empty it")
  other.click("Empty")
  expect other.is_visible("This calendar has no observances yet.")
  choose_file(other, "backup.json", tab.downloads()[0].body)
  other.click("Restore")
  expect other.is_visible("Parish (8)")
  other.type("Year", "2027")
  other.press("enter")
  expect celebrated(other, 3, "February") == "St Blaise"
}

test "a backup carries the questions and their answers" {
  question = "Who preaches at Harvest?"
  tab = open_2027("questions")
  tab.type("A question of your own", question)
  tab.click("Add the question")
  tab.type(in_row(question, "The pastor's answer"), "The deacon")
  tab.click("Calendars")
  tab.click("Download a backup")

  other = open_tab("/?screen=calendars", browser: "laptop")
  other.type("Year", "2027")
  other.click("Restore a backup…")
  choose_file(other, "backup.json", tab.downloads()[0].body)
  other.click("Restore")
  go_to(other, "questions")
  expect other.value(in_row(question, "The pastor's answer")) == "The deacon"
  expect other.stored(:local, "book") == tab.stored(:local, "book")
}

test "a saved override with no reason isn't loaded, and the page says so" {
  tab = open_2027("collisions")
  tab.click("Review 3 October")
  tab.click("Override for Harvest Thanksgiving")
  approve(tab, "override")
  saved = tab.stored(:local, "book") else panic("the override was saved")
  tab.store(:local, "book", saved.replace("The school attends", " "))
  expect celebrated(tab, 3, "October") == "27th Sunday of Ordinary Time"
  expect tab.has_text(css("main > .danger"), "can't be read")
}

test "a backup with two overrides for one day is refused, since only one could be carried out" {
  tab = open_2027("collisions")
  for (day, name) in [
    ("3 October", "Harvest Thanksgiving"),
    ("17 October", "St Ignatius of Antioch"),
  ] {
    tab.click("Review {day}")
    tab.click("Override for {name}")
    approve(tab, "override")
    tab.click("Close")
  }

  tab.click("Calendars")
  tab.click("Download a backup")
  backup = tab.downloads()[0].body
  expect backup.contains("2027-10-17")
  choose_file(tab, "backup.json", backup.replace("2027-10-17", "2027-10-03"))
  expect tab.is_visible("That isn't a backup from this page. Nothing was changed.")
}

const respelled = """
  Name,Date,Rank,Colour,Notes
  "St. Hilda, Patron of the School",17 November,Local memorial,White,
  "St Mark, Patron of the Parish",25 April,Local solemnity,Red,Procession
  """

test "a column that's headed Colour gives the colors" {
  tab = open_2027("calendars")
  choose_file(tab, "ours.csv", respelled)
  tab.click("Replace")
  expect tab.attribute(css("[aria-label^='Edit St Mark'] .swatch"), "aria-label") == "Red"
}

fn color_of(tab: BrowserTab, name: Str) -> Text? {
  tab.type("Search", name)
  tab.attribute(css("[aria-label^='Edit {name}'] .swatch"), "aria-label")
}

test "the diocese's own file, less its Color and Rule columns, changes no color or rule" {
  tab = open_2027("calendars")
  tab.click("Diocese (126)")
  tab.click("Download as CSV")
  whole = tab.downloads()[0].text()
  shorter = whole.lines().map(line => Text(line.cut_last(',').0.cut_last(',').0))
  expect shorter[0].ends_with("Name,Date,Rank")
  choose_file(tab, "theirs.csv", shorter.join("\n"))
  tab.click("Replace")
  expect color_of(tab, "St Stephen") == "Red"
  tab.click("Download as CSV")
  expect tab.downloads()[1].text() == whole
  show_year(tab, 2035)
  expect celebrated(tab, 17, "March") == "St Joseph"
}

test "with no Color column only a new observance is white, and an empty cell means white" {
  tab = open_2027("calendars")
  mark = `"St Mark, Patron of the Parish",25 April,Local solemnity`
  crowning = "May Crowning,4 May,Local memorial"
  choose_file(tab, "ours.csv", "Name,Date,Rank\n{mark}\n{crowning}\n")
  tab.click("Replace")
  expect color_of(tab, "St Mark") == "Red" and color_of(tab, "May Crowning") == "White"
  choose_file(tab, "ours.csv", "Name,Date,Rank,Color\n{mark},\n{crowning},\n")
  tab.click("Replace")
  expect color_of(tab, "St Mark") == "White"
}

test "the question before replacing names what's ignored and what's removed" {
  tab = open_2027()
  override(tab, hilda, 17, "November", every_year: false)
  go_to(tab, "calendars")
  before = tab.stored(:local, "book")
  choose_file(tab, "ours.csv", respelled)
  expect tab.texts(css("#ignored li")) == ["Notes"]
  expect tab.texts(css("#removed li")) == [
    "{hilda} (17 November), with 1 decision",
    "Mass for Christian Unity (18 January)",
    "Anniversary of the Church's Dedication (30 March)",
    "Rogation Procession (Easter + 36)",
    "Our Lady of Walsingham (24 September)",
    "Harvest Thanksgiving (first Sunday of October)",
    "Mass for Departed Parishioners (second Saturday of November)",
  ]
  tab.click("Cancel")
  expect tab.stored(:local, "book") == before
}

// Rows that the sample has, as they are there or with a new name or date.
const rows: List<Text> = [
  "Our Lady of Walsingham,24 September",
  "Our Lady of Walsingham,25 September",
  "OUR LADY OF WALSINGHAM,24 September",
  "Harvest Thanksgiving,3 October",
  "Harvest Festival,3 October",
  "Rogation Procession,Easter + 36",
]

const extras: List<Text> = ["Color", "Colour", " COLOUR", "Colors", "Vestments", ""]

// Replaces the parish's calendar with feasts of a color that it doesn't have yet, and checks the
// question against what then happens.
fn replace_and_compare(tab: BrowserTab, picks: [u8], heading: Str, color: Color) {
  lines = picks.map(pick => "{rows[pick % rows.size]},Feast,{color.label}\n").join("")
  before = observances_in(tab)
  choose_file(
    tab,
    "ours.csv",
    "Name,Date,Rank,{heading}\nSt Ebba,25 August,Feast,{color.label}\n{lines}",
  )
  (named, ignored) = (tab.texts(css("#removed li")), tab.count(css("#ignored li")))
  tab.click("Replace")

  after = observances_in(tab)
  var gone = List<Text>()
  for id, it in before {
    if not after.has(id) { gone.push("{it.name} ({it.when.label()})") }
  }

  expect named.sorted() == gone.sorted()
  is_read = after.all((_, it) => it.calendar != :parish or it.color == color)
  expect ignored == if is_read { 0 } else { 1 }
}

fn observances_in(tab: BrowserTab) -> Map<Int, book.Observance> {
  saved = tab.stored(:local, "book") else return sample.book().observances
  json.decode<Book>(saved).observances
}

test "whatever a file removes or ignores was named first, and nothing else was" (
  first: List<u8>,
  second: List<u8>,
  extra: u8,
) {
  set_time_limit(960s)
  tab = open_2027("calendars")
  replace_and_compare(tab, first, "Color", :red)
  replace_and_compare(tab, second, extras[extra % extras.size], :green)
}

test "a color or a rule that another tab sets while the question is open is kept" {
  tab = open_2027("calendars")
  choose_file(tab, "ours.csv", "Name,Date,Rank\nHarvest Thanksgiving,4 October,Local feast\n")
  other = open_tab("/?screen=calendars")
  other.click("Edit Harvest Thanksgiving")
  other.type("Color", "Green")
  other.type("Rule", "Move to a later day")
  other.click("Save")
  tab.click("Replace")
  tab.click("Download as CSV")
  expect tab.downloads()[0].text().lines()[1..]
    == ["Harvest Thanksgiving,4 October,Local feast,Green,later"]
}

test "what another tab adds while the question is open is named too" {
  tab = open_2027("calendars")
  choose_file(tab, "ours.csv", respelled)
  add_observance(open_tab("/"), "St Ebba", "25 August", "Feast")
  expect tab.texts(css("#removed li")).last() == "St Ebba (25 August)"
  tab.click("Replace")
  expect tab.is_visible("Parish (2)")
}

test "a file that's saved as Windows-1252 is refused before any question" {
  tab = open_2027("calendars")
  (acute, grave) = ([u8(0xe9)], [u8(0xe8)])
  file = concat(["Name,Date,Rank\nSt Th", acute, "r", grave, "se,1 October,Local feast\n"])
  choose_file(tab, "ours.csv", file)
  expect tab.is_visible("Save that file as “CSV UTF-8”, and try again. Nothing was changed.")
  expect tab.count(css("dialog")) == 0 and tab.is_disabled("Undo")
}
