import ./ranks { Standard }
import ./sample

test "each calendar reads back as it was written" {
  book = sample.book()
  for calendar in [Calendar(:diocese), :parish] {
    expect read_calendar(book, calendar, write_calendar(book, calendar)).observances
      == book.observances.values().filter(it => it.calendar == calendar)
  }
}

test "columns may come in any order and case, between semicolons" {
  found = read_calendar(Book(), :parish, "RANK; date ;Name\nlocal feast;1 May;St Asaph\n;;\n")
  expect found.observances.map(it => "{it.name}, {it.when.label()}, {it.color.name}")
    == ["St Asaph, 1 May, white"]
}

test "a no-break space beside a heading or a cell changes nothing" {
  file = "Name,Date,Rank,Color\u{a0}\nSt Alban\u{a0},\u{a0}22 June,Feast,Red\u{a0}\n"
  expect read_calendar(Book(), :parish, file).observances.map(it => (it.name, it.color))
    == [("St Alban", :red)]
}

test "a file with both Color and Colour is refused" {
  expect read_calendar(
    Book(),
    :parish,
    "Name,Date,Rank,COLOUR ,Color\nA,1 May,Feast,Red,Red\n",
  ) fails Unreadable { line: 1, problem: "it has both a Color and a Colour column" }
}

test "a column that isn't read is named, unless it has no heading and is empty" {
  file = "Name, Our Notes ,Date,Rank,,Rule,,Hymn\nA,,1 May,Feast,,,,\nB,,2 May,Feast,,,Red,\n"
  expect read_calendar(Book(), :parish, file).ignored
    == ["Our Notes", "Column 7, which has no heading", "Hymn"]
}

fn problem_with(rows: Str) -> Text {
  _ = read_calendar(Book(), :parish, "Name,Date,Rank,Color,Rule\n{rows}") catch error {
    return "{error.line}: {error.problem}"
  }

  "none"
}

test "a mistake is reported with its line" {
  expect problem_with("") == "1: there are no observances in it"
  expect problem_with(" ,1 May,Feast,,") == "2: there is no Name"
  expect problem_with("A,1 May,Feast,,\nB,31 June,Feast,,")
    == "3: “31 June” isn't a date that this page knows"
  expect problem_with("A,1 May,Double,,") == "2: “Double” isn't in the table of ranks"
  expect problem_with("A,1 May,Feast,Blue,") == "2: “Blue” isn't a liturgical color"
  expect problem_with("A,1 May,Feast,,soon") == "2: “soon” isn't a rule"
  expect problem_with("\"A,1 May").starts_with("2: ")
}

// These are the pieces that a CSV file or a spreadsheet treats specially.
const pieces: List<Text> = ["a", "é", ",", ";", "\"", "'", "=", "+", "-", "@", "a b", "a\nb", "1"]

test "any calendar reads back as it was written" (rows: List<(List<u8>, Observance, Standard)>) {
  var book = Book()
  for (picks, observance, rank) in rows {
    name = Words.of(picks.map(pick => pieces[pick % pieces.size]).join("")) else "St Ebba"
    book.save_observance(none, Observance { ..observance, name, rank_id: rank.id() })
  }

  for calendar in [Calendar(:diocese), :parish] {
    own = book.observances.values().filter(it => it.calendar == calendar)
    if own.is_empty() { continue }
    expect read_calendar(book, calendar, write_calendar(book, calendar)).observances == own
  }
}

test "a file has a column if it has its heading, even with no cell under it" {
  (color, has_color) = each(("Color", true), (" COLOUR ", true), ("Colors", false), ("", false))
  (rule, has_rule) = each(("rule", true), ("Notes", false))
  expect read_calendar(Book(), :parish, "Name,Date,Rank,{color},{rule}\nA,1 May,Feast,,\n").columns
    == Columns { has_color, has_rule }
}
