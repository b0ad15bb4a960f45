// A calendar as a CSV file, which is how a diocese can hand one to its parishes.
import csv
import unicode
import ./book { Book, Calendar, Observance }
import ./ranks { Rule, Words }
import ./read_date { read_date_rule }
import ./seasons { Color }

pub data Unreadable { line: Int, problem: Text }

// Which of its two optional columns a file has.
pub data Columns { has_color: Bool, has_rule: Bool }

pub const all_columns = Columns { has_color: true, has_rule: true }

// An observance that stays through a file keeps whatever the file has no column for.
pub fn Columns.fill_in(self, row: Observance, was: Observance) -> Observance {
  Observance {
    ..row,
    color: if @has_color { row.color } else { was.color },
    own_rule: if @has_rule { row.own_rule } else { was.own_rule },
  }
}

// `ignored` names the columns that weren't read.
pub data Sheet { observances: List<Observance>, columns: Columns, ignored: List<Text> }

const columns: List<Text> = ["Name", "Date", "Rank", "Color", "Rule"]

pub fn write_calendar(book: Book, calendar: Calendar) -> Text {
  var out = csv.Writer.for_people(',')
  out.write_row(columns)
  for _, it in book.observances {
    if it.calendar != calendar { continue }
    rank = book.rank(it.rank_id)
    out.write_row([it.name, it.when.label(), rank.name, it.color.label, it.own_rule?.name else ""])
  }

  // Excel needs this mark to read accents.
  "\u{feff}{out.take_text()}"
}

// Reads the whole file, or fails at its first mistake. Color and Rule may be left out.
pub fn read_calendar(book: Book, calendar: Calendar, text: Str) -> Sheet {
  sheet = read_sheet(book, calendar, text) catch csv.ParseError(error) {
    fail Unreadable { line: error.line, problem: error.kind.message().text() }
  }

  if sheet.observances.is_empty() {
    fail Unreadable { line: 1, problem: "there are no observances in it" }
  }

  sheet
}

fn read_sheet(book: Book, calendar: Calendar, text: Str) -> Sheet {
  var rows = csv.named_reader(text, csv.guess_separator(text))
  headings = rows.names.map(name => Text(unicode.trim(name)))
  keys = headings.map(heading => unicode.name_key(heading))
  if keys.has("color") and keys.has("colour") {
    fail mistake(rows, "it has both a Color and a Colour column")
  }

  rows.rename_columns(column_key)
  var observances = List<Observance>(), filled = Set<Int>()
  while rows.next() {
    if rows.row.all(it => it.is_blank()) { continue }
    observances.push(read_row(book, calendar, rows))
    for at, it in rows.row {
      if not it.is_blank() { filled.add(at) }
    }
  }

  named = headings.map(column_key)
  Sheet {
    observances,
    columns: Columns { has_color: named.has("color"), has_rule: named.has("rule") },
    ignored: ignored_columns(headings, filled),
  }
}

fn column_key(heading: Str) -> Text {
  key = unicode.name_key(heading)
  if key == "colour" { "color" } else { key }
}

// Spreadsheets pad their rows, so a column with no heading only counts if something is in it.
fn ignored_columns(headings: [Text], filled: Set<Int>) -> List<Text> {
  var ignored = List<Text>()
  for at, heading in headings {
    if heading.is_empty() {
      if filled.has(at) { ignored.push("Column {at + 1}, which has no heading") }
    } else if not columns.any(known => column_key(known) == column_key(heading)) {
      ignored.push(heading)
    }
  }

  ignored
}

fn read_row(book: Book, calendar: Calendar, row: csv.Reader) -> Observance {
  (date, rank, color, rule) =
    (cell(row, "date"), cell(row, "rank"), cell(row, "color"), cell(row, "rule"))
  Observance {
    name: Words.of(cell(row, "name")) else fail mistake(row, "there is no Name"),
    calendar,
    when: read_date_rule(date) else fail mistake(row, "“{date}” isn't a date that this page knows"),
    rank_id: book.rank_named(rank)?.id
      else fail mistake(row, "“{rank}” isn't in the table of ranks"),
    color: if color.is_empty() {
      :white
    } else {
      Color.from_name(color.lower_ascii())
        else fail mistake(row, "“{color}” isn't a liturgical color")
    },
    own_rule: if rule.is_empty() {
      none
    } else {
      Rule.from_name(rule.lower_ascii()) else fail mistake(row, "“{rule}” isn't a rule")
    },
  }
}

fn cell(row: csv.Reader, column: Str) -> Text {
  csv.unescape_formula(unicode.trim(row.get(column) else ""))
}

fn mistake(row: csv.Reader, problem: Str) -> Unreadable { Unreadable { line: row.line, problem } }
