// Small books for the tests of the rules.
import ./book { Book, Calendar, Decision }
import ./dates { Year }
import ./entries { Approval, Ruling }
import ./spreadsheet { Sheet, all_columns, read_calendar }
import ./standing_years { Lasting }

pub const approval = Approval { by: "The bishop", reason: "A jubilee" }

pub const empty_sheet = Sheet { observances: [], columns: all_columns, ignored: [] }

// Each row is a name, a date, a rank and a rule, as a CSV file has them.
pub fn load(edit book: Book, calendar: Calendar, rows: [Str]) {
  sheet = read_calendar(book, calendar, "Name,Date,Rank,Rule\n{rows.join("\n")}")
  book.replace_calendar(calendar, sheet.observances, sheet.columns)
}

pub fn parish_with(rows: [Str]) -> Book {
  var book = Book()
  load(edit book, :parish, rows)
  book
}

// Records a decision for 2027 about the observance at this place in the book.
pub fn rule_on(edit book: Book, place: Size, ruling: Ruling) {
  (id, observance) = (book.observances.keys()[place], book.observances.values()[place])
  date = observance.when.date_in(2027) else panic("it has a date in 2027")
  book.decide(Decision { entry: :observance(id), date, ruling })
}

// Records a standing decision about the observance at this place in the book.
pub fn rule_from(edit book: Book, place: Size, year: Year, ruling: Lasting) {
  book.decide_every_year(book.observances.keys()[place], year, ruling)
}
