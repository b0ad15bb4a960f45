// What the tests of the rules share: small books, and ways to look into them.
import time
import ./book { Book, Calendar, Decision, Observance }
import ./cases { cases }
import ./dates { DateRule, MonthDay, Year }
import ./entries { Approval, Entry, Ruling }
import ./ordo { Ordo }
import ./questions { Question, questions }
import ./ranks { Rule, Standard, Words }
import ./seasons { Color }
import ./spreadsheet { Sheet, all_columns, read_calendar }
import ./standing_years { Lasting }
import ./year { settle_year }

pub const approval = Approval { by: "The bishop", reason: "A jubilee" }

pub const empty_sheet = Sheet { observances: [], columns: all_columns, ignored: [] }

pub fn fixed(month: time.Month, day: time.Day) -> DateRule { :fixed(MonthDay { month, day }) }

pub fn observance_of(
  name: Words,
  when: DateRule,
  rank: Standard,
  calendar: Calendar = :parish,
  rule: Rule? = none,
  color: Color = :white,
) -> Observance {
  Observance { name, calendar, when, rank_id: rank.id(), color, own_rule: rule }
}

// Each row is a name, a date, a rank and a rule, as a CSV file has them.
pub fn load(edit book: Book, calendar: Calendar, rows: [Str]) {
  sheet = read_calendar(book, calendar, "Name,Date,Rank,Rule\n{rows.join("\n")}")
  book.replace_calendar(calendar, sheet.observances, sheet.columns)
}

pub fn parish_with(rows: [Str]) -> Book {
  var book = Book()
  load(edit book, :parish, rows)
  book
}

// Records a decision for 2027 about the observance at this place in the book.
pub fn rule_on(edit book: Book, place: Size, ruling: Ruling) {
  (id, observance) = (book.observances.keys()[place], book.observances.values()[place])
  date = observance.when.date_in(2027) else panic("it has a date in 2027")
  book.decide(Decision { entry: :observance(id), date, ruling })
}

// Records a standing decision about the observance at this place in the book.
pub fn rule_from(edit book: Book, place: Size, year: Year, ruling: Lasting) {
  book.decide_every_year(book.observances.keys()[place], year, ruling)
}

// Turns a drawn number into the id of one of the book's observances, if it has any.
pub fn picked_id(book: Book, pick: u8) -> Int? {
  ids = book.observances.keys()
  if ids.is_empty() { none } else { ids[pick % ids.size] }
}

pub fn entry_of(id: Int, ordo: Ordo) -> Entry {
  ordo.placements.first_where(it => it.entry.id == :observance(id))?.entry
    else panic("it has a fate")
}

pub fn questions_in(book: Book, year: Year = 2027) -> List<Question> {
  settled = settle_year(book, year)
  questions(book, year, settled, cases(settled))
}
