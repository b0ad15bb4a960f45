// What the page knows: the book, which is saved in the browser, and the year that's being planned.
import locale
import storage
import time { Date }
import extra/undo { History }
import ./rules/book { Book, Calendar, Decision, Observance, Seen }
import ./rules/cases
import ./rules/commemorations
import ./rules/dates { Year }
import ./rules/entries { Approval, EntryId, Kind }
import ./rules/printout { Settled }
import ./rules/questions
import ./rules/ranks { Rank, Words }
import ./rules/removals { Removal }
import ./rules/report
import ./rules/sample
import ./rules/spreadsheet { Sheet, all_columns }
import ./rules/standing_refusals
import ./rules/standing_years { Standing }
import ./rules/year { settle_year }

// No step is forgotten, however many there are.
var history = History<Book>.new(max_steps: Size.largest())

// Undo would erase what another tab has done, so a change from there clears the history.
live saved_book = storage.slot(
  "book",
  sample.book(),
  from_text: Book.from_saved,
  on.outside_change: @history.clear(),
)

live saved_year = storage.slot<Year?>("year", none)

var today = locale.local_date(Clock.now()) else time.date(Clock.now())

pub live book = @saved_book.value
pub live year: Year = @saved_year.value else Year.of(@today.year) else 2000
pub live ordo = settle_year(@book, @year)
pub live collisions = report.collisions(@ordo)
pub live omitted = report.omitted(@ordo)
pub live commemorated = commemorations.of_year(@ordo)
pub live all_cases = cases.cases(@ordo)
pub live open_cases = @all_cases.count(case => not case.is_settled())
pub live all_questions = questions.questions(@book, @year, @ordo, @all_cases)
pub live open_questions = @all_questions.filter(question => question.answer is none)
pub live earlier_answers = questions.earlier_answers(@book, @year, @all_questions)

pub live settled = Settled {
  year: @year,
  ordo: @ordo,
  cases: @all_cases,
  questions: @all_questions,
}

pub live is_unreadable = @saved_book.is_unreadable
pub live can_undo = @history.can_undo()
pub live can_redo = @history.can_redo()

pub var month: time.Month = @today.month
pub var open_day: Date? = none

pub fn show_day(date: Date) { (@open_day, @month) = (date, date.month) }

pub fn close_day() { @open_day = none }

pub fn show_year(year: Int) {
  if Year.of(year) is some(valid) {
    @saved_year.set(valid)
    close_day()
  }
}

pub fn show_month(month: Int) {
  if time.Month.of(month) is some(valid) { @month = valid }
}

// Every change to the book goes through here, and is one step to undo. It's private, so each edit
// that a screen can make has a function below.
fn change<E>(make_change: pure fn(edit Book) fails E) fails E {
  before = @saved_book.change(book => {
    unchanged = copy book
    make_change(edit book)
    unchanged
  })

  if before != @book { @history.record(before) }
}

pub fn undo() {
  var restored = copy @book
  if @history.undo(edit restored) { @saved_book.set(restored) }
}

pub fn redo() {
  var restored = copy @book
  if @history.redo(edit restored) { @saved_book.set(restored) }
}

pub fn restore(backup: Book) { change(book => book = copy backup) }

pub fn rename(calendar: Calendar, name: Words) {
  change(book => if calendar == :parish { book.parish = name } else { book.diocese = name })
}

pub fn replace_calendar(calendar: Calendar, sheet: Sheet, named: [Removal]) {
  change(book => removals.replace_as_named(edit book, calendar, sheet, named))
}

pub fn empty_calendar(calendar: Calendar) {
  change(book => book.replace_calendar(calendar, [], all_columns))
}

pub fn save_observance(seen: Seen?, observance: Observance) {
  change(book => book.save_observance(seen, observance))
}

pub fn remove_observance(seen: Seen) { change(book => book.remove_observance(seen)) }

pub fn add_rank(name: Words) { change(book => book.add_rank(name)) }

pub fn update_rank(rank: Rank) { change(book => book.update_rank(rank)) }

pub fn move_rank(id: Int, to: Size) { change(book => book.move_rank(id, to)) }

pub fn remove_rank(id: Int) { change(book => book.remove_rank(id)) }

pub fn decide(decisions: [Decision]) {
  change(book => for decision in decisions { book.decide(decision) })
}

pub fn withdraw(entry: EntryId, date: Date, kind: Kind) {
  change(book => book.withdraw(entry, date, kind))
}

// The rest are for the year on show, or start from it.
pub fn commemorate_every_year(id: Int) {
  from = @year
  change(book => book.decide_every_year(id, from, :commemorated))
}

pub fn override_every_year(id: Int, approval: Approval) {
  from = @year
  change(book => standing_refusals.override_every_year(edit book, id, from, approval))
}

pub fn set_skipped(which: Standing, is_skipped: Bool) {
  shown = @year
  change(book => book.set_skipped(which, shown, is_skipped))
}

pub fn end_standing(which: Standing) {
  from = @year
  change(book => book.end_standing(which, from))
}

pub fn ask(question: Words) {
  shown = @year
  change(book => book.ask(shown, question))
}

pub fn answer(question: Words, words: Words?) {
  shown = @year
  change(book => book.answer(shown, question, words))
}

pub fn remove_question(question: Str) {
  shown = @year
  change(book => book.remove_question(shown, question))
}
