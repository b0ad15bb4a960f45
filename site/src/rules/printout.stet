// What goes on paper. It's all taken from civil years that are settled on their own.
import time { Date }
import ./book { Book }
import ./cases { Case }
import ./commemorations
import ./dates { Year }
import ./entries { Entry, EntryId }
import ./ordo { Ordo, Placement }
import ./print_promises {
  asks_her_own, days_are_in_order, gives_reason, has_line, is_day_of, is_in_a_list, is_settled_from,
  is_true_to, names, names_all, prints, tells_of,
}
import ./questions { Question }
import ./reasons
import ./report
import ./seasons { start_of_advent }
import ./year { settle_year }

// A civil year as the other screens have it.
pub data Settled { year: Year, ordo: Ordo, cases: List<Case>, questions: List<Question> }

pub fn Settled.new(book: Book, year: Year) -> Settled {
  claim result.year == year and is_settled_from(result, book)

  ordo = settle_year(book, year)
  all_cases = cases.cases(ordo)
  asked = questions.questions(book, year, ordo, all_cases)
  Settled { year, ordo, cases: all_cases, questions: asked }
}

pub data Day { key date: Date, principal: Placement, commemorated: List<Placement> }

// A line of one of the lists that follow the months.
pub data Line { entry: EntryId, date: Date?, name: Text, reason: Text }

// A church's year starts in `earlier_year`, and a civil one has none. `open_cases` has the date of
// each one.
pub data Printout {
  earlier_year: Year? = none,
  days: List<Day>,
  moved: List<Line>,
  overrides: List<Line>,
  commemorations: List<Line>,
  omitted: List<Line>,
  questions: List<Question>,
  open_cases: List<Date>,
}

// The first day that's printed of each month.
pub fn Printout.months(self) -> List<Date> {
  @days.map(it => it.date).filter(date => date.day == 1 or date == @days[0].date)
}

pub fn of_year(book: Book, shown: Settled, from_advent: Bool) -> Printout {
  spec year = shown.year
  spec is_churchs = from_advent and year > 1583
  claim if is_churchs { result.earlier_year == year - 1 } else { result.earlier_year is none }

  // The days that were asked for are printed once each, in order, and no others are.
  claim days_are_in_order(result)
  claim every date: Date {
    prints(result, date)
      == if is_churchs {
        start_of_advent(year - 1) <= date < start_of_advent(year)
      } else {
        date.year == year
      }
  }

  claim is_true_to(result, shown)
  claim if is_churchs { is_true_to(result, Settled(book, year - 1)) }
  claim asks_her_own(result, shown, book)
  claim every it in result.questions { it.answer is none }

  // No observance is missing, wherever its dates fall.
  claim if is_settled_from(shown, book) { names_all(result, book) }

  if from_advent and Year.of(shown.year - 1) is some(earlier) {
    church_year(book, Settled(book, earlier), shown)
  } else {
    part_of(book, shown, :whole)
  }
}

// Two church's years in a row leave no day out, and print none twice.
pub proof fn church_years_join(book: Book, shown: Settled, next: Settled, date: Date) {
  require shown.year > 1583 and next.year == shown.year + 1
  claim if of_year(book, shown, true) returns one and of_year(book, next, true) returns other {
    if date.year == shown.year {
      prints(one, date) != prints(other, date)
    } else {
      not (prints(one, date) and prints(other, date))
    }
  }
}

fn church_year(book: Book, earlier: Settled, shown: Settled) -> Printout {
  proved require earlier.year + 1 == shown.year
  claim result.earlier_year == earlier.year and days_are_in_order(result)
  claim every date: Date {
    prints(result, date) == (start_of_advent(earlier.year) <= date < start_of_advent(shown.year))
  }

  claim is_true_to(result, earlier) and is_true_to(result, shown)
  claim asks_her_own(result, shown, book)
  claim every it in result.questions { it.answer is none }
  claim if is_settled_from(earlier, book) and is_settled_from(shown, book) {
    names_all(result, book)
  }

  (start, rest) = (part_of(book, earlier, :from_advent), part_of(book, shown, :before_advent))
  missed = left_out(book, earlier, shown)
  spec parts = (start, rest, missed)
  printed = Printout {
    earlier_year: earlier.year,
    days: start.days + rest.days,
    moved: by_date(start.moved + rest.moved),
    overrides: by_date(start.overrides + rest.overrides),
    commemorations: by_date(start.commemorations + rest.commemorations),
    omitted: by_date(start.omitted + rest.omitted + missed),
    questions: in_order(start.questions + rest.questions),
    open_cases: start.open_cases + rest.open_cases,
  }

  proof print_promises.says_as_much(printed, parts.0, earlier, book)
  proof print_promises.says_as_much(printed, parts.1, shown, book)
  prove every id, it in book.observances {
    if gives_reason(parts.2, :observance(id), it.name) { names(printed, :observance(id), it.name) }
  }

  printed
}

// The observances that come too early in one civil year and too late in the next.
fn left_out(book: Book, earlier: Settled, shown: Settled) -> List<Line> {
  claim every id, observance in book.observances {
    gives_reason(result, :observance(id), observance.name)
      or has_entry(book, earlier, :from_advent, :observance(id))
      or has_entry(book, shown, :before_advent, :observance(id))
  }

  listed = Set.of(entries_in(book, earlier, :from_advent) + entries_in(book, shown, :before_advent))
  var missed = List<Line>()
  for id, it in book.observances {
    if listed.has(:observance(id)) { continue }
    reason = reasons.outside(it.when, earlier.year, shown.year)
    missed.push(Line { entry: :observance(id), date: none, name: it.name, reason })
  }

  missed
}

fn entries_in(book: Book, settled: Settled, part: Part) -> List<EntryId> {
  claim every id: EntryId { result.has(id) == has_entry(book, settled, part, id) }

  settled.ordo.placements.filter(it => part.lists(it, book, settled.year)).map(it => it.entry.id)
}

spec fn has_entry(book: Book, settled: Settled, part: Part, id: EntryId) -> Bool {
  any it in settled.ordo.placements { it.entry.id == id and part.lists(it, book, settled.year) }
}

// How much of a civil year is printed.
type Part = whole | before_advent | from_advent

fn Part.has(self, date: Date, year: Year) -> Bool {
  match self {
    :whole => true
    :before_advent => date < start_of_advent(year)
    :from_advent => date >= start_of_advent(year)
  }
}

fn Part.dates(self, year: Year) -> List<Date> {
  claim every date: Date { result.has(date) == (date.year == year and @has(date, year)) }
  claim every i in 0..result.size {
    every j in 0..i { result[j].day_number() < result[i].day_number() }
  }

  dates.dates_of(year).filter(it => @has(it, year))
}

// A feast that moves across the start of Advent belongs to both parts.
fn Part.lists(self, placement: Placement, book: Book, year: Year) -> Bool {
  @has(placement.entry.date else missed_date(placement.entry, book, year), year)
    or (placement.day() is some(day) and @has(day, year))
}

// Roughly when an observance with no date would have been. It has either run past the end of
// December, or needs 29 February.
fn missed_date(entry: Entry, book: Book, year: Year) -> Date {
  is_too_late = entry.id is :observance(id)
    and book.observances.get(id)?.when is some(:on_or_after(_, start))
    and start.month == 12
  if is_too_late { dates.date(year, 12, 31) } else { dates.date(year, 2, 28) }
}

fn part_of(book: Book, settled: Settled, part: Part) -> Printout {
  claim result.earlier_year is none and days_are_in_order(result)
  claim every date: Date {
    prints(result, date) == (date.year == settled.year and part.has(date, settled.year))
  }

  claim every day in result.days { is_day_of(day, settled.ordo) }
  claim every date: Date {
    if part.has(date, settled.year) { tells_of(result, settled, date) }
  }

  claim every id, it in book.observances {
    if is_settled_from(settled, book) and has_entry(book, settled, part, :observance(id)) {
      names(result, :observance(id), it.name)
    }
  }

  claim if part != :from_advent { asks_her_own(result, settled, book) }
  claim every it in result.questions { it.answer is none }

  (year, ordo) = (settled.year, settled.ordo)
  commemorated = commemorations.of_year(ordo)
  overrides = ordo.placements.filter(it => it.fate == :kept and it.entry.is_overriding())
  open_cases = settled.cases.filter(it => not it.is_settled()).map(it => it.date)
  printed = Printout {
    days: part.dates(year).map(date => day_of(ordo, commemorated, date)),
    moved: lines(book, settled, part, ordo.placements.filter(it => it.is_moved())),
    overrides: lines(book, settled, part, overrides),
    commemorations: lines(book, settled, part, commemorated),
    omitted: lines(book, settled, part, report.omitted(ordo)),
    questions: settled.questions.filter_map(it => on_sheet(book, settled, part, it)),
    open_cases: open_cases.filter(it => part.has(it, year)),
  }

  // What keeps its date is on that day, and whatever else belongs here is in a list.
  prove every it in ordo.placements {
    if it.fate == :kept
        and it.entry.date is some(date)
        and date.year == year
        and part.has(date, year) {
      any day in printed.days { day.principal == it }
    }
  }

  prove every it in ordo.placements {
    if it.fate != :kept and not it.entry.is_plain_weekday and part.lists(it, book, year) {
      is_in_a_list(printed, it.entry.id, it.entry.name)
    }
  }

  // An observance's entry has its name and a date of this year, and is no plain weekday.
  prove every it in ordo.placements {
    if is_settled_from(settled, book) and it.entry.id is :observance(id) {
      book.observances.get(id)?.name == it.entry.name
        and not it.entry.is_plain_weekday
        and (it.entry.date?.year else year) == year
    }
  }

  printed
}

fn day_of(ordo: Ordo, commemorated: [Placement], date: Date) -> Day {
  proved require is_permutation(
    commemorated,
    ordo.placements.filter(it => commemorations.is_commemorated(ordo, it)),
  )
  claim result.date == date and is_day_of(result, ordo)

  principal = ordo.principal(date) else panic("every day of a settled year has a celebration")
  Day { date, principal, commemorated: commemorated.filter(it => it.entry.date == date) }
}

fn lines(book: Book, settled: Settled, part: Part, all: [Placement]) -> List<Line> {
  claim every it in all {
    if part.lists(it, book, settled.year) { has_line(result, it, settled.ordo) }
  }

  claim every it in all {
    if part.lists(it, book, settled.year) and it.fate != :kept {
      gives_reason(result, it.entry.id, it.entry.name)
    }
  }

  by_date(all.filter(it => part.lists(it, book, settled.year)).map(it => {
    reason = reasons.explain(settled.ordo, it)
    Line { entry: it.entry.id, date: it.entry.date, name: it.entry.name, reason }
  }))
}

fn by_date(take all: List<Line>) -> List<Line> {
  claim is_permutation(result, old all)

  all.sort_by(it => dates.sort_key(it.date))
  all
}

// The civil year's questions are sifted, and not raised again, since an answer goes with their
// words.
fn on_sheet(book: Book, settled: Settled, part: Part, question: Question) -> Question? {
  if question.answer is not none { return none }
  if part == :whole or (not question.is_own and is_raised_in(book, settled, part, question)) {
    return question
  }

  // She may have asked in the very words that the other part raises, so it's the book that says
  // which are hers.
  is_hers =
    book.notes.any(it => it.is_own and it.year == settled.year and it.question == question.text)
  if is_hers and part == :before_advent {
    Question { text: question.text, is_own: true }
  } else {
    none
  }
}

// A question with no date is about the loss of an observance that has none.
fn is_raised_in(book: Book, settled: Settled, part: Part, question: Question) -> Bool {
  if question.date is some(date) { return part.has(date, settled.year) }
  settled.ordo.placements.any(it => {
    it.entry.date is none
      and part.lists(it, book, settled.year)
      and questions.about_loss(settled.ordo, it)?.text == question.text
  })
}

fn in_order(take all: List<Question>) -> List<Question> {
  claim is_permutation(result, old all)

  all.sort_by(it => (it.is_own, dates.sort_key(it.date)))
  all
}
