// What goes on paper. It's all taken from civil years that are settled on their own.
import time { Date }
import ./book { Book }
import ./cases { Case }
import ./dates { Year }
import ./entries { EntryId }
import ./ordo { Ordo, Placement }
import ./print_promises {
  asks_her_own, days_are_in_order, gives_reason, is_settled_from, is_true_to, keeps_her_own,
  names_all, prints,
}
import ./questions { Question }
import ./reasons
import ./seasons { start_of_advent }
import ./year { settle_year }
import ./year_part { Part }

// A civil year as the other screens have it.
pub data Settled { year: Year, ordo: Ordo, cases: List<Case>, questions: List<Question> }

pub fn Settled.new(book: Book, year: Year) -> Settled {
  claim result.year == year and is_settled_from(result, book)
  claim questions.marks_her_own(result.questions, book, year)

  ordo = settle_year(book, year)
  all_cases = cases.cases(ordo)
  asked = questions.questions(book, year, ordo, all_cases)
  Settled { year, ordo, cases: all_cases, questions: asked }
}

pub data Day { key date: Date, principal: Placement, commemorated: List<Placement> }

// A line of one of the lists that follow the months.
pub data Line { entry: EntryId, date: Date?, name: Text, reason: Text }

// A church's year starts in `earlier_year`, and a civil one has none. `open_cases` has the date of
// each one.
pub data Printout {
  earlier_year: Year? = none,
  days: List<Day>,
  moved: List<Line>,
  overrides: List<Line>,
  commemorations: List<Line>,
  omitted: List<Line>,
  questions: List<Question>,
  open_cases: List<Date>,
}

// The first day that's printed of each month.
pub fn Printout.months(self) -> List<Date> {
  @days.map(it => it.date).filter(date => date.day == 1 or date == @days[0].date)
}

pub fn of_year(book: Book, shown: Settled, from_advent: Bool) -> Printout {
  spec year = shown.year
  spec is_churchs = from_advent and year > 1583
  claim if is_churchs { result.earlier_year == year - 1 } else { result.earlier_year is none }

  // The days that were asked for are printed once each, in order, and no others are.
  claim days_are_in_order(result)
  claim every date: Date {
    prints(result, date)
      == if is_churchs {
        start_of_advent(year - 1) <= date < start_of_advent(year)
      } else {
        date.year == year
      }
  }

  claim is_true_to(result, shown)
  claim if is_churchs { is_true_to(result, Settled(book, year - 1)) }
  claim keeps_her_own(result, shown)
  claim every it in result.questions { it.answer is none }

  // No observance is missing, wherever its dates fall.
  claim if is_settled_from(shown, book) { names_all(result, book) }

  if from_advent and Year.of(shown.year - 1) is some(earlier) {
    church_year(book, Settled(book, earlier), shown)
  } else {
    Part(shown, :whole).printout()
  }
}

// Two church's years in a row leave no day out, and print none twice.
pub proof fn church_years_join(book: Book, shown: Settled, next: Settled, date: Date) {
  require shown.year > 1583 and next.year == shown.year + 1
  claim if of_year(book, shown, true) returns one and of_year(book, next, true) returns other {
    if date.year == shown.year {
      prints(one, date) != prints(other, date)
    } else {
      not (prints(one, date) and prints(other, date))
    }
  }
}

// Each question that the book has as hers is on its year's sheet until it's answered.
pub proof fn her_own_reach_the_sheet(book: Book, year: Year, from_advent: Bool) {
  claim if Settled(book, year) returns shown and of_year(book, shown, from_advent) returns printed {
    asks_her_own(printed, shown, book)
  }
}

fn church_year(book: Book, earlier: Settled, shown: Settled) -> Printout {
  proved require earlier.year + 1 == shown.year
  claim result.earlier_year == earlier.year and days_are_in_order(result)
  claim every date: Date {
    prints(result, date) == (start_of_advent(earlier.year) <= date < start_of_advent(shown.year))
  }

  claim is_true_to(result, earlier) and is_true_to(result, shown)
  claim keeps_her_own(result, shown)
  claim every it in result.questions { it.answer is none }
  claim if is_settled_from(earlier, book) and is_settled_from(shown, book) {
    names_all(result, book)
  }

  (first, second) = (Part(earlier, :from_advent), Part(shown, :before_advent))
  (start, rest) = (first.printout(), second.printout())
  missed = left_out(book, first, second)

  // These two are moved into the printout. This keeps them for the proof below, without a copy.
  spec pieces = (start, rest)
  printed = Printout {
    earlier_year: earlier.year,
    days: start.days + rest.days,
    moved: by_date(start.moved + rest.moved),
    overrides: by_date(start.overrides + rest.overrides),
    commemorations: by_date(start.commemorations + rest.commemorations),
    omitted: by_date(start.omitted + rest.omitted + missed),
    questions: in_order(start.questions + rest.questions),
    open_cases: start.open_cases + rest.open_cases,
  }

  proof print_promises.says_as_much(printed, pieces.0, earlier, book)
  proof print_promises.says_as_much(printed, pieces.1, shown, book)
  printed
}

// The observances that come too early in one civil year and too late in the next.
fn left_out(book: Book, first: Part, second: Part) -> List<Line> {
  claim every id, observance in book.observances {
    gives_reason(result, :observance(id), observance.name)
      or first.entries.has(:observance(id))
      or second.entries.has(:observance(id))
  }

  var missed = List<Line>()
  for id, it in book.observances {
    if first.entries.has(:observance(id)) or second.entries.has(:observance(id)) { continue }
    reason = reasons.outside(it.when, first.settled.year, second.settled.year)
    missed.push(Line { entry: :observance(id), date: none, name: it.name, reason })
  }

  missed
}

pub fn by_date(take all: List<Line>) -> List<Line> {
  claim is_permutation(result, old all)

  all.sort_by(it => dates.sort_key(it.date))
  all
}

// Those that only she has asked come last.
fn in_order(take all: List<Question>) -> List<Question> {
  claim is_permutation(result, old all)

  all.sort_by(it => (not it.is_raised(), dates.sort_key(it.date)))
  all
}
