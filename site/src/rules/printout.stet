// What goes on paper. It's all taken from civil years that are settled on their own.
import time { Date }
import ./book { Book }
import ./cases { Case }
import ./commemorations
import ./dates { Timing, Year }
import ./entries { EntryId }
import ./ordo { Ordo, Placement }
import ./print_promises {
  asks_her_own, days_are_in_order, gives_reason, has_line, is_day_of, is_in_a_list, is_settled_from,
  is_true_to, keeps_her_own, names, names_all, prints, tells_of,
}
import ./questions { Question }
import ./reasons
import ./report
import ./seasons { start_of_advent }
import ./year { settle_year }

// A civil year as the other screens have it.
pub data Settled { year: Year, ordo: Ordo, cases: List<Case>, questions: List<Question> }

pub fn Settled.new(book: Book, year: Year) -> Settled {
  claim result.year == year and is_settled_from(result, book)
  claim questions.marks_her_own(result.questions, book, year)

  ordo = settle_year(book, year)
  all_cases = cases.cases(ordo)
  asked = questions.questions(book, year, ordo, all_cases)
  Settled { year, ordo, cases: all_cases, questions: asked }
}

pub data Day { key date: Date, principal: Placement, commemorated: List<Placement> }

// A line of one of the lists that follow the months.
pub data Line { entry: EntryId, date: Date?, name: Text, reason: Text }

// A church's year starts in `earlier_year`, and a civil one has none. `open_cases` has the date of
// each one.
pub data Printout {
  earlier_year: Year? = none,
  days: List<Day>,
  moved: List<Line>,
  overrides: List<Line>,
  commemorations: List<Line>,
  omitted: List<Line>,
  questions: List<Question>,
  open_cases: List<Date>,
}

// The first day that's printed of each month.
pub fn Printout.months(self) -> List<Date> {
  @days.map(it => it.date).filter(date => date.day == 1 or date == @days[0].date)
}

pub fn of_year(book: Book, shown: Settled, from_advent: Bool) -> Printout {
  spec year = shown.year
  spec is_churchs = from_advent and year > 1583
  claim if is_churchs { result.earlier_year == year - 1 } else { result.earlier_year is none }

  // The days that were asked for are printed once each, in order, and no others are.
  claim days_are_in_order(result)
  claim every date: Date {
    prints(result, date)
      == if is_churchs {
        start_of_advent(year - 1) <= date < start_of_advent(year)
      } else {
        date.year == year
      }
  }

  claim is_true_to(result, shown)
  claim if is_churchs { is_true_to(result, Settled(book, year - 1)) }
  claim keeps_her_own(result, shown)
  claim every it in result.questions { it.answer is none }

  // No observance is missing, wherever its dates fall.
  claim if is_settled_from(shown, book) { names_all(result, book) }

  if from_advent and Year.of(shown.year - 1) is some(earlier) {
    church_year(book, Settled(book, earlier), shown)
  } else {
    part_of(book, shown, :whole)
  }
}

// Two church's years in a row leave no day out, and print none twice.
pub proof fn church_years_join(book: Book, shown: Settled, next: Settled, date: Date) {
  require shown.year > 1583 and next.year == shown.year + 1
  claim if of_year(book, shown, true) returns one and of_year(book, next, true) returns other {
    if date.year == shown.year {
      prints(one, date) != prints(other, date)
    } else {
      not (prints(one, date) and prints(other, date))
    }
  }
}

// Each question that the book has as hers is on its year's sheet until it's answered.
pub proof fn her_own_reach_the_sheet(book: Book, year: Year, from_advent: Bool) {
  claim if Settled(book, year) returns shown and of_year(book, shown, from_advent) returns printed {
    asks_her_own(printed, shown, book)
  }
}

fn church_year(book: Book, earlier: Settled, shown: Settled) -> Printout {
  proved require earlier.year + 1 == shown.year
  claim result.earlier_year == earlier.year and days_are_in_order(result)
  claim every date: Date {
    prints(result, date) == (start_of_advent(earlier.year) <= date < start_of_advent(shown.year))
  }

  claim is_true_to(result, earlier) and is_true_to(result, shown)
  claim keeps_her_own(result, shown)
  claim every it in result.questions { it.answer is none }
  claim if is_settled_from(earlier, book) and is_settled_from(shown, book) {
    names_all(result, book)
  }

  (start, rest) = (part_of(book, earlier, :from_advent), part_of(book, shown, :before_advent))
  missed = left_out(book, earlier, shown)
  spec parts = (start, rest, missed)
  printed = Printout {
    earlier_year: earlier.year,
    days: start.days + rest.days,
    moved: by_date(start.moved + rest.moved),
    overrides: by_date(start.overrides + rest.overrides),
    commemorations: by_date(start.commemorations + rest.commemorations),
    omitted: by_date(start.omitted + rest.omitted + missed),
    questions: in_order(start.questions + rest.questions),
    open_cases: start.open_cases + rest.open_cases,
  }

  proof print_promises.says_as_much(printed, parts.0, earlier, book)
  proof print_promises.says_as_much(printed, parts.1, shown, book)
  prove every id, it in book.observances {
    if gives_reason(parts.2, :observance(id), it.name) { names(printed, :observance(id), it.name) }
  }

  printed
}

// The observances that come too early in one civil year and too late in the next.
fn left_out(book: Book, earlier: Settled, shown: Settled) -> List<Line> {
  claim every id, observance in book.observances {
    gives_reason(result, :observance(id), observance.name)
      or has_entry(earlier, :from_advent, :observance(id))
      or has_entry(shown, :before_advent, :observance(id))
  }

  listed = Set.of(entries_in(earlier, :from_advent) + entries_in(shown, :before_advent))
  var missed = List<Line>()
  for id, it in book.observances {
    if listed.has(:observance(id)) { continue }
    reason = reasons.outside(it.when, earlier.year, shown.year)
    missed.push(Line { entry: :observance(id), date: none, name: it.name, reason })
  }

  missed
}

fn entries_in(settled: Settled, part: Part) -> List<EntryId> {
  claim every id: EntryId { result.has(id) == has_entry(settled, part, id) }

  settled.ordo.placements.filter(it => part.lists(it, settled.year)).map(it => it.entry.id)
}

spec fn has_entry(settled: Settled, part: Part, id: EntryId) -> Bool {
  any it in settled.ordo.placements { it.entry.id == id and part.lists(it, settled.year) }
}

// How much of a civil year is printed.
type Part = whole | before_advent | from_advent

fn Part.has(self, timing: Timing, year: Year) -> Bool {
  match self {
    :whole => true
    :before_advent => not is_from_advent(timing, year)
    :from_advent => is_from_advent(timing, year)
  }
}

fn is_from_advent(timing: Timing, year: Year) -> Bool {
  match timing {
    :on(date) => date >= start_of_advent(year)
    :in_gap(:no_leap_day) => false
    :in_gap(:past_december) => true
  }
}

fn Part.dates(self, year: Year) -> List<Date> {
  claim every date: Date {
    result.has(date) == (date.year == year and @has(:on(date), year))
  }

  claim every i in 0..result.size {
    every j in 0..i { result[j].day_number() < result[i].day_number() }
  }

  dates.dates_of(year).filter(it => @has(:on(it), year))
}

// A feast that moves across the start of Advent belongs to both parts.
fn Part.lists(self, placement: Placement, year: Year) -> Bool {
  @has(placement.entry.timing(), year) or (placement.day() is some(day) and @has(:on(day), year))
}

fn part_of(book: Book, settled: Settled, part: Part) -> Printout {
  claim result.earlier_year is none and days_are_in_order(result)
  claim every date: Date {
    prints(result, date) == (date.year == settled.year and part.has(:on(date), settled.year))
  }

  claim every day in result.days { is_day_of(day, settled.ordo) }
  claim every date: Date {
    if part.has(:on(date), settled.year) { tells_of(result, settled, date) }
  }

  claim every id, it in book.observances {
    if is_settled_from(settled, book) and has_entry(settled, part, :observance(id)) {
      names(result, :observance(id), it.name)
    }
  }

  claim if part != :from_advent { keeps_her_own(result, settled) }
  claim every it in result.questions { it.answer is none }

  (year, ordo) = (settled.year, settled.ordo)
  commemorated = commemorations.of_year(ordo)
  overrides = ordo.placements.filter(it => it.fate == :kept and it.entry.is_overriding())
  open_cases = settled.cases.filter(it => not it.is_settled()).map(it => it.date)
  printed = Printout {
    days: part.dates(year).map(date => day_of(ordo, commemorated, date)),
    moved: lines(settled, part, ordo.placements.filter(it => it.is_moved())),
    overrides: lines(settled, part, overrides),
    commemorations: lines(settled, part, commemorated),
    omitted: lines(settled, part, report.omitted(ordo)),
    questions: settled.questions.filter_map(it => on_sheet(part, year, it)),
    open_cases: open_cases.filter(it => part.has(:on(it), year)),
  }

  // What keeps its date is on that day, and whatever else belongs here is in a list.
  prove every it in ordo.placements {
    if it.fate == :kept
        and it.entry.date is some(date)
        and date.year == year
        and part.has(:on(date), year) {
      any day in printed.days { day.principal == it }
    }
  }

  prove every it in ordo.placements {
    if it.fate != :kept and not it.entry.is_plain_weekday and part.lists(it, year) {
      is_in_a_list(printed, it.entry.id, it.entry.name)
    }
  }

  // An observance's entry has its name and a date of this year, and is no plain weekday.
  prove every it in ordo.placements {
    if is_settled_from(settled, book) and it.entry.id is :observance(id) {
      book.observances.get(id)?.name == it.entry.name
        and not it.entry.is_plain_weekday
        and (it.entry.date?.year else year) == year
    }
  }

  printed
}

fn day_of(ordo: Ordo, commemorated: [Placement], date: Date) -> Day {
  proved require is_permutation(
    commemorated,
    ordo.placements.filter(it => commemorations.is_commemorated(ordo, it)),
  )
  claim result.date == date and is_day_of(result, ordo)

  principal = ordo.principal(date) else panic("every day of a settled year has a celebration")
  Day { date, principal, commemorated: commemorated.filter(it => it.entry.date == date) }
}

fn lines(settled: Settled, part: Part, all: [Placement]) -> List<Line> {
  claim every it in all {
    if part.lists(it, settled.year) { has_line(result, it, settled.ordo) }
  }

  claim every it in all {
    if part.lists(it, settled.year) and it.fate != :kept {
      gives_reason(result, it.entry.id, it.entry.name)
    }
  }

  by_date(all.filter(it => part.lists(it, settled.year)).map(it => {
    reason = reasons.explain(settled.ordo, it)
    Line { entry: it.entry.id, date: it.entry.date, name: it.entry.name, reason }
  }))
}

fn by_date(take all: List<Line>) -> List<Line> {
  claim is_permutation(result, old all)

  all.sort_by(it => dates.sort_key(it.date))
  all
}

// The civil year's questions are sifted, and not raised again, since an answer goes with their
// words.
fn on_sheet(part: Part, year: Year, question: Question) -> Question? {
  if question.answer is not none { return none }
  if question.timings().any(it => part.has(it, year)) { return question }

  // Her own go with the year on show, even in the very words of one that the other part raises.
  if question.is_own and part != :from_advent {
    Question { text: question.text, is_own: true }
  } else {
    none
  }
}

fn in_order(take all: List<Question>) -> List<Question> {
  claim is_permutation(result, old all)

  all.sort_by(it => (not it.is_raised(), dates.sort_key(it.date)))
  all
}
