// The part of one civil year that goes into a printout: all of it, or one side of Advent.
import time { Date }
import ./book { Book }
import ./commemorations
import ./dates { Timing, Year }
import ./entries { EntryId }
import ./ordo { Ordo, Placement }
import ./print_promises {
  days_are_in_order, gives_reason, has_line, is_day_of, is_in_a_list, is_settled_from,
  keeps_her_own, names_its_entries, prints, tells_of,
}
import ./printout { Day, Line, Printout, Settled, by_date }
import ./questions { Question }
import ./reasons
import ./report
import ./seasons { start_of_advent }

pub type Span = whole | before_advent | from_advent

// Whether a day, an entry, a question or a case belongs to a part is decided here alone.
fn Span.has(self, timing: Timing, year: Year) -> Bool {
  if self == :whole { return true }
  is_from_advent = match timing {
    :on(date) => date >= start_of_advent(year)
    :no_leap_day => false
    :past_december => true
  }

  is_from_advent == (self == :from_advent)
}

// A feast that moves across the start of Advent belongs to both sides.
fn Span.lists(self, placement: Placement, year: Year) -> Bool {
  @has(placement.entry.timing(), year) or (placement.day() is some(day) and @has(:on(day), year))
}

fn Span.dates(self, year: Year) -> List<Date> {
  claim every date: Date {
    result.has(date) == (date.year == year and @has(:on(date), year))
  }

  claim every i in 0..result.size {
    every j in 0..i { result[j].day_number() < result[i].day_number() }
  }

  dates.dates_of(year).filter(it => @has(:on(it), year))
}

// `entries` has all that's celebrated, moved or omitted in this part.
pub type Part {
  pub readonly settled: read Settled,
  pub readonly span: Span,
  pub readonly entries: Set<EntryId>,
}
  claim every id: EntryId {
    @entries.has(id)
      == any it in @settled.ordo.placements { it.entry.id == id and @span.lists(it, @settled.year) }
  }

pub fn Part.new(settled: Settled, span: Span) -> Part {
  claim identical(result.settled, settled) and result.span == span

  var entries = Set<EntryId>()
  for it in settled.ordo.placements {
    if span.lists(it, settled.year) { entries.add(it.entry.id) }
  }

  Part { settled, span, entries }
}

fn Part.has(self, timing: Timing) -> Bool { @span.has(timing, @settled.year) }

pub fn Part.printout(self) -> Printout {
  claim result.earlier_year is none and days_are_in_order(result)
  claim every date: Date {
    prints(result, date) == (date.year == @settled.year and @has(:on(date)))
  }

  claim every day in result.days { is_day_of(day, @settled.ordo) }
  claim every date: Date {
    if @has(:on(date)) { tells_of(result, @settled, date) }
  }

  claim names_its_entries(result, self)
  claim if @span != :from_advent { keeps_her_own(result, @settled) }
  claim every it in result.questions { it.answer is none }

  (year, ordo) = (@settled.year, @settled.ordo)
  commemorated = commemorations.of_year(ordo)
  open_cases = @settled.cases.filter(it => not it.is_settled()).map(it => it.date)
  printed = Printout {
    days: @span.dates(year).map(date => day_of(ordo, commemorated, date)),
    moved: @lines(ordo.placements.filter(it => it.is_moved())),
    overrides: @lines(ordo.placements.filter(it => it.fate == :kept and it.entry.is_overriding())),
    commemorations: @lines(commemorated),
    omitted: @lines(report.omitted(ordo)),
    questions: @settled.questions.filter_map(it => @on_sheet(it)),
    open_cases: open_cases.filter(it => @has(:on(it))),
  }

  prove every it in ordo.placements {
    if @span.lists(it, year) { @entries.has(it.entry.id) }
  }

  // What keeps its date is on that day, and whatever else belongs here is in a list.
  prove every it in ordo.placements {
    if it.fate == :kept and it.entry.date is some(date) and prints(printed, date) {
      any day in printed.days { day.principal == it }
    }
  }

  prove every it in ordo.placements {
    if it.fate != :kept and not it.entry.is_plain_weekday and @entries.has(it.entry.id) {
      is_in_a_list(printed, it.entry.id, it.entry.name)
    }
  }

  // An observance's entry has its name and a date of this year, and is no plain weekday.
  prove every book: Book {
    every it in ordo.placements {
      if is_settled_from(@settled, book) and it.entry.id is :observance(id) {
        book.observances.get(id)?.name == it.entry.name
          and not it.entry.is_plain_weekday
          and (it.entry.date?.year else year) == year
      }
    }
  }

  printed
}

fn day_of(ordo: Ordo, commemorated: [Placement], date: Date) -> Day {
  proved require is_permutation(
    commemorated,
    ordo.placements.filter(it => commemorations.is_commemorated(ordo, it)),
  )
  claim result.date == date and is_day_of(result, ordo)

  principal = ordo.principal(date) else panic("every day of a settled year has a celebration")
  Day { date, principal, commemorated: commemorated.filter(it => it.entry.date == date) }
}

fn Part.lines(self, all: [Placement]) -> List<Line> {
  claim every it in all {
    if @entries.has(it.entry.id) { has_line(result, it, @settled.ordo) }
  }

  claim every it in all {
    if @entries.has(it.entry.id) and it.fate != :kept {
      gives_reason(result, it.entry.id, it.entry.name)
    }
  }

  by_date(all.filter(it => @entries.has(it.entry.id)).map(it => {
    reason = reasons.explain(@settled.ordo, it)
    Line { entry: it.entry.id, date: it.entry.date, name: it.entry.name, reason }
  }))
}

// The civil year's questions are sifted, and not raised again, since an answer goes with their
// words.
fn Part.on_sheet(self, question: Question) -> Question? {
  if question.answer is not none { return none }
  if question.timings().any(it => @has(it)) { return question }

  // Her own go with the year on show, even in the very words of one that the other side raises.
  if question.is_own and @span != :from_advent {
    Question { text: question.text, is_own: true }
  } else {
    none
  }
}
