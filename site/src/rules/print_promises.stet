// What a printout promises. It's written apart from the code, so that one slip can't change both.
import time { Date }
import ./book { Book }
import ./commemorations { is_commemorated }
import ./entries { EntryId }
import ./ordo { Ordo, Placement }
import ./printout { Day, Line, Printout, Settled }
import ./reasons
import ./year_part { Part }
import ./year_promises { is_from_book, stands_for }

pub spec fn prints(printed: Printout, date: Date) -> Bool {
  any day in printed.days { day.date == date }
}

pub spec fn days_are_in_order(printed: Printout) -> Bool {
  every i in 0..printed.days.size {
    every j in 0..i {
      printed.days[j].date.day_number() < printed.days[i].date.day_number()
    }
  }
}

// It has the celebration, with its color, and just the commemorations that its civil year gives it.
pub spec fn is_day_of(day: Day, ordo: Ordo) -> Bool {
  ordo.placements.has(day.principal) and day.principal.day() == day.date and every it: Placement {
    day.commemorated.has(it) == commemorations.on_day(ordo, day.date).has(it)
  }
}

// Each of that civil year's days that's printed is as it is there, with all that's said of it.
pub spec fn is_true_to(printed: Printout, settled: Settled) -> Bool {
  has_its_days = every day in printed.days {
    if day.date.year == settled.year { is_day_of(day, settled.ordo) }
  }

  has_its_days and every date: Date {
    if date.year == settled.year and prints(printed, date) { tells_of(printed, settled, date) }
  }
}

// It has that date's moves, overrides, commemorations, omissions, open questions and open case.
pub spec fn tells_of(printed: Printout, settled: Settled, date: Date) -> Bool {
  lists_each = every it in settled.ordo.placements {
    if it.entry.date == date or it.day() == date { lists(printed, it, settled.ordo) }
  }

  asks_each = every it in settled.questions {
    if it.date == date and it.answer is none { printed.questions.has(it) }
  }

  counts_each = every it in settled.cases {
    if it.date == date and not it.is_settled() { printed.open_cases.has(date) }
  }

  lists_each and asks_each and counts_each
}

// Every observance in the book is on a day, or in a list with a reason. A namesake won't do.
pub spec fn names_all(printed: Printout, book: Book) -> Bool {
  every id, it in book.observances { names(printed, :observance(id), it.name) }
}

// So is each that belongs to this part of a civil year.
pub spec fn names_its_entries(printed: Printout, part: Part) -> Bool {
  every book: Book {
    every id, it in book.observances {
      if is_settled_from(part.settled, book) and part.entries.has(:observance(id)) {
        names(printed, :observance(id), it.name)
      }
    }
  }
}

pub spec fn names(printed: Printout, id: EntryId, name: Str) -> Bool {
  is_on_a_day = any day in printed.days {
    day.principal.entry.id == id and day.principal.entry.name == name
  }

  is_on_a_day or is_in_a_list(printed, id, name)
}

pub spec fn is_in_a_list(printed: Printout, id: EntryId, name: Str) -> Bool {
  gives_reason(printed.moved, id, name)
    or gives_reason(printed.commemorations, id, name)
    or gives_reason(printed.omitted, id, name)
}

pub spec fn gives_reason(all: [Line], id: EntryId, name: Str) -> Bool {
  any line in all {
    line.entry == id and line.name == name and not line.reason.is_empty()
  }
}

// It has this book's observances, on that year's dates, as `settle_year` gives them.
pub spec fn is_settled_from(settled: Settled, book: Book) -> Bool {
  opaque
  has_each = every id, observance in book.observances {
    any it in settled.ordo.placements { stands_for(it.entry, book, id, observance, settled.year) }
  }

  has_each and every it in settled.ordo.placements { is_from_book(it.entry, book, settled.year) }
}

// Each of her own for that year is on the sheet until it's answered.
pub spec fn asks_her_own(printed: Printout, settled: Settled, book: Book) -> Bool {
  every note in book.notes {
    every open in settled.questions {
      if note.is_own
          and note.year == settled.year
          and open.text == note.question
          and open.answer is none {
        any it in printed.questions { it.text == note.question }
      }
    }
  }
}

// The same, of the questions that are marked as hers.
pub spec fn keeps_her_own(printed: Printout, settled: Settled) -> Bool {
  every open in settled.questions {
    if open.is_own and open.answer is none {
      any it in printed.questions { it.text == open.text }
    }
  }
}

spec fn lists(printed: Printout, it: Placement, ordo: Ordo) -> Bool {
  match it.fate {
    :kept => if it.entry.ruling is some(:overriding(_)) { has_line(printed.overrides, it, ordo) }
    :transferred(_) | :moved_by_hand(_) => has_line(printed.moved, it, ordo)
    :omitted(_) if is_commemorated(ordo, it) => has_line(printed.commemorations, it, ordo)
    :omitted(_) => it.entry.is_plain_weekday or has_line(printed.omitted, it, ordo)
  }
}

pub spec fn has_line(all: [Line], it: Placement, ordo: Ordo) -> Bool {
  any line in all {
    line.entry == it.entry.id
      and line.date == it.entry.date
      and line.name == it.entry.name
      and line.reason == reasons.explain(ordo, it)
  }
}

// What's said in a part is still said once that's joined to more.
pub proof fn says_as_much(whole: Printout, part: Printout, settled: Settled, book: Book) {
  require every it in part.days { whole.days.has(it) }
  require every it in part.moved { whole.moved.has(it) }
  require every it in part.overrides { whole.overrides.has(it) }
  require every it in part.commemorations { whole.commemorations.has(it) }
  require every it in part.omitted { whole.omitted.has(it) }
  require every it in part.questions { whole.questions.has(it) }
  require every it in part.open_cases { whole.open_cases.has(it) }
  claim every date: Date {
    if tells_of(part, settled, date) { tells_of(whole, settled, date) }
  }

  claim every id, it in book.observances {
    if names(part, :observance(id), it.name) { names(whole, :observance(id), it.name) }
  }
}
