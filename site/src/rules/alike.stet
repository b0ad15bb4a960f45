// What it takes for an edit to leave a year as it was. The book's edits claim these, and year.stet
// proves that books which are alike give every entry the same fate.
import time { Date }
import ./book { Book, rulings_on }
import ./dates { Year }
import ./entries { EntryId }

pub spec fn settle_alike(one: Book, other: Book, year: Year) -> Bool {
  identical(one.ranks, other.ranks)
    and identical(one.observances, other.observances)
    and identical(one.overrides_in(year), other.overrides_in(year))
    and every date: Date {
      every entry: EntryId {
        date.year != year
          or identical(
            rulings_on(one.decisions, entry, date),
            rulings_on(other.decisions, entry, date),
          )
      }
    }
}

pub spec fn keeps_earlier_years(was: Book, now: Book, year: Year) -> Bool {
  are_settled_alike = every earlier: Year { earlier >= year or settle_alike(was, now, earlier) }
  are_settled_alike and every date: Date {
    every entry: EntryId {
      date.year >= year or now.commemorates(entry, date) == was.commemorates(entry, date)
    }
  }
}
