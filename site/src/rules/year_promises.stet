// What ties a settled year to the book that it came from. The claims in promises.stet take each
// entry at its word, and these say that its word is the book's.
import time { Date }
import ./book { Book, Decision, Observance, are_consistent }
import ./dates { Year }
import ./entries { Entry }
import ./ordo { Placement }
import ./promises
import ./seasons

// The entry is a day of this year's seasons, or an observance that's in the book.
pub spec fn is_from_book(entry: Entry, book: Book, year: Year) -> Bool {
  match entry.id {
    :season(day) => day.year == year and anchors(entry, book, day, year)
    :observance(id) =>
      book.observances.get(id) is some(observance) and stands_for(entry, book, id, observance, year)
  }
}

pub spec fn stands_for(
  entry: Entry,
  book: Book,
  id: Int,
  observance: Observance,
  year: Year,
) -> Bool {
  entry.id == :observance(id)
    and entry.name == observance.name
    and entry.source == observance.calendar
    and entry.color == observance.color
    and entry.date == observance.when.date_in(year)
    and not entry.is_plain_weekday
    and entry.rank.id == observance.rank_id
    and book.ranks.get(entry.level) == entry.rank
    and entry.rule == (observance.own_rule else entry.rank.rule)
    and ruling_is_recorded(entry, book)
}

// The entry is the season's own for this day. Only the two ranks of weekday are plain, and no
// Sunday is.
pub spec fn anchors(entry: Entry, book: Book, day: Date, year: Year) -> Bool {
  season = seasons.season_day(day, year)
  moves = entry.rank.rule is :later | :earlier | :nearest and not entry.is_plain_weekday
  entry.id == :season(day)
    and entry.name == season.name
    and entry.source == :season
    and entry.color == season.color
    and entry.date == day
    and entry.is_plain_weekday == (season.rank is :weekday | :major_weekday)
    and not (entry.is_plain_weekday and day.weekday() == 7)
    and entry.rank.id == season.rank.id()
    and book.ranks.get(entry.level) == entry.rank
    and entry.rule == (if moves { entry.rank.rule } else { :omit })
    and ruling_is_recorded(entry, book)
}

// An entry has a ruling just if the book records one for it, on its date in this year.
pub spec fn ruling_is_recorded(entry: Entry, book: Book) -> Bool {
  match entry.ruling {
    some(ruling) =>
      entry.date is some(date) and book.decisions.has(Decision { entry: entry.id, date, ruling })
    none => every decision in book.decisions {
      decision.entry != entry.id or decision.date != entry.date
    }
  }
}

// What the book has an override for is kept. So is what's chosen, unless a higher rank has the day.
pub spec fn picks_have_their_day(all: [Placement], book: Book) -> Bool {
  every decision in book.decisions {
    every placement in all {
      if placement.entry.id == decision.entry and placement.entry.date == decision.date {
        match decision.ruling {
          :overriding(_) => placement.fate == :kept
          :chosen => placement.fate == :kept or any holder in all {
            holder.day() == decision.date and holder.entry.level < placement.entry.level
          }
          :moved(_, _) => placement.entry.ruling == decision.ruling
        }
      }
    }
  }
}

// If no two records contradict, the ruling that an entry carries is the only one on record for it.
pub proof fn picks_are_the_books(all: [Placement], book: Book) {
  require every placement in all { ruling_is_recorded(placement.entry, book) }
  claim if are_consistent(book.decisions) and promises.picks_are_carried_out(all) {
    picks_have_their_day(all, book)
  }
}
