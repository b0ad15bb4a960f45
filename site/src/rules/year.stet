// Lays the book's two calendars over the seasons of one year, and settles them.
import time { Date }
import ./book { Book, Observance }
import ./dates { Year }
import ./entries { Entry }
import ./ordo { Ordo }
import ./seasons

pub fn settle_year(book: Book, year: Year) -> Ordo {
  // Every observance in the book gets a fate, and is judged by its own rank's place in the table.
  claim every id, observance in book.observances {
    any placement in result.placements {
      placement.entry.id == :observance(id)
        and placement.entry.rank.id == observance.rank_id
        and book.ranks.get(placement.entry.level) == placement.entry.rank
    }
  }

  days = dates.dates_of(year)
  ordo.settle(days, days.map(day => season_entry(book, day, year)) + observance_entries(book, year))
}

// The diocese's come first, so they're proposed in a tie with the parish's.
fn observance_entries(book: Book, year: Year) -> List<Entry> {
  var found = book.observances.map((id, observance) => observance_entry(book, id, observance, year))
  found.sort_by(entry => Int(entry.source))
  found
}

fn observance_entry(book: Book, id: Int, observance: Observance, year: Year) -> Entry {
  date = observance.when.date_in(year)
  level = book.level_of(observance.rank_id)
  Entry {
    id: :observance(id),
    name: observance.name,
    source: observance.calendar,
    color: observance.color,
    date,
    rank: book.ranks[level],
    level,
    rule: observance.own_rule else book.ranks[level].rule,
    ruling: if date is some(day) { book.ruling(:observance(id), day) } else { none },
  }
}

// Whatever the table says, a day of the season is never optional, and a plain weekday never moves.
fn season_entry(book: Book, date: Date, year: Year) -> Entry {
  day = seasons.season_day(date, year)
  level = book.level_of(day.rank.id())
  rank = book.ranks[level]
  Entry {
    id: :season(date),
    name: day.name,
    source: :season,
    color: day.color,
    date,
    rank,
    level,
    rule: if rank.rule.transfers() and not day.is_plain_weekday() { rank.rule } else { :omit },
    is_plain_weekday: day.is_plain_weekday(),
    ruling: book.ruling(:season(date), date),
  }
}
