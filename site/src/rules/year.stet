// Lays the book's two calendars over the seasons of one year, and settles them.
import time { Date }
import ./book { Book, Observance }
import ./dates { Year }
import ./entries { Entry }
import ./ordo { Ordo }
import ./seasons

pub fn settle_year(book: Book, year: Year) -> Ordo {
  // Whatever is edited or decided, no day is left with nothing to celebrate.
  claim every day in result.days {
    any placement in result.placements { placement.day() == day }
  }

  // Every observance in the book gets a fate, and is judged as the book describes it.
  claim every id, observance in book.observances {
    any placement in result.placements { stands_for(placement.entry, book, id, observance) }
  }

  days = dates.dates_of(year)
  of_seasons = days.map(day => season_entry(book, day, year))
  settled = ordo.settle(days, of_seasons + observance_entries(book, year))

  // Each day has an entry of the season, which only leaves it if something else has the day.
  prove every day in days {
    any placement in settled.placements { anchors(placement.entry, day) }
  }

  settled
}

spec fn anchors(entry: Entry, day: Date) -> Bool {
  entry.date == day and entry.source == :season and entry.rule != :optional
}

spec fn stands_for(entry: Entry, book: Book, id: Int, observance: Observance) -> Bool {
  entry.id == :observance(id)
    and not entry.is_plain_weekday
    and entry.rank.id == observance.rank_id
    and book.ranks.get(entry.level) == entry.rank
    and entry.rule == (observance.own_rule else entry.rank.rule)
}

// The diocese's come first, so they're proposed in a tie with the parish's.
fn observance_entries(book: Book, year: Year) -> List<Entry> {
  claim every id, observance in book.observances {
    any entry in result { stands_for(entry, book, id, observance) }
  }

  var found = book.observances.map((id, observance) => observance_entry(book, id, observance, year))
  found.sort_by(entry => Int(entry.source))
  found
}

fn observance_entry(book: Book, id: Int, observance: Observance, year: Year) -> Entry {
  date = observance.when.date_in(year)
  level = book.level_of(observance.rank_id)
  Entry {
    id: :observance(id),
    name: observance.name,
    source: observance.calendar,
    color: observance.color,
    date,
    rank: book.ranks[level],
    level,
    rule: observance.own_rule else book.ranks[level].rule,
    ruling: if date is some(day) { book.ruling(:observance(id), day) } else { none },
  }
}

// Whatever the table says, a day of the season is never optional, and a plain weekday never moves.
fn season_entry(book: Book, date: Date, year: Year) -> Entry {
  claim anchors(result, date)

  day = seasons.season_day(date, year)
  level = book.level_of(day.rank.id())
  rank = book.ranks[level]
  Entry {
    id: :season(date),
    name: day.name,
    source: :season,
    color: day.color,
    date,
    rank,
    level,
    rule: if rank.rule.transfers() and not day.is_plain_weekday() { rank.rule } else { :omit },
    is_plain_weekday: day.is_plain_weekday(),
    ruling: book.ruling(:season(date), date),
  }
}
