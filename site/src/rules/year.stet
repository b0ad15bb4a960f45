// Lays the book's two calendars over the seasons of one year, and settles them.
import time { Date }
import ./book { Book, Observance }
import ./dates { Year }
import ./entries { Entry }
import ./ordo { Ordo }
import ./seasons
import ./year_promises { anchors, is_from_book, stands_for }

pub fn settle_year(book: Book, year: Year) -> Ordo {
  // The days are those of the year that was asked for, and nothing is celebrated outside it.
  claim result.days == dates.dates_of(year)
  claim every day: Date { result.days.has(day) == (day.year == year) }
  claim every placement in result.placements {
    if placement.day() is some(day) { day.year == year }
  }

  // Whatever is edited or decided, no day is left with nothing to celebrate.
  claim every day in result.days {
    any placement in result.placements { placement.day() == day }
  }

  // Every observance in the book gets a fate, and is judged as the book describes it.
  claim every id, observance in book.observances {
    any placement in result.placements { stands_for(placement.entry, book, id, observance, year) }
  }

  // So does every day of the seasons.
  claim every day in result.days {
    any placement in result.placements { anchors(placement.entry, book, day, year) }
  }

  // Nothing else gets a fate, and nothing gets two.
  claim every placement in result.placements { is_from_book(placement.entry, book, year) }
  claim result.placements.all_distinct(placement => placement.entry.id)

  days = dates.dates_of(year)
  of_seasons = days.map(day => season_entry(book, day, year))
  all = of_seasons + observance_entries(book, year)
  prove all.all_distinct(entry => entry.id)
  settled = ordo.settle(days, all)
  prove settled.placements.map(it => it.entry).all_distinct(entry => entry.id)

  // Each day has an entry of the season, which only leaves it if something else has the day.
  prove every day in days {
    any placement in settled.placements { anchors(placement.entry, book, day, year) }
  }

  settled
}

// The diocese's come first, so they're proposed in a tie with the parish's.
fn observance_entries(book: Book, year: Year) -> List<Entry> {
  claim every id, observance in book.observances {
    any entry in result { stands_for(entry, book, id, observance, year) }
  }

  claim every entry in result {
    entry.id is :observance(_) and is_from_book(entry, book, year)
  }

  claim result.all_distinct(entry => entry.id)

  var found = book.observances.map((id, observance) => observance_entry(book, id, observance, year))
  found.sort_by(entry => Int(entry.source))
  found
}

fn observance_entry(book: Book, id: Int, observance: Observance, year: Year) -> Entry {
  claim stands_for(result, book, id, observance, year)

  date = observance.when.date_in(year)
  level = book.level_of(observance.rank_id)
  Entry {
    id: :observance(id),
    name: observance.name,
    source: observance.calendar,
    color: observance.color,
    date,
    rank: book.ranks[level],
    level,
    rule: observance.own_rule else book.ranks[level].rule,
    ruling: if date is some(day) { book.ruling(:observance(id), day) } else { none },
  }
}

// Whatever the table says, a day of the season is never optional, and a plain weekday never moves.
fn season_entry(book: Book, date: Date, year: Year) -> Entry {
  claim anchors(result, book, date, year)

  day = seasons.season_day(date, year)
  level = book.level_of(day.rank.id())
  rank = book.ranks[level]
  Entry {
    id: :season(date),
    name: day.name,
    source: :season,
    color: day.color,
    date,
    rank,
    level,
    rule: if rank.rule.transfers() and not day.is_plain_weekday() { rank.rule } else { :omit },
    is_plain_weekday: day.is_plain_weekday(),
    ruling: book.ruling(:season(date), date),
  }
}
