// Lays the book's two calendars over the seasons of one year, and settles them.
import time { Date }
import ./book { Book, Observance, are_consistent }
import ./dates { Year }
import ./entries { Entry }
import ./ordo { Ordo }
import ./promises
import ./seasons
import ./standing_overrides
import ./year_promises { anchors, is_from_book, stands_for }

pub fn settle_year(book: Book, year: Year) -> Ordo {
  // The days are those of the year that was asked for, and nothing is celebrated outside it.
  claim result.days == dates.dates_of(year)
  claim every day: Date { result.days.has(day) == (day.year == year) }
  claim every placement in result.placements {
    if placement.day() is some(day) { day.year == year }
  }

  // Whatever is edited or decided, no day is left with nothing to celebrate.
  claim every day in result.days {
    any placement in result.placements { placement.day() == day }
  }

  // Every observance in the book gets a fate, and is judged as the book describes it.
  claim every id, observance in book.observances {
    any placement in result.placements { stands_for(placement.entry, book, id, observance, year) }
  }

  // So does every day of the seasons.
  claim every day in result.days {
    any placement in result.placements { anchors(placement.entry, book, day, year) }
  }

  // Nothing else gets a fate, and nothing gets two.
  claim every placement in result.placements { is_from_book(placement.entry, book, year) }
  claim result.placements.all_distinct(placement => placement.entry.id)

  // What's been decided is done.
  claim promises.ties_are_broken_in_order(result.placements)
  claim if are_consistent(book.decisions) {
    year_promises.picks_have_their_day(result.placements, book)
  }

  // An override goes no further than its approval, and the year shows each one that has lapsed.
  claim year_promises.overrides_beat_only_what_was_approved(result.placements, book)
  claim if are_consistent(book.decisions) {
    year_promises.lapses_are_marked(result.placements, book)
  }

  days = dates.dates_of(year)
  entries = standing_overrides.lay_over(all_entries(book, days, year), book.standing_in(year))
  var settled = ordo.settle(days, entries)
  prove settled.placements.map(it => it.entry).all_distinct(entry => entry.id)

  // Each day has an entry of the season, which only leaves it if something else has the day.
  prove every day in days {
    any placement in settled.placements { anchors(placement.entry, book, day, year) }
  }

  proof year_promises.picks_are_the_books(settled, book, year)
  settled.to_commemorate = settled.placements
    .filter(it => it.entry.date is some(date) and book.commemorates(it.entry.id, date))
    .map(it => it.entry.id)
  settled
}

fn all_entries(book: Book, days: [Date], year: Year) -> List<Entry> {
  proved require days.all_distinct(day => day) and every day in days { day.year == year }
  claim every day in days {
    any entry in result { anchors(entry, book, day, year) }
  }

  claim every id, observance in book.observances {
    any entry in result { stands_for(entry, book, id, observance, year) }
  }

  claim every entry in result { is_from_book(entry, book, year) }
  claim result.all_distinct(entry => entry.id)
  claim promises.in_order_of_seniority(result)
  claim if are_consistent(book.decisions) { promises.no_picks_clash(result) }

  of_seasons = days.map(day => season_entry(book, day, year))
  prove every i, entry in of_seasons { anchors(entry, book, days[i], year) }
  prove of_seasons.all_distinct(entry => entry.id)
  all = of_seasons + observance_entries(book, year)
  prove all.all_distinct(entry => entry.id)
  prove every entry in all { year_promises.ruling_is_recorded(entry, book) }
  all
}

// The diocese's come first, so they're proposed in a tie with the parish's.
fn observance_entries(book: Book, year: Year) -> List<Entry> {
  claim every id, observance in book.observances {
    any entry in result { stands_for(entry, book, id, observance, year) }
  }

  claim every entry in result {
    entry.id is :observance(_) and is_from_book(entry, book, year)
  }

  claim result.all_distinct(entry => entry.id)
  claim promises.in_order_of_seniority(result)

  var found = book.observances.map((id, observance) => observance_entry(book, id, observance, year))
  found.sort_by(entry => Int(entry.source))
  found
}

fn observance_entry(book: Book, id: Int, observance: Observance, year: Year) -> Entry {
  claim stands_for(result, book, id, observance, year)

  date = observance.when.date_in(year)
  level = book.level_of(observance.rank_id)
  Entry {
    id: :observance(id),
    name: observance.name,
    source: observance.calendar,
    color: observance.color,
    date,
    rank: book.ranks[level],
    level,
    rule: observance.own_rule else book.ranks[level].rule,
    ruling: if date is some(day) { book.ruling(:observance(id), day) } else { none },
    unapproved: if date is some(day) { book.unapproved(:observance(id), day) } else { [] },
  }
}

// Whatever the table says, a day of the season is never optional, and a plain weekday never moves.
fn season_entry(book: Book, date: Date, year: Year) -> Entry {
  claim anchors(result, book, date, year)

  day = seasons.season_day(date, year)
  level = book.level_of(day.rank.id())
  rank = book.ranks[level]
  Entry {
    id: :season(date),
    name: day.name,
    source: :season,
    color: day.color,
    date,
    rank,
    level,
    rule: if rank.rule.transfers() and not day.is_plain_weekday() { rank.rule } else { :omit },
    is_plain_weekday: day.is_plain_weekday(),
    ruling: book.ruling(:season(date), date),
    unapproved: book.unapproved(:season(date), date),
  }
}
