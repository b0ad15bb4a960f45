// Lays the book's two calendars over the seasons of one year, and settles them.
import time { Date }
import ./book { Book, Observance, are_consistent, settle_alike }
import ./dates { Year }
import ./entries { Entry, EntryId, Lapse }
import ./ordo { Ordo, Placement }
import ./promises
import ./seasons
import ./standing_in_force { is_bare }
import ./standing_promises
import ./year_promises { anchors, is_from_book, stands_for }

pub fn settle_year(book: Book, year: Year) -> Ordo {
  // The days are those of the year that was asked for, and nothing is celebrated outside it.
  claim result.days == dates.dates_of(year)
  claim every day: Date { result.days.has(day) == (day.year == year) }
  claim every placement in result.placements {
    if placement.day() is some(day) { day.year == year }
  }

  // Whatever is edited or decided, no day is left with nothing to celebrate.
  claim every day in result.days {
    any placement in result.placements { placement.day() == day }
  }

  // Every observance in the book gets a fate, and is judged as the book describes it.
  claim every id, observance in book.observances {
    any placement in result.placements { stands_for(placement.entry, book, id, observance, year) }
  }

  // So does every day of the seasons.
  claim every day in result.days {
    any placement in result.placements { anchors(placement.entry, book, day, year) }
  }

  // Nothing else gets a fate, and nothing gets two.
  claim every placement in result.placements { is_from_book(placement.entry, book, year) }
  claim result.placements.all_distinct(placement => placement.entry.id)

  // What's been decided is done.
  claim promises.ties_are_broken_in_order(result.placements)
  claim if are_consistent(book.decisions) {
    year_promises.picks_have_their_day(result.placements, book)
  }

  // An override goes no further than its approval, and the year shows each one that has lapsed.
  claim year_promises.overrides_beat_only_what_was_approved(result.placements, book)
  claim if are_consistent(book.decisions) {
    year_promises.lapses_are_marked(result.placements, book)
  }

  // The year's standing overrides hold, lapse and give way as they should.
  claim standing_promises.are_kept(result.placements.map(it => it.entry), book.overrides_in(year))

  // What she wants commemorated is what the book says.
  claim every it in result.placements {
    result.to_commemorate.has(it.entry.id)
      == (it.entry.date is some(date) and book.commemorates(it.entry.id, date))
  }

  days = dates.dates_of(year)
  var settled = ordo.settle(days, entries_of(book, days, year))
  prove settled.placements.map(it => it.entry).all_distinct(entry => entry.id)

  // Each day has an entry of the season, which only leaves it if something else has the day.
  prove every day in days {
    any placement in settled.placements { anchors(placement.entry, book, day, year) }
  }

  prove standing_promises.are_kept(
    settled.placements.map(it => it.entry),
    book.overrides_in(year),
  ) by {
    standing_promises.kept_in_any_order(
      entries_of(book, days, year),
      settled.placements.map(it => it.entry),
      book.overrides_in(year),
    )
  }

  proof year_promises.picks_are_the_books(settled, book, year)
  settled.to_commemorate = to_commemorate(book, settled.placements)
  settled
}

fn to_commemorate(book: Book, all: [Placement]) -> List<EntryId> {
  proved require all.all_distinct(it => it.entry.id)
  claim every it in all {
    result.has(it.entry.id)
      == (it.entry.date is some(date) and book.commemorates(it.entry.id, date))
  }

  wanted = all.filter(it => it.entry.date is some(date) and book.commemorates(it.entry.id, date))
  wanted.map(it => it.entry.id)
}

// One entry for each day and each observance, with the standing overrides laid over them.
fn entries_of(book: Book, days: [Date], year: Year) -> List<Entry> {
  proved require days.all_distinct(day => day) and every day in days { day.year == year }
  claim are_the_years(result, book, days, year)
  claim standing_promises.are_kept(result, book.overrides_in(year))

  bare = bare_entries(book, days, year)
  proof bare_entries_are_the_years(book, days, year)
  standing = book.overrides_in(year)
  laid = standing_in_force.lay_over(bare, standing)
  prove every at, it in laid { standing_in_force.is_laid_over(it, bare[at]) }
  prove every it in laid { year_promises.ruling_is_recorded(it, book) }
  prove every at, it in bare {
    every day in days {
      if anchors(it, book, day, year) { anchors(laid[at], book, day, year) }
    }
  }

  prove every at, it in bare {
    every id, observance in book.observances {
      if stands_for(it, book, id, observance, year) {
        stands_for(laid[at], book, id, observance, year)
      }
    }
  }

  prove promises.in_order_of_seniority(laid)
  laid
}

// These have only their one-year rulings. The seasons come first and the parish last, which is the
// order in which a tie is proposed.
fn bare_entries(book: Book, days: [Date], year: Year) -> List<Entry> {
  of_seasons = days.map(day => season_entry(book, day, year))
  of_calendars = book.observances.map((id, it) => observance_entry(book, id, it, year))
  of_seasons + of_calendars.sorted_by(entry => Int(entry.source))
}

fn observance_entry(book: Book, id: Int, observance: Observance, year: Year) -> Entry {
  claim stands_for(result, book, id, observance, year) and is_bare(result)

  date = observance.when.date_in(year)
  level = book.level_of(observance.rank_id)
  Entry {
    id: :observance(id),
    name: observance.name,
    source: observance.calendar,
    color: observance.color,
    date,
    is_past_december: date is none and observance.when.can_run_past_december(),
    rank: book.ranks[level],
    level,
    rule: observance.own_rule else book.ranks[level].rule,
    ruling: if date is some(day) { book.ruling(:observance(id), day) } else { none },
    lapses: if date is some(day) { one_year_lapses(book, :observance(id), day) } else { [] },
  }
}

// Whatever the table says, a day of the season is never optional, and a plain weekday never moves.
fn season_entry(book: Book, date: Date, year: Year) -> Entry {
  claim anchors(result, book, date, year) and is_bare(result)

  day = seasons.season_day(date, year)
  level = book.level_of(day.rank.id())
  rank = book.ranks[level]
  Entry {
    id: :season(date),
    name: day.name,
    source: :season,
    color: day.color,
    date,
    rank,
    level,
    rule: if rank.rule.transfers() and not day.is_plain_weekday() { rank.rule } else { :omit },
    is_plain_weekday: day.is_plain_weekday(),
    ruling: book.ruling(:season(date), date),
    lapses: one_year_lapses(book, :season(date), date),
  }
}

fn one_year_lapses(book: Book, entry: EntryId, date: Date) -> List<Lapse> {
  unapproved = book.unapproved(entry, date)
  if unapproved.is_empty() { [] } else { [Lapse { term: :one_year, unapproved }] }
}

// The rest is for the proofs.

// There's one for each day and each observance, and they're fit to be settled.
spec fn are_the_years(all: [Entry], book: Book, days: [Date], year: Year) -> Bool {
  has_seasons = every day in days {
    any entry in all { anchors(entry, book, day, year) }
  }

  has_observances = every id, observance in book.observances {
    any entry in all { stands_for(entry, book, id, observance, year) }
  }

  has_no_others = every entry in all { is_from_book(entry, book, year) }
  has_seasons
    and has_observances
    and has_no_others
    and all.all_distinct(entry => entry.id)
    and promises.in_order_of_seniority(all)
    and if are_consistent(book.decisions) { promises.no_picks_clash(all) }
}

// This isn't a claim of `bare_entries`, since one there hides its body from the prover, and
// `alike_books_settle_alike` has to see what it's made from.
proof fn bare_entries_are_the_years(book: Book, days: [Date], year: Year) {
  require days.all_distinct(day => day) and every day in days { day.year == year }
  require bare_entries(book, days, year) returns _
  claim are_the_years(bare_entries(book, days, year), book, days, year)
  claim every entry in bare_entries(book, days, year) { is_bare(entry) }

  all = bare_entries(book, days, year)
  (of_seasons, of_calendars) = (all[..days.size], all[days.size..])
  prove every i, entry in of_seasons { anchors(entry, book, days[i], year) }
  prove of_seasons.all_distinct(entry => entry.id)
  prove every id, observance in book.observances {
    any entry in of_calendars { stands_for(entry, book, id, observance, year) }
  }

  prove every entry in of_calendars {
    entry.id is :observance(_) and is_from_book(entry, book, year) and is_bare(entry)
  }

  prove of_calendars.all_distinct(entry => entry.id)
  prove promises.in_order_of_seniority(of_calendars)
  prove all.all_distinct(entry => entry.id)
  prove every entry in all { year_promises.ruling_is_recorded(entry, book) }
}

// The book's edits claim that they leave a year's books alike, and so they change none of its
// fates.
pub proof fn alike_books_settle_alike(one: Book, other: Book, year: Year) {
  require settle_alike(one, other, year)

  // Like every claim, this says nothing of a call that panics.
  require every id, it in one.observances {
    observance_entry(one, id, it, year) returns _
      and observance_entry(other, id, it, year) returns _
  }

  claim settle_year(one, year).placements == settle_year(other, year).placements

  days = dates.dates_of(year)
  prove every day in days {
    identical(season_entry(one, day, year), season_entry(other, day, year))
  } by {
    rulings_are_alike(one, other, year, :season(day), day)
  }

  prove every id, it in one.observances {
    identical(observance_entry(one, id, it, year), observance_entry(other, id, it, year))
  } by {
    if it.when.date_in(year) is some(day) {
      rulings_are_alike(one, other, year, :observance(id), day)
    }
  }

  prove identical(bare_entries(one, days, year), bare_entries(other, days, year))
}

proof fn rulings_are_alike(one: Book, other: Book, year: Year, entry: EntryId, date: Date) {
  require settle_alike(one, other, year) and date.year == year
  claim one.ruling(entry, date) == other.ruling(entry, date)
  claim identical(one.unapproved(entry, date), other.unapproved(entry, date))
}
