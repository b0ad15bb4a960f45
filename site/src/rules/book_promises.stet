// What the book's edits promise. It's written apart from them, so that one slip can't change both.
part of book

// Nothing differs, except that a decision which lacked `against` may have gained it.
spec fn has_all_of(book: Book, saved: Book) -> Bool {
  book == Book { ..saved, decisions: book.decisions }
    and book.decisions.size == saved.decisions.size
    and every at, was in saved.decisions {
      now = book.decisions[at]
      now == Decision { ..was, against: now.against } and (was.against is none or now == was)
    }
}

// No observance is lost or altered, unless it was just as it had been seen.
spec fn only_touches(seen: Seen?, was: Book, now: Book) -> Bool {
  every id, observance in was.observances {
    now.observances.get(id) == observance or seen == Seen { id, observance }
  }
}

// Just these observances go, with just the decisions about them.
spec fn only_removes(ids: [Int], was: Book, now: Book) -> Bool {
  observances_gone = every id: Int {
    now.observances.get(id) == (if ids.has(id) { none } else { was.observances.get(id) })
  }

  decisions_gone = every it: Decision {
    now.decisions.has(it)
      == (was.decisions.has(it) and not (it.entry is :observance(id) and ids.has(id)))
  }

  observances_gone
    and decisions_gone
    and now.standing == was.standing.filter(it => not ids.has(it.observance))
    and identical(now, Book {
      ..was,
      observances: now.observances,
      decisions: now.decisions,
      standing: now.standing,
    })
}

// The other calendar is as it was, and a decision only goes if its observance does.
spec fn only_changes(calendar: Calendar, was: Book, now: Book) -> Bool {
  none_lost = every id, it in was.observances {
    it.calendar == calendar or now.observances.get(id) == it
  }

  none_added = every id, it in now.observances {
    it.calendar == calendar or was.observances.get(id) == it
  }

  decisions_kept = every it in was.decisions {
    now.decisions.has(it)
      or (it.entry is :observance(id) and was.observances.has(id) and not now.observances.has(id))
  }

  standing_kept = every it in was.standing {
    now.standing.has(it)
      != (was.observances.has(it.observance) and not now.observances.has(it.observance))
  }

  none_lost
    and none_added
    and decisions_kept
    and standing_kept
    and now.standing.all(it => was.standing.has(it))
    and now.decisions.all(it => was.decisions.has(it))
    and now.ranks == was.ranks
    and now.notes == was.notes
    and now.parish == was.parish
    and now.diocese == was.diocese
}

// A row has its name and date, and can't be meant for a twin.
spec fn is_still_listed(id: Int, it: Observance, book: Book, rows: [Observance]) -> Bool {
  is_listed = any row in rows { reads_the_same(row, it) }
  is_listed and every other, twin in book.observances {
    other == id or twin.calendar != it.calendar or not reads_the_same(twin, it)
  }
}

// They have one date, and one name to a reader, whatever its capitals or the bytes of its accents.
spec fn reads_the_same(one: Observance, other: Observance) -> Bool {
  one.when == other.when and unicode.name_key(one.name) == unicode.name_key(other.name)
}

// A new observance is just its row, and one that stays is its row in each column that the file has.
spec fn is_read_from(
  row: Observance,
  columns: Columns,
  id: Int,
  it: Observance,
  was: Book,
) -> Bool {
  if not was.observances.has(id) { return it == row }
  it == Observance { ..row, color: it.color, own_rule: it.own_rule }
    and (not columns.has_color or it.color == row.color)
    and (not columns.has_rule or it.own_rule == row.own_rule)
}

// Only what the file has a column for has changed.
spec fn only_differs_in(columns: Columns, was: Observance, now: Observance) -> Bool {
  now == Observance {
    ..was,
    name: now.name,
    when: now.when,
    rank_id: now.rank_id,
    color: if columns.has_color { now.color } else { was.color },
    own_rule: if columns.has_rule { now.own_rule } else { was.own_rule },
  }
}

// The book has this celebration on this date, under this rank.
pub spec fn Book.is_on(self, rival: Rival, date: Date) -> Bool {
  year = Year.of(date.year) else return false
  match rival.entry {
    :season(day) => day == date and rival.rank_id == seasons.season_day(date, year).rank.id()
    :observance(id) => @observances.get(id) is some(it)
      and it.when.date_in(year) == date
      and it.rank_id == rival.rank_id
  }
}

// What it takes for an edit to leave a year as it was. year.stet proves that books which are alike
// give every entry the same fate.
pub spec fn settle_alike(one: Book, other: Book, year: Year) -> Bool {
  identical(one.ranks, other.ranks)
    and identical(one.observances, other.observances)
    and identical(one.overrides_in(year), other.overrides_in(year))
    and every date: Date {
      every entry: EntryId {
        date.year != year
          or identical(
            rulings_on(one.decisions, entry, date),
            rulings_on(other.decisions, entry, date),
          )
      }
    }
}

pub spec fn keeps_earlier_years(was: Book, now: Book, year: Year) -> Bool {
  are_settled_alike = every earlier: Year { earlier >= year or settle_alike(was, now, earlier) }
  are_settled_alike and every date: Date {
    every entry: EntryId {
      date.year >= year or now.commemorates(entry, date) == was.commemorates(entry, date)
    }
  }
}

spec fn only_changes_standing(which: Standing, was: Book, now: Book) -> Bool {
  others_kept = every it in was.standing { it == which or now.standing.has(it) }
  others_kept and identical(now, Book { ..was, standing: now.standing })
}

// Every other question and answer is still there, and the rest of the book is as it was.
spec fn only_changes_note(year: Year, question: Str, was: Book, now: Book) -> Bool {
  others_kept = every note in was.notes {
    (note.year == year and note.question == question) or now.notes.has(note)
  }

  others_kept and identical(now, Book { ..was, notes: now.notes })
}

// The rest is what the steps of `replace_calendar` hand on to each other.

// Each is in the book as it was seen, and no two are the same observance.
spec fn are_current(all: [Seen?], book: Book) -> Bool {
  every i in 0..all.size {
    if all[i] is some(seen) {
      book.observances.get(seen.id) == seen.observance and every j in 0..i { all[j]?.id != seen.id }
    }
  }
}

// Each of the calendar's observances is either taken by one row, or leaving. One that's still
// listed is only taken by its own row, and only leaving until that row is reached.
spec fn are_matched(matches: Matches, calendar: Calendar, rows: [Observance], book: Book) -> Bool {
  (taken, leaving) = (matches.predecessors, matches.leaving)
  are_taken_rightly = every at in 0..taken.size {
    if taken[at] is some(seen) {
      seen.observance.calendar == calendar
        and not leaving.has(seen.id)
        and (reads_the_same(rows[at], seen.observance)
          or not is_still_listed(seen.id, seen.observance, book, rows))
    }
  }

  are_leaving_rightly = every id in leaving {
    book.observances.get(id) is some(it)
      and it.calendar == calendar
      and not is_still_listed(id, it, book, rows[..taken.size])
  }

  none_missed = every id, it in book.observances {
    it.calendar != calendar or leaving.has(id) or any at in 0..taken.size { taken[at]?.id == id }
  }

  are_current(taken, book)
    and leaving.all_distinct(id => id)
    and are_taken_rightly
    and are_leaving_rightly
    and none_missed
}

// Each row is saved over its predecessor, or under a new id, and nothing else has changed.
spec fn has_saved(
  rows: [Observance],
  predecessors: [Seen?],
  columns: Columns,
  was: Book,
  now: Book,
) -> Bool {
  has_each_row = every at, row in rows {
    if predecessors[at] is some(seen) {
      now.observances.get(seen.id) is some(it)
        and is_read_from(row, columns, seen.id, it, was)
        and (columns.has_color or it.color == seen.observance.color)
        and (columns.has_rule or it.own_rule == seen.observance.own_rule)
    } else {
      any id, it in now.observances { it == row and not was.observances.has(id) }
    }
  }

  others_kept = every id, it in was.observances {
    now.observances.get(id) == it or any at in 0..rows.size { predecessors[at]?.id == id }
  }

  none_added = every id, it in now.observances { was.observances.has(id) or rows.has(it) }
  has_each_row
    and others_kept
    and none_added
    and identical(now, Book { ..was, observances: now.observances, next_id: now.next_id })
}
