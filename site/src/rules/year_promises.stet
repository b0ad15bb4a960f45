// What ties a settled year to the book that it came from. The claims in promises.stet take each
// entry at its word, and these say that its word is the book's.
import time { Date }
import ./book { Book, Decision, Observance, Rival, are_consistent }
import ./dates { Year }
import ./entries { Entry }
import ./ordo { Ordo, Placement }
import ./promises { unapproved }
import ./seasons
import ./standing_promises

// The entry is a day of this year's seasons, or an observance that's in the book.
pub spec fn is_from_book(entry: Entry, book: Book, year: Year) -> Bool {
  match entry.id {
    :season(day) => day.year == year and anchors(entry, book, day, year)
    :observance(id) =>
      book.observances.get(id) is some(observance) and stands_for(entry, book, id, observance, year)
  }
}

pub spec fn stands_for(
  entry: Entry,
  book: Book,
  id: Int,
  observance: Observance,
  year: Year,
) -> Bool {
  entry.id == :observance(id)
    and entry.name == observance.name
    and entry.source == observance.calendar
    and entry.color == observance.color
    and entry.date == observance.when.date_in(year)
    and not entry.is_plain_weekday
    and entry.rank.id == observance.rank_id
    and book.ranks.get(entry.level) == entry.rank
    and entry.rule == (observance.own_rule else entry.rank.rule)
    and ruling_is_recorded(entry, book)
}

// The entry is the season's own for this day. Only the two ranks of weekday are plain, and no
// Sunday is.
pub spec fn anchors(entry: Entry, book: Book, day: Date, year: Year) -> Bool {
  season = seasons.season_day(day, year)
  moves = entry.rank.rule is :later | :earlier | :nearest and not entry.is_plain_weekday
  entry.id == :season(day)
    and entry.name == season.name
    and entry.source == :season
    and entry.color == season.color
    and entry.date == day
    and entry.is_plain_weekday == (season.rank is :weekday | :major_weekday)
    and not (entry.is_plain_weekday and day.weekday() == 7)
    and entry.rank.id == season.rank.id()
    and book.ranks.get(entry.level) == entry.rank
    and entry.rule == (if moves { entry.rank.rule } else { :omit })
    and ruling_is_recorded(entry, book)
}

// An entry has the ruling that's in force for it, on its date in this year. A standing override
// can take the place of a choice, and standing_promises.stet says when.
pub spec fn ruling_is_recorded(entry: Entry, book: Book) -> Bool {
  date = entry.date else return entry.ruling is none and unapproved(entry, :one_year).is_empty()
  has_its_ruling = if entry.since is none {
    entry.ruling == book.ruling(entry.id, date)
  } else {
    entry.ruling is some(:overriding(_)) and book.ruling(entry.id, date) is none | some(:chosen)
  }

  has_its_ruling and unapproved(entry, :one_year) == book.unapproved(entry.id, date)
}

// A lower rank displaces a higher one only by an override that was recorded against that very
// celebration, under the rank that it has now.
pub spec fn overrides_beat_only_what_was_approved(all: [Placement], book: Book) -> Bool {
  every lower in all {
    every higher in all {
      if lower.day() is some(day)
          and higher.entry.date == day
          and higher.entry.level < lower.entry.level
          and not promises.stood_aside(higher) {
        has_approval = any decision in book.decisions {
          is_override_for(decision, lower.entry)
            and decision.date == day
            and covers(decision, higher.entry)
        }

        has_approval or has_standing_approval(lower.entry, higher.entry, day.year, book)
      }
    }
  }
}

spec fn has_standing_approval(lower: Entry, higher: Entry, year: Int, book: Book) -> Bool {
  opaque
  any it in book.standing {
    standing_promises.is_override_for(it, lower)
      and it.first <= year <= (it.last else year)
      and not it.skips.any(skipped => skipped == year)
      and standing_promises.covers(it, higher)
  }
}

// Each override that has lapsed is marked, with all of its causes and nothing else.
pub spec fn lapses_are_marked(all: [Placement], book: Book) -> Bool {
  every decision in book.decisions {
    every own in all {
      if is_override_for(decision, own.entry) {
        every other in all {
          unapproved(own.entry, :one_year).has(other.entry.id)
            == lapses(other.entry, decision, own.entry)
        }
      }
    }
  }
}

spec fn is_override_for(decision: Decision, entry: Entry) -> Bool {
  decision.ruling is :overriding(_) and decision.entry == entry.id and decision.date == entry.date
}

spec fn covers(override: Decision, other: Entry) -> Bool {
  override.against is some(approved) and approved.has(as_rival(other))
}

// Whether `other` makes the override for `own` lapse.
spec fn lapses(other: Entry, override: Decision, own: Entry) -> Bool {
  other.date == own.date and other.level < own.level and not covers(override, other)
}

// What the book has an override for is kept, unless that has lapsed or it has since been moved by
// hand. So is what's chosen, unless a higher rank or an override has the day.
pub spec fn picks_have_their_day(all: [Placement], book: Book) -> Bool {
  every decision in book.decisions {
    every placement in all {
      if placement.entry.id == decision.entry and placement.entry.date == decision.date {
        match decision.ruling {
          :overriding(_) => placement.fate == :kept
            or placement.entry.ruling is some(:moved(_, _))
            or any other in all { lapses(other.entry, decision, placement.entry) }
          :chosen => placement.fate == :kept or any holder in all {
            holder.day() == decision.date and promises.beats_a_choice(holder.entry, placement.entry)
          }
          :moved(_, _) => placement.entry.ruling == decision.ruling
          :commemorated => true
        }
      }
    }
  }
}

// The year has an entry for all that's in the book, and for nothing else.
spec fn is_whole(all: [Placement], book: Book, year: Year) -> Bool {
  has_observances = every id, observance in book.observances {
    any it in all { stands_for(it.entry, book, id, observance, year) }
  }

  has_seasons = every day: Date {
    if day.year == year {
      any it in all { anchors(it.entry, book, day, year) }
    }
  }

  has_observances and has_seasons and every it in all { is_from_book(it.entry, book, year) }
}

spec fn as_rival(entry: Entry) -> Rival { Rival { entry: entry.id, rank_id: entry.rank.id } }

// What the book finds above an entry is just what outranks it on its date in the settled year.
spec fn rivals_agree(all: [Placement], own: Entry, book: Book) -> Bool {
  date = own.date else return true
  none_added = every rival in book.rivals_above(own.id, date) {
    any other in all { as_rival(other.entry) == rival }
  }

  none_added and every other in all {
    book.rivals_above(own.id, date).has(as_rival(other.entry))
      == (other.entry.date == date and other.entry.level < own.level)
  }
}

proof fn rivals_are_the_years(all: [Placement], own: Entry, book: Book, year: Year) {
  require is_whole(all, book, year) and is_from_book(own, book, year)
  claim rivals_agree(all, own, book)

  date = own.date else return
  prove date.year == year
  prove book.is_on(as_rival(own), date) and book.level_of(own.rank.id) == own.level
  prove every it in all { book.level_of(it.entry.rank.id) == it.entry.level }
  prove every it in all {
    book.is_on(as_rival(it.entry), date) == (it.entry.date == date)
  }

  prove every rival: Rival {
    if book.is_on(rival, date) {
      any it in all { as_rival(it.entry) == rival }
    }
  }
}

// So the book finds that an override has lapsed just if the year shows a cause.
spec fn lapse_agrees(all: [Placement], decision: Decision, own: Entry, book: Book) -> Bool {
  if not is_override_for(decision, own) { return true }
  has_cause = any other in all { lapses(other.entry, decision, own) }
  book.has_lapsed(decision) == has_cause
    and if are_consistent(book.decisions) {
      every other in all {
        unapproved(own, :one_year).has(other.entry.id) == lapses(other.entry, decision, own)
      }
    }
}

proof fn lapse_is_the_years(
  all: [Placement],
  decision: Decision,
  own: Entry,
  book: Book,
  year: Year,
) {
  require is_whole(all, book, year) and all.all_distinct(it => it.entry.id)
  require is_from_book(own, book, year) and book.decisions.has(decision)
  claim lapse_agrees(all, decision, own, book)

  if not is_override_for(decision, own) { return }
  rivals_are_the_years(all, own, book, year)
  causes = book.uncovered_by(decision)
  prove every rival in causes {
    any other in all {
      as_rival(other.entry) == rival and lapses(other.entry, decision, own)
    }
  }

  prove every other in all {
    causes.has(as_rival(other.entry)) == lapses(other.entry, decision, own)
  }

  prove book.has_lapsed(decision) == any other in all { lapses(other.entry, decision, own) }
  if not are_consistent(book.decisions) { return }
  prove unapproved(own, :one_year) == causes.map(rival => rival.entry)
}

proof fn standing_is_the_books(all: [Entry], own: Entry, higher: Entry, book: Book, year: Year) {
  require standing_promises.is_kept(own, all, book.overrides_in(year)) and own.since is not none
  require all.has(higher) and standing_promises.is_above(higher, own)
  claim has_standing_approval(own, higher, year, book)
}

// The promises that `settle` keeps of its entries are then true of the book's decisions.
pub proof fn picks_are_the_books(settled: Ordo, book: Book, year: Year) {
  require is_whole(settled.placements, book, year)
  require settled.placements.all_distinct(it => it.entry.id)
  require standing_promises.are_kept(
    settled.placements.map(it => it.entry),
    book.overrides_in(year),
  )
  claim overrides_beat_only_what_was_approved(settled.placements, book)
  claim if are_consistent(book.decisions) { lapses_are_marked(settled.placements, book) }
  claim if are_consistent(book.decisions) and promises.picks_are_carried_out(settled.placements) {
    picks_have_their_day(settled.placements, book)
  }

  all = settled.placements
  prove every it in all { ruling_is_recorded(it.entry, book) }
  prove every decision in book.decisions {
    every own in all { lapse_agrees(all, decision, own.entry, book) }
  } by {
    lapse_is_the_years(all, decision, own.entry, book, year)
  }

  prove every own in all {
    every higher in all {
      if own.entry.since is not none and standing_promises.is_above(higher.entry, own.entry) {
        has_standing_approval(own.entry, higher.entry, year, book)
      }
    }
  } by {
    standing_is_the_books(all.map(it => it.entry), own.entry, higher.entry, book, year)
  }

  // A feast never moves onto a higher rank's date, so an override only counts on its own.
  prove every lower in all {
    every higher in all {
      if lower.day() is some(day)
          and higher.entry.date == day
          and higher.entry.level < lower.entry.level {
        lower.fate == :kept
      }
    }
  }
}
