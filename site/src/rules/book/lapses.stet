// What an override is approved against, and whether a one-year one has lapsed since.
part of book

// All that belongs to this date and outranks the entry, even if it's optional or has moved away.
pub fn Book.rivals_above(self, entry: EntryId, date: Date) -> List<Rival> {
  claim every rank_id: Int {
    every rival: Rival {
      if @is_on(Rival { entry, rank_id }, date) {
        result.has(rival) == (@is_on(rival, date) and @level_of(rival.rank_id) < @level_of(rank_id))
      }
    }
  }

  year = Year.of(date.year) else return []
  level = @level_of(match entry {
    :season(_) => seasons.season_day(date, year).rank.id()
    :observance(id) => @observances.get(id)?.rank_id else return []
  })

  @all_on(date, year).filter(it => @level_of(it.rank_id) < level)
}

fn Book.all_on(self, date: Date, year: Year) -> List<Rival> {
  proved require date.year == year
  claim every rival: Rival { result.has(rival) == @is_on(rival, date) }

  season = Rival { entry: :season(date), rank_id: seasons.season_day(date, year).rank.id() }
  var all: List<Rival> = [season]
  for id, it in @observances {
    invariant every rival: Rival {
      all.has(rival)
        == (@is_on(rival, date) and not (rival.entry is :observance(later) and _rest.has(later)))
    }

    if it.when.date_in(year) == date {
      all.push(Rival { entry: :observance(id), rank_id: it.rank_id })
    }
  }

  all
}

pub fn Book.uncovered_by(self, override: Decision) -> List<Rival> {
  @rivals_above(override.entry, override.date)
    .filter(rival => not (override.against is some(approved) and approved.has(rival)))
}

pub fn Book.has_lapsed(self, decision: Decision) -> Bool {
  decision.ruling is :overriding(_) and not @uncovered_by(decision).is_empty()
}

// If this entry has an override, these are what outrank it and weren't approved against.
pub fn Book.unapproved(self, entry: EntryId, date: Date) -> List<EntryId> {
  claim every it in @decisions {
    if are_consistent(@decisions) and it.is_about(entry, date) and it.ruling is :overriding(_) {
      result == @uncovered_by(it).map(rival => rival.entry)
    }
  }

  rulings = rulings_on(@decisions, entry, date)
  override = rulings.first_where(it => it.ruling is :overriding(_)) else return []
  @uncovered_by(override).map(rival => rival.entry)
}
