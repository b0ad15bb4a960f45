// Lays the standing overrides over a year's entries, which come with their one-year rulings.
import time { Date }
import ./book { Rival }
import ./dates { Year }
import ./entries { Entry }
import ./ranks { Standard }
import ./seasons
import ./standing { Standing }

// `standing` has those that apply in the entries' year, in the order that they were recorded.
pub fn lay_over(entries: [Entry], standing: [Standing]) -> List<Entry> {
  entries.map(entry => with_standing(entry, entries, standing))
}

fn with_standing(entry: Entry, entries: [Entry], standing: [Standing]) -> Entry {
  own = standing.last_where(it => it.is_for(entry.id, :override)) else return entry
  day = entries.filter(it => it.date == entry.date)
  if not is_called_on(entry, day) { return entry }

  uncovered = uncovered_by(own, entry, day)
  if not uncovered.is_empty() {
    return Entry { ..entry, standing_unapproved: uncovered.map(it => it.id) }
  }

  last: read Standing? = standing.last_where(it => day.any(other => would_hold(it, other, day)))
  if last == own { Entry { ..entry, ruling: own.ruling, since: own.first } } else { entry }
}

// Something outranks the entry on its date, and no decision for this year goes first.
fn is_called_on(entry: Entry, day: [Entry]) -> Bool {
  entry.date is not none
    and entry.requested_date() is none
    and day.any(other => other.outranks(entry))
    and not day.any(other => other.is_overriding())
}

fn would_hold(override: Standing, entry: Entry, day: [Entry]) -> Bool {
  override.is_for(entry.id, :override)
    and is_called_on(entry, day)
    and uncovered_by(override, entry, day).is_empty()
}

fn uncovered_by(override: Standing, entry: Entry, day: [Entry]) -> List<Entry> {
  day.filter(other => other.outranks(entry) and not override.against.any(it => covers(it, other)))
}

fn covers(approved: Rival, other: Entry) -> Bool {
  approved.rank_id == other.rank.id and match (approved.entry, other.id) {
    (:season(date), :season(_)) => stands_for_its_rank(approved) or name_of(date) == other.name
    else => approved.entry == other.id
  }
}

fn stands_for_its_rank(approved: Rival) -> Bool {
  [Standard.sunday, :major_weekday, :weekday].any(rank => rank.id() == approved.rank_id)
}

fn name_of(date: Date) -> Text? { seasons.season_day(date, try Year.of(date.year)).name }
