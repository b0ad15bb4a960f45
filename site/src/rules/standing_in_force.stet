// Which standing overrides hold, lapse or give way in one year. They're laid over that year's
// entries, which come with their one-year rulings.
import time { Date }
import ./book { Rival }
import ./dates { Year }
import ./entries { Entry, Lapse }
import ./promises
import ./ranks { Standard }
import ./seasons
import ./standing_promises {
  holds_on, holds_rightly, is_kept, lapse_is_marked, last_holds, one_each,
}
import ./standing_years { Standing }

// `standing` has those that apply in the entries' year, in the order that they were recorded.
pub fn lay_over(entries: [Entry], standing: [Standing]) -> List<Entry> {
  claim result.size == entries.size
    and every at, it in result { is_laid_over(it, entries[at]) or not are_bare(entries) }

  claim if are_bare(entries) { standing_promises.are_kept(result, standing) }

  claim if are_bare(entries) and promises.no_picks_clash(entries) {
    promises.no_picks_clash(result)
  }

  laid = entries.map(entry => with_standing(entry, entries, standing))

  prove every it in laid {
    if are_bare(entries) { is_kept(it, laid, standing) }
  } by {
    standing_promises.kept_in_mirror(it, entries, laid, standing)
  }

  laid
}

fn with_standing(entry: Entry, entries: [Entry], standing: [Standing]) -> Entry {
  claim if are_bare(entries) and entries.has(entry) {
    is_laid_over(result, entry) and is_kept(result, entries, standing)
  }

  own = standing.find_last_where(it => it.is_for(entry.id, :override)) else return entry
  day = entries.filter(it => it.date == entry.date)
  laid = judge(entry, own, day, standing)
  prove if are_bare(entries) and entries.has(entry) { is_kept(laid, entries, standing) } by {
    prove are_bare(day)
    standing_promises.kept_in_mirror(laid, day, entries, standing)
  }

  laid
}

// `own` is the place of the entry's override in `standing`, and `day` has all of its date.
fn judge(entry: Entry, own: Size, day: [Entry], standing: [Standing]) -> Entry {
  proved require own < standing.size and standing[own].is_for(entry.id, :override)
  proved require every it in day { it.date == entry.date }
  spec is_sound = are_bare(day) and day.has(entry)
  claim if is_sound { is_laid_over(result, entry) }
  claim if is_sound { holds_rightly(result, day, standing) }
  claim if is_sound and one_each(standing) { last_holds(result, day, standing) }
  claim if is_sound and one_each(standing) { lapse_is_marked(result, day, standing) }
  claim if is_sound and result.since is not none { last_to_hold(entry.date, day, standing) == own }

  if not is_called_on(entry, day) { return entry }
  override = standing[own]
  uncovered = uncovered_by(override, entry, day)
  if not uncovered.is_empty() {
    lapse = Lapse { term: :standing, unapproved: uncovered.map(it => it.id) }
    return Entry { ..entry, lapses: entry.lapses + [lapse] }
  }

  if last_to_hold(entry.date, day, standing) != own { return entry }
  Entry { ..entry, ruling: override.ruling, since: override.first }
}

fn last_to_hold(date: Date?, day: [Entry], standing: [Standing]) -> Size? {
  spec is_sound = are_bare(day) and every it in day { it.date == date }
  claim if is_sound and result is some(last) {
    last < standing.size and holds_on(standing[last], date, day)
  }

  claim every at, it in standing {
    if is_sound and holds_on(it, date, day) { result is some(last) and at <= last }
  }

  standing.find_last_where(
    it => day.any(entry => entry.date == date and would_hold(it, entry, day))
  )
}

// Something outranks the entry on its date, and no decision for this year goes first.
fn is_called_on(entry: Entry, day: [Entry]) -> Bool {
  entry.date is not none
    and entry.requested_date() is none
    and day.any(other => other.outranks(entry))
    and not day.any(other => other.is_overriding())
}

fn would_hold(override: Standing, entry: Entry, day: [Entry]) -> Bool {
  claim if are_bare(day) and day.all(it => it.date == entry.date) {
    result == standing_promises.would_hold(override, entry, day)
  }

  override.is_for(entry.id, :override)
    and is_called_on(entry, day)
    and uncovered_by(override, entry, day).is_empty()
}

fn uncovered_by(override: Standing, entry: Entry, day: [Entry]) -> List<Entry> {
  day.filter(other => other.outranks(entry) and not is_covered(other, override))
}

fn is_covered(other: Entry, override: Standing) -> Bool {
  claim result == standing_promises.covers(override, other)

  override.against.any(it => covers(it, other))
}

fn covers(approved: Rival, other: Entry) -> Bool {
  approved.rank_id == other.rank.id and match (approved.entry, other.id) {
    (:season(date), :season(_)) => stands_for_its_rank(approved) or name_of(date) == other.name
    else => approved.entry == other.id
  }
}

fn stands_for_its_rank(approved: Rival) -> Bool {
  [Standard.sunday, :major_weekday, :weekday].any(rank => rank.id() == approved.rank_id)
}

fn name_of(date: Date) -> Text? { seasons.season_day(date, try Year.of(date.year)).name }

pub spec fn is_bare(entry: Entry) -> Bool {
  entry.since is none and entry.lapses.all(it => it.term != :standing)
}

pub spec fn are_bare(entries: [Entry]) -> Bool {
  entries.all_distinct(it => it.id) and every it in entries { is_bare(it) }
}

// Nothing else about the entry changes, and a standing override only takes the place of a choice.
pub spec fn is_laid_over(now: Entry, was: Entry) -> Bool {
  now == Entry { ..was, ruling: now.ruling, since: now.since, lapses: now.lapses }
    and promises.unapproved(now, :one_year) == promises.unapproved(was, :one_year)
    and if now.since is none {
      now.ruling == was.ruling
    } else {
      now.date is not none
        and now.ruling is some(:overriding(_))
        and was.ruling is not some(:overriding(_)) | some(:moved(_, _))
    }
}
