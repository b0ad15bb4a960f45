// What a year promises of its standing overrides. These are written apart from the code that lays
// them over the year, so that one slip can't change both.
import time { Date }
import ./dates { Year }
import ./entries { Entry }
import ./promises { unapproved }
import ./ranks { Standard }
import ./seasons
import ./standing_years { Standing }

pub spec fn is_override_for(override: Standing, entry: Entry) -> Bool {
  override.ruling is :overriding(_) and entry.id == :observance(override.observance)
}

// It was approved against this observance under this rank, or against a day of the season with this
// rank and name. For three ranks, any name will do.
pub spec fn covers(override: Standing, other: Entry) -> Bool {
  any approved in override.against {
    approved.rank_id == other.rank.id and match approved.entry {
      :observance(_) => other.id == approved.entry
      :season(day) => other.id is :season(_)
        and (other.rank.id == Standard.sunday.id()
          or other.rank.id == Standard.major_weekday.id()
          or other.rank.id == Standard.weekday.id()
          or (Year.of(day.year) is some(year) and seasons.season_day(day, year).name == other.name))
    }
  }
}

pub spec fn is_above(other: Entry, own: Entry) -> Bool {
  own.date is not none and other.date == own.date and other.level < own.level
}

// Its own feast has a move by hand, or a one-year override holds on its date.
pub spec fn gives_way(own: Entry, all: [Entry]) -> Bool {
  own.ruling is some(:moved(_, _)) or any other in all {
    other.date == own.date and other.ruling is some(:overriding(_)) and other.since is none
  }
}

pub spec fn would_hold(override: Standing, own: Entry, all: [Entry]) -> Bool {
  is_outranked = any other in all { is_above(other, own) }
  is_override_for(override, own)
    and is_outranked
    and not gives_way(own, all)
    and every other in all {
      if is_above(other, own) { covers(override, other) }
    }
}

pub spec fn holds_on(override: Standing, date: Date?, all: [Entry]) -> Bool {
  any own in all { own.date == date and would_hold(override, own, all) }
}

// A standing override is only in force if it would hold, and then under its own approval and year.
pub spec fn holds_rightly(own: Entry, all: [Entry], standing: [Standing]) -> Bool {
  own.since is none or any override in standing {
    would_hold(override, own, all) and own.ruling == override.ruling and own.since == override.first
  }
}

// One that would hold does, unless one that was recorded later would hold on that day too.
pub spec fn last_holds(own: Entry, all: [Entry], standing: [Standing]) -> Bool {
  every at, override in standing {
    if would_hold(override, own, all) {
      (own.since is none) == any later in at + 1..standing.size {
        any other in all {
          other.date == own.date and would_hold(standing[later], other, all)
        }
      }
    }
  }
}

// A lapse is marked with all of its causes and nothing else, unless the override gives way.
pub spec fn lapse_is_marked(own: Entry, all: [Entry], standing: [Standing]) -> Bool {
  causes = unapproved(own, :standing)
  none_added = every id in causes {
    any other in all { other.id == id and is_cause(other, own, standing) }
  }

  none_missed = every other in all {
    if is_cause(other, own, standing) { causes.has(other.id) }
  }

  if gives_way(own, all) { causes.is_empty() } else { none_added and none_missed }
}

pub spec fn is_cause(other: Entry, own: Entry, standing: [Standing]) -> Bool {
  is_above(other, own) and any override in standing {
    is_override_for(override, own) and not covers(override, other)
  }
}

// No observance has two standing overrides in one year.
pub spec fn one_each(standing: [Standing]) -> Bool {
  every i in 0..standing.size {
    every j in 0..i {
      standing[i].observance != standing[j].observance
        or standing[i].ruling.kind() != standing[j].ruling.kind()
    }
  }
}

pub spec fn is_kept(own: Entry, all: [Entry], standing: [Standing]) -> Bool {
  opaque
  holds_rightly(own, all, standing)
    and if one_each(standing) {
      last_holds(own, all, standing) and lapse_is_marked(own, all, standing)
    }
}

pub spec fn are_kept(all: [Entry], standing: [Standing]) -> Bool {
  every own in all { is_kept(own, all, standing) }
}

// The promises can't tell these two apart, as a party to a day.
pub spec fn are_alike(one: Entry, other: Entry) -> Bool {
  (one.id, one.date, one.level, one.rank.id) == (other.id, other.date, other.level, other.rank.id)
    and one.name == other.name
    and (one.ruling is some(:moved(_, _))) == (other.ruling is some(:moved(_, _)))
    and (one.ruling is some(:overriding(_)) and one.since is none)
      == (other.ruling is some(:overriding(_)) and other.since is none)
}

pub spec fn is_mirrored(date: Date?, from: [Entry], to: [Entry]) -> Bool {
  every one in from {
    one.date != date or any other in to { are_alike(one, other) }
  }
}

proof fn holds_in_mirror(
  override: Standing,
  own: Entry,
  twin: Entry,
  all: [Entry],
  mirror: [Entry],
) {
  require are_alike(own, twin)
    and is_mirrored(own.date, all, mirror)
    and is_mirrored(own.date, mirror, all)
  claim would_hold(override, own, all) == would_hold(override, twin, mirror)
}

pub proof fn kept_in_mirror(own: Entry, all: [Entry], mirror: [Entry], standing: [Standing]) {
  require is_mirrored(own.date, all, mirror) and is_mirrored(own.date, mirror, all)
  require is_kept(own, all, standing)
  claim is_kept(own, mirror, standing)

  prove every it in standing { would_hold(it, own, all) == would_hold(it, own, mirror) } by {
    holds_in_mirror(it, own, own, all, mirror)
  }

  prove every it in standing {
    holds_on(it, own.date, all) == holds_on(it, own.date, mirror)
  }

  prove gives_way(own, all) == gives_way(own, mirror)
  prove if one_each(standing) { last_holds(own, mirror, standing) }
  prove if one_each(standing) { lapse_is_marked(own, mirror, standing) }
}

pub proof fn kept_in_any_order(all: [Entry], reordered: [Entry], standing: [Standing]) {
  require is_permutation(reordered, all) and are_kept(all, standing)
  claim are_kept(reordered, standing)

  prove every own in reordered { is_kept(own, reordered, standing) } by {
    kept_in_mirror(own, all, reordered, standing)
  }
}
