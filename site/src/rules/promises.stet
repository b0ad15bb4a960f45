// What a settled year promises. These are written apart from the code that settles it, and don't
// use its tests of rank, reach or landing, so that one slip can't change both.
import time { Date }
import ./entries { Entry, EntryId, Term }
import ./ordo { Placement }

// Each day has at most one principal celebration.
pub spec fn one_to_a_day(all: [Placement]) -> Bool {
  every i in 0..all.size {
    every j in 0..i { all[i].day() is none or all[i].day() != all[j].day() }
  }
}

// A lower rank has the date of a higher one only by a recorded override, or because the higher one
// was an option that nobody chose, or was moved away with a recorded approval.
pub spec fn rank_prevails(all: [Placement]) -> Bool {
  every lower in all {
    every higher in all {
      if lower.day() is some(day)
          and higher.entry.date == day
          and higher.entry.level < lower.entry.level {
        lower.entry.ruling is some(:overriding(_)) or stood_aside(higher)
      }
    }
  }
}

pub spec fn stood_aside(placement: Placement) -> Bool {
  match placement.fate {
    :moved_by_hand(to) => placement.entry.ruling is some(:moved(approved, _)) and approved == to
    :omitted(:not_chosen) => is_unchosen_option(placement.entry)
    else => false
  }
}

spec fn is_unchosen_option(entry: Entry) -> Bool {
  entry.rule == :optional and entry.ruling is not some(:chosen) | some(:overriding(_))
}

// A transferred feast lands only on a day of the year that the table allows.
pub spec fn transfers_are_allowed(all: [Placement], entries: [Entry], days: [Date]) -> Bool {
  every feast in all {
    match feast.fate {
      :transferred(to) => days.has(to) and allows(feast.entry, to, false, entries)
      :moved_by_hand(to) => days.has(to) and allows(feast.entry, to, true, entries)
      else => true
    }
  }
}

// The feast's rule has to take it there, and everything on that date has to rank below it and be
// open to transfers.
pub spec fn allows(feast: Entry, to: Date, by_hand: Bool, entries: [Entry]) -> Bool {
  from = feast.date else return false
  days = time.days_between(from, to)
  goes_that_way = match feast.rule {
    :later => days > 0 or (by_hand and days < 0)
    :earlier => days < 0 or (by_hand and days > 0)
    :nearest => days != 0
    :optional | :omit => false
  }

  goes_that_way and -feast.rank.reach <= days <= feast.rank.reach and every other in entries {
    if other.date == to {
      feast.level < other.level
        and other.rank.landing != :closed
        and (by_hand or other.rank.landing == :open)
    }
  }
}

// A feast only passes an allowed day, or is dropped despite one, if something has a better right.
pub spec fn no_nearer_day_is_free(all: [Placement], entries: [Entry], days: [Date]) -> Bool {
  every feast in all {
    every day in days {
      if passed_over(feast, day) and allows(feast.entry, day, false, entries) {
        any holder in all {
          holder.day() == day and has_precedence(holder.entry, feast.entry)
        }
      }
    }
  }
}

spec fn passed_over(feast: Placement, day: Date) -> Bool {
  from = feast.entry.date else return false
  match feast.fate {
    :transferred(to) => time.days_between(from, day).abs() < time.days_between(from, to).abs()
    :omitted(:no_day_allowed) => true
    else => false
  }
}

// Nothing leaves its own date without a cause, and the cause that's given is the true one.
pub spec fn reasons_are_true(all: [Placement]) -> Bool {
  every placement in all {
    match placement.fate {
      :kept => placement.entry.date is not none and not is_unchosen_option(placement.entry)
      :moved_by_hand(_) => stood_aside(placement) and placement.entry.source != :season
      :omitted(:not_chosen) => stood_aside(placement)
      :omitted(:no_date) => placement.entry.date is none
      :omitted(:impeded) =>
        is_impeded(placement.entry, all) and placement.entry.rule is :optional | :omit
      :transferred(_) | :omitted(:no_day_allowed) =>
        is_impeded(placement.entry, all) and placement.entry.rule is not :optional | :omit
    }
  }
}

// An override keeps its entry on its own date. So does a choice, unless a higher rank or an
// override has the day.
pub spec fn picks_are_carried_out(all: [Placement]) -> Bool {
  every placement in all {
    if is_picked(placement.entry)
        and placement.entry.date is some(date)
        and placement.fate != :kept {
      placement.entry.ruling is some(:chosen) and any holder in all {
        holder.day() == date and beats_a_choice(holder.entry, placement.entry)
      }
    }
  }
}

pub spec fn beats_a_choice(holder: Entry, chosen: Entry) -> Bool {
  holder.level < chosen.level or holder.ruling is some(:overriding(_))
}

// A move by hand to a day that the table allows is made, unless something else has a better right.
pub spec fn moves_are_carried_out(all: [Placement], entries: [Entry], days: [Date]) -> Bool {
  every feast in all {
    if feast.entry.ruling is some(:moved(to, _))
        and feast.entry.source != :season
        and days.has(to)
        and allows(feast.entry, to, true, entries) {
      feast.fate == :moved_by_hand(to)
        or (feast.day() != to and any holder in all {
          holder.day() == to and has_precedence(holder.entry, feast.entry)
        })
    }
  }
}

// A tie goes to the one that's picked. Until then it goes to the season, and next to the diocese.
pub spec fn ties_are_broken_in_order(all: [Placement]) -> Bool {
  every winner in all {
    every other in all {
      if winner.fate == :kept
          and not is_picked(winner.entry)
          and other.entry.date == winner.entry.date
          and other.entry.level == winner.entry.level
          and not stood_aside(other) {
        not is_picked(other.entry) and seniority(winner.entry) <= seniority(other.entry)
      }
    }
  }
}

pub spec fn is_picked(entry: Entry) -> Bool { entry.ruling is some(:chosen) | some(:overriding(_)) }

spec fn seniority(entry: Entry) -> Int {
  match entry.source {
    :season => 0
    :diocese => 1
    :parish => 2
  }
}

spec fn is_impeded(entry: Entry, all: [Placement]) -> Bool {
  entry.date is not none and any holder in all {
    holder.day() == entry.date and has_precedence(holder.entry, entry)
  }
}

spec fn has_precedence(holder: Entry, other: Entry) -> Bool {
  holder.level <= other.level or holder.ruling is some(:overriding(_))
}

// The entries that have made this entry's override of that term lapse, if any have.
pub spec fn unapproved(entry: Entry, term: Term) -> [EntryId] {
  entry.lapses.first_where(it => it.term == term)?.unapproved else []
}

// These two are what `settle` needs of its entries, to keep its promises on overrides and ties.
pub spec fn no_picks_clash(entries: [Entry]) -> Bool {
  every i in 0..entries.size {
    every j in 0..i {
      if is_picked(entries[i]) and is_picked(entries[j]) and entries[i].date == entries[j].date {
        (entries[i].ruling is some(:chosen)) != (entries[j].ruling is some(:chosen))
      }
    }
  }
}

pub spec fn in_order_of_seniority(entries: [Entry]) -> Bool {
  every i in 0..entries.size {
    every j in 0..i { seniority(entries[j]) <= seniority(entries[i]) }
  }
}
