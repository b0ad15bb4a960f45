// Puts each entry's fate into words.
import ./commemorations
import ./dates { DateRule, Year, day_and_month, long_date, short_date }
import ./entries { Approval, Entry, EntryId }
import ./ordo { Ordo, Placement }

// It's empty for an entry that simply has its own day.
pub fn explain(ordo: Ordo, placement: Placement) -> Text {
  // Whatever is omitted or moved has a reason.
  claim if placement.fate != :kept { not result.is_empty() }

  // The words are those of its own fate, and what they say of the day's holder is true.
  claim if ordo.placements.has(placement) { is_explanation(result, placement, ordo) }

  entry = placement.entry
  match placement.fate {
    :kept => if entry.ruling is some(:overriding(approval)) {
      "Override {approved(approval)}{since_when(entry)}"
    } else {
      ""
    }
    :transferred(to) => "{why_impeded(ordo, entry)} Moved to {long_date(to)}."
    :moved_by_hand(to) => {
      some(:moved(_, approval)) = entry.ruling else panic("a move by hand has an approval")
      "Moved to {long_date(to)}, as {approved(approval)}"
    }
    :omitted(:impeded) => "{why_impeded(ordo, entry)}{about_room(ordo, placement)}"
    :omitted(:no_day_allowed) => "{why_impeded(ordo, entry)} The table allows no free day this year within {entry.rank.reach.with_noun("day", "days")}.{about_room(ordo, placement)}"
    :omitted(:not_chosen) => "Optional, and not chosen."
    :omitted(:no_date) => "Its date doesn't occur this year."
  }
}

// For an observance that a church's year misses, in both of its civil years.
pub fn outside(when: DateRule, earlier: Year, later: Year) -> Text {
  claim not result.is_empty()

  both = [earlier, later].filter_map(year => when.date_in(year))
  "Its date falls outside this church's year, on {both.map(it => "{short_date(it)} {it.year}").join(" and ")}."
}

fn about_room(ordo: Ordo, placement: Placement) -> Str {
  if commemorations.has_no_room(ordo, placement) {
    " There's no room to commemorate it."
  } else {
    ""
  }
}

fn why_impeded(ordo: Ordo, entry: Entry) -> Text {
  claim every lost in ordo.placements {
    if lost.entry == entry and lost.fate is :transferred(_) | :omitted(:impeded | :no_day_allowed) {
      any holder in ordo.placements { true_cause(holder, entry) == some(result) }
    }
  }

  date = entry.date else panic("what's impeded has a date")
  principal = ordo.principal(date) else panic("what's impeded has lost its day to something")
  winner = principal.entry
  if principal.is_moved() and winner.date is some(from) {
    return "Outranked by {winner.name}, moved from {day_and_month(from)}."
  }

  if winner.outranks(entry) { return "Outranked by {winner.name} ({winner.rank.name})." }
  match winner.ruling {
    some(:overriding(approval)) =>
      "Set aside for {winner.name}, by an override {approved(approval)}{since_when(winner)}"
    some(:chosen) => "{winner.name}, of the same rank, was chosen."
    else => "{winner.name} has the same rank, and is proposed until one is chosen."
  }
}

// Names those that a lapsed override wasn't approved against, highest first. Equals go by name, so
// that a choice between them doesn't reword the pastor's question.
pub fn unapproved_names(ordo: Ordo, unapproved: [EntryId]) -> Text {
  others = ordo.placements.filter(it => unapproved.has(it.entry.id)).map(it => it.entry)
  others.sorted_by(it => (it.level, it.name[..])).map(it => it.name).join(" and ")
}

pub fn approved(approval: Approval) -> Text { "approved by {approval.by}: “{approval.reason}”" }

fn since_when(entry: Entry) -> Text {
  if entry.since is some(year) { " (every year since {year})" } else { "" }
}

// The rest is for the claims. It repeats the words, so that one slip can't change both.
spec fn is_explanation(words: Str, placement: Placement, ordo: Ordo) -> Bool {
  entry = placement.entry
  is_crowded_out = entry.source != :season
    and ordo.to_commemorate.has(entry.id)
    and not commemorations.is_commemorated(ordo, placement)
  room: Str = if is_crowded_out { " There's no room to commemorate it." } else { "" }
  match placement.fate {
    :kept => match entry.ruling {
      some(:overriding(it)) => words == "Override {approval_words(it, entry)}"
      else => words == ""
    }
    :moved_by_hand(to) => entry.ruling is some(:moved(_, it))
      and words == "Moved to {long_date(to)}, as approved by {it.by}: “{it.reason}”"
    :omitted(:no_date) => words == "Its date doesn't occur this year."
    :omitted(:not_chosen) => words == "Optional, and not chosen."
    :omitted(:impeded) => gives_true_cause(words, room, entry, ordo)
    :transferred(to) => gives_true_cause(words, " Moved to {long_date(to)}.", entry, ordo)
    :omitted(:no_day_allowed) => {
      reach = entry.rank.reach.with_noun("day", "days")
      gives_true_cause(
        words,
        " The table allows no free day this year within {reach}.{room}",
        entry,
        ordo,
      )
    }
  }
}

spec fn approval_words(it: Approval, overriding: Entry) -> Text {
  match overriding.since {
    some(year) => "approved by {it.by}: “{it.reason}” (every year since {year})"
    none => "approved by {it.by}: “{it.reason}”"
  }
}

spec fn gives_true_cause(words: Str, ending: Str, entry: Entry, ordo: Ordo) -> Bool {
  any holder in ordo.placements {
    true_cause(holder, entry) is some(cause) and words == "{cause}{ending}"
  }
}

// What can truly be said of how `holder` has the entry's date, if anything.
spec fn true_cause(holder: Placement, entry: Entry) -> Text? {
  if entry.date is none or holder.day() != entry.date { return none }
  winner = holder.entry
  if winner.level < entry.level {
    if holder.fate == :kept { return "Outranked by {winner.name} ({winner.rank.name})." }
    return "Outranked by {winner.name}, moved from {day_and_month(try winner.date)}."
  }

  match winner.ruling {
    some(:overriding(it)) =>
      "Set aside for {winner.name}, by an override {approval_words(it, winner)}"
    _ if winner.level != entry.level => none
    some(:chosen) => "{winner.name}, of the same rank, was chosen."
    else => "{winner.name} has the same rank, and is proposed until one is chosen."
  }
}
