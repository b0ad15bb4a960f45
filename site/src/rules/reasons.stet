// Puts each entry's fate into words.
import ./dates { day_and_month, long_date }
import ./entries { Approval, Entry }
import ./ordo { Ordo, Placement }

// It's empty for an entry that simply has its own day.
pub fn explain(ordo: Ordo, placement: Placement) -> Text {
  // Whatever is omitted has a reason.
  claim if placement.fate is :omitted(_) { not result.is_empty() }

  entry = placement.entry
  match placement.fate {
    :kept => if entry.ruling is some(:overriding(approval)) {
      "Override {approved(approval)}"
    } else {
      ""
    }
    :transferred(to) => "{why_impeded(ordo, entry)} Moved to {long_date(to)}."
    :moved_by_hand(to) => {
      some(:moved(_, approval)) = entry.ruling else panic("a move by hand has an approval")
      "Moved to {long_date(to)}, as {approved(approval)}"
    }
    :omitted(:impeded) => why_impeded(ordo, entry)
    :omitted(:no_day_allowed) => "{why_impeded(ordo, entry)} The table allows no free day this year within {entry.rank.reach.with_noun("day", "days")}."
    :omitted(:not_chosen) => "Optional, and not chosen."
    :omitted(:no_date) => "Its date doesn't occur this year."
  }
}

fn why_impeded(ordo: Ordo, entry: Entry) -> Text {
  date = entry.date else panic("what's impeded has a date")
  principal = ordo.principal(date) else panic("what's impeded has lost its day to something")
  winner = principal.entry
  if principal.is_moved() and winner.date is some(from) {
    return "Outranked by {winner.name}, moved from {day_and_month(from)}."
  }

  if winner.outranks(entry) { return "Outranked by {winner.name} ({winner.rank.name})." }
  match winner.ruling {
    some(:overriding(approval)) =>
      "Set aside for {winner.name}, by an override {approved(approval)}"
    some(:chosen) => "{winner.name}, of the same rank, was chosen."
    else => "{winner.name} has the same rank, and is proposed until one is chosen."
  }
}

pub fn approved(approval: Approval) -> Text { "approved by {approval.by}: “{approval.reason}”" }
