// The ordo is the settled year, which says what becomes of every entry.
//
// The entries take their turns from the highest rank down. Each has its own day if that's still
// free, and otherwise follows its rule. A transferred feast only lands among lower ranks, whose
// turns are still to come, so a chain of displacements needs no second pass.
import time { Date }
import ./entries { Entry, EntryId, detour }
import ./promises

pub type Omission = no_date | not_chosen | impeded | no_day_allowed

pub type Fate = kept | transferred(to: Date) | moved_by_hand(to: Date) | omitted(Omission)

pub data Placement { entry: Entry, fate: Fate }

// The day on which it's the principal celebration, if any.
pub fn Placement.day(self) -> Date? {
  match @fate {
    :kept => @entry.date
    :transferred(to) | :moved_by_hand(to) => to
    :omitted(_) => none
  }
}

pub fn Placement.is_moved(self) -> Bool { @fate is :transferred(_) | :moved_by_hand(_) }

// A move by hand lapses if a later change closes its day. The feast then follows its rule.
pub fn Placement.has_lapsed_move(self) -> Bool {
  @entry.requested_date() is not none and @fate is not :moved_by_hand(_)
}

// Only `settle` can make an Ordo, so these hold of every year that the page shows. It isn't
// told what she wants commemorated, which is filled in once every entry has its fate.
pub type Ordo {
  pub readonly days: List<Date>,
  pub readonly placements: List<Placement>,
  pub to_commemorate: List<EntryId> = [],
}
  claim promises.one_to_a_day(@placements)
  claim promises.rank_prevails(@placements)
  claim promises.transfers_are_allowed(@placements, @placements.map(it => it.entry), @days)
  claim promises.no_nearer_day_is_free(@placements, @placements.map(it => it.entry), @days)
  claim promises.reasons_are_true(@placements)
  claim promises.moves_are_carried_out(@placements, @placements.map(it => it.entry), @days)

pub fn settle(days: [Date], take entries: List<Entry>) -> Ordo {
  // Every entry gets exactly one fate.
  claim is_permutation(result.placements.map(it => it.entry), old entries)
  claim result.days == days
  claim if promises.no_picks_clash(old entries) {
    promises.picks_are_carried_out(result.placements)
  }

  claim if promises.in_order_of_seniority(old entries) {
    promises.ties_are_broken_in_order(result.placements)
  }

  entries.sort_by(turn)
  var placements = List<Placement>()
  for at, entry in entries {
    invariant placements.size == at and every i in 0..at { placements[i].entry == entries[i] }
    invariant promises.one_to_a_day(placements)
    invariant promises.reasons_are_true(placements)
    invariant promises.transfers_are_allowed(placements, entries, days)
    invariant promises.no_nearer_day_is_free(placements, entries, days)
    invariant promises.rank_prevails(placements)
    invariant promises.moves_are_carried_out(placements, entries, days)
    invariant if promises.no_picks_clash(entries) { promises.picks_are_carried_out(placements) }

    invariant if promises.in_order_of_seniority(old entries) {
      promises.ties_are_broken_in_order(placements)
    }

    placements.push(Placement { entry, fate: decide(entry, days, entries, placements) })
  }

  Ordo { days, placements }
}

// Overrides go first. Among equals the chosen one does, and the rest keep the order they came in.
fn turn(entry: Entry) -> Int {
  if entry.is_overriding() { return -1 }
  2 * entry.level + if entry.is_chosen() { 0 } else { 1 }
}

fn decide(entry: Entry, days: [Date], entries: [Entry], earlier: [Placement]) -> Fate {
  date = entry.date else return :omitted(:no_date)
  if entry.requested_date() is some(to) and days.has(to) {
    if can_land(entry, to, true, entries, earlier) { return :moved_by_hand(to) }
  }

  holder: read Placement? = earlier.first_where(other => other.day() == date)
  if entry.is_left_unchosen() and not (holder is some(other) and other.entry.outranks(entry)) {
    return :omitted(:not_chosen)
  }

  if holder is none { return :kept }
  if not entry.rule.transfers() { return :omitted(:impeded) }
  open_days = days.filter(to => can_land(entry, to, false, entries, earlier))
  :transferred(open_days.min_by(to => detour(date, to)) else return :omitted(:no_day_allowed))
}

fn can_land(feast: Entry, to: Date, by_hand: Bool, entries: [Entry], earlier: [Placement]) -> Bool {
  feast.can_reach(to, by_hand)
    and entries.all(other => other.date != to or other.is_open_to(feast, by_hand))
    and not earlier.any(other => other.day() == to)
}

pub fn Ordo.principal(self, day: Date) -> read Placement? {
  // Every screen and the printout ask this for a day's celebration.
  claim every placement in @placements { (result == placement) == (placement.day() == day) }

  @placements.first_where(placement => placement.day() == day)
}

// The entries whose own date this is, in the order of their turns.
pub fn Ordo.claimants(self, day: Date) -> List<Placement> {
  @placements.filter(placement => placement.entry.date == day)
}

// The days to which a feast could be moved by hand, without unseating another move or an override.
pub fn Ordo.days_open_to(self, feast: Entry) -> List<Date> {
  claim every to in result {
    @days.has(to) and promises.allows(feast, to, true, @placements.map(it => it.entry))
  }

  // Every allowed day is offered, unless an override or a moved feast has it.
  claim every to in @days {
    if feast.source != :season
        and promises.allows(feast, to, true, @placements.map(it => it.entry)) {
      result.has(to) != any holder in @placements {
        holder.day() == to and (holder.fate != :kept or holder.entry.ruling is some(:overriding(_)))
      }
    }
  }

  entries = @placements.map(placement => placement.entry)
  fixed = @placements.filter(placement => placement.is_moved() or placement.entry.is_overriding())
  @days.filter(to => can_land(feast, to, true, entries, fixed))
}
