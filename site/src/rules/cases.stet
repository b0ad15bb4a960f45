// The optional cases, which are the days that the table leaves to the secretary.
import time { Date }
import ./book { Decision }
import ./entries { Entry, EntryId }
import ./ordo { Ordo, Placement }
import ./promises { is_picked }

// `holder` is the option that has the day now, which is only a proposal until the case is settled.
pub data Case { key date: Date, options: List<Entry>, holder: Entry }

pub fn Case.is_settled(self) -> Bool { @holder.is_chosen() }

pub fn Case.is_tie(self) -> Bool { @options.count(option => option.rule != :optional) > 1 }

// Nobody has picked yet, and at least two of the options are obligatory.
pub spec fn is_open_tie(case: Case) -> Bool {
  not is_picked(case.holder) and case.options.count(option => option.rule != :optional) >= 2
}

pub fn Case.choice_of(self, option: EntryId) -> Decision {
  Decision { entry: option, date: @date, ruling: :chosen }
}

pub fn cases(ordo: Ordo) -> List<Case> {
  // No tie is settled in silence, and no option that could have the day is kept from her.
  claim every holder in ordo.placements {
    every other in ordo.placements {
      if holder.entry.date is some(date) and ordo.days.has(date) and is_rival(other, holder) {
        any case in result { offers(case, holder.entry, other.entry) }
      }
    }
  }

  claim every case in result { is_fair(case, ordo) }

  ordo.days.filter_map(date => case_on(ordo, date))
}

// The holder has its own date with no override, and the other's right to that date is as good.
spec fn is_rival(other: Placement, holder: Placement) -> Bool {
  holder.fate == :kept
    and holder.entry.ruling is not some(:overriding(_))
    and other.entry.id != holder.entry.id
    and other.entry.date == holder.entry.date
    and other.entry.level <= holder.entry.level
    and other.fate is :omitted(_) | :transferred(_)
}

spec fn offers(case: Case, holder: Entry, other: Entry) -> Bool {
  case.date == holder.date
    and case.holder == holder
    and case.options.has(holder)
    and case.options.has(other)
    and (other.rule == :optional or is_picked(holder) or is_open_tie(case))
}

// Its holder has the day, and each option belongs to that date with nothing obligatory above it.
spec fn is_fair(case: Case, ordo: Ordo) -> Bool {
  has_the_day = any it in ordo.placements { it.entry == case.holder and it.day() == case.date }
  has_the_day and case.options.size >= 2 and every option in case.options {
    option.date == case.date and every it in ordo.placements {
      if it.entry.date == case.date and it.entry.level < option.level {
        it.entry.rule == :optional or it.fate is :moved_by_hand(_)
      }
    }
  }
}

fn case_on(ordo: Ordo, date: Date) -> Case? {
  claim every holder in ordo.placements {
    every other in ordo.placements {
      if holder.entry.date == date and is_rival(other, holder) {
        result is some(case) and offers(case, holder.entry, other.entry)
      }
    }
  }

  claim if result is some(case) { is_fair(case, ordo) }

  principal = try ordo.principal(date)
  if principal.is_moved() or principal.entry.is_overriding() { return none }

  staying = ordo.claimants(date).filter(it => it.fate is not :moved_by_hand(_)).map(it => it.entry)
  prove ordo.placements.has(principal) and principal.fate == :kept and principal.entry.date == date
  prove staying.has(principal.entry)
  prove is_unbeaten(principal.entry, staying)
  options = options_among(staying)
  prove every other in ordo.placements {
    if is_rival(other, principal) { options.has(other.entry) }
  }

  if options.size < 2 { return none }
  Case { date, options, holder: principal.entry }
}

// The options are the highest of the obligatory claimants, and the optional ones that rank as high.
fn options_among(claimants: [Entry]) -> List<Entry> {
  claim every option in result { claimants.has(option) and is_unbeaten(option, claimants) }
  claim every entry in claimants {
    if is_unbeaten(entry, claimants) { result.has(entry) }
  }

  var options = claimants.filter(
    it => not claimants.any(other => other.rule != :optional and other.outranks(it))
  )

  // A choice changes the order of turns, but even namesakes have to stay where they were. The
  // buttons are in this order, and so is the list by which the next year knows the case.
  options.sort_by(it => (it.level, it.name[..], if it.id is :observance(id) { id } else { -1 }))
  options
}

spec fn is_unbeaten(entry: Entry, claimants: [Entry]) -> Bool {
  every other in claimants { other.rule == :optional or entry.level <= other.level }
}

pub fn accept_proposals(all: [Case]) -> List<Decision> {
  claim every decision in result { settles_an_open_case(decision, all) }

  // Each open case goes to what was proposed, and to nothing else.
  claim every decision in result {
    any case in all {
      case.date == decision.date and case.holder.id == decision.entry
    }
  }

  claim every case in all {
    is_picked(case.holder)
      or any it in result { it.date == case.date and it.entry == case.holder.id }
  }

  all.filter(case => not case.is_settled()).map(case => case.choice_of(case.holder.id))
}

// Settles each open case as it was last year, if the same observances were on offer then.
pub fn repeat_choices(all: [Case], last_year: [Case]) -> List<Decision> {
  claim every decision in result { settles_an_open_case(decision, all) }

  all.filter(case => not case.is_settled()).filter_map(case => repeat_choice(case, last_year))
}

// To settle cases in bulk never changes one that she has settled, or writes an override.
spec fn settles_an_open_case(decision: Decision, all: [Case]) -> Bool {
  decision.ruling == :chosen
    and any case in all { case.date == decision.date and not is_picked(case.holder) }
}

fn repeat_choice(case: Case, last_year: [Case]) -> Decision? {
  before =
    try last_year.first_where(it => it.is_settled() and it.observances() == case.observances())
  id = if before.holder.source == :season { EntryId.season(case.date) } else { before.holder.id }
  if case.options.any(option => option.id == id) { case.choice_of(id) } else { none }
}

fn Case.observances(self) -> List<EntryId> {
  @options.filter(option => option.source != :season).map(option => option.id)
}
