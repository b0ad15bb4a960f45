// The optional cases, which are the days that the table leaves to the secretary.
import time { Date }
import ./book { Decision }
import ./entries { Entry, EntryId }
import ./ordo { Ordo }
import ./promises { is_picked }

// `holder` is the option that has the day now, which is only a proposal until the case is settled.
pub data Case { key date: Date, options: List<Entry>, holder: Entry }

pub fn Case.is_settled(self) -> Bool { @holder.is_chosen() }

pub fn Case.is_tie(self) -> Bool { @options.count(option => option.rule != :optional) > 1 }

// Nobody has picked yet, and at least two of the options are obligatory.
pub spec fn is_open_tie(case: Case) -> Bool {
  not is_picked(case.holder) and case.options.count(option => option.rule != :optional) >= 2
}

pub fn Case.choice_of(self, option: EntryId) -> Decision {
  Decision { entry: option, date: @date, ruling: :chosen }
}

pub fn cases(ordo: Ordo) -> List<Case> { ordo.days.filter_map(date => case_on(ordo, date)) }

// The options are the highest of the obligatory claimants, and the optional ones that rank as high.
fn case_on(ordo: Ordo, date: Date) -> Case? {
  principal = try ordo.principal(date)
  if principal.is_moved() or principal.entry.is_overriding() { return none }

  var options =
    ordo.claimants(date).filter(it => it.fate is not :moved_by_hand(_)).map(it => it.entry)
  if options.filter(it => it.rule != :optional).map(it => it.level).min() is some(top) {
    options.retain(it => it.level <= top)
  }

  if options.size < 2 { return none }

  // A choice changes the order of turns, but the buttons should stay where they were.
  options.sort_by(it => (it.level, it.name[..]))
  Case { date, options, holder: principal.entry }
}

pub fn accept_proposals(all: [Case]) -> List<Decision> {
  all.filter(case => not case.is_settled()).map(case => case.choice_of(case.holder.id))
}

// Settles each open case as it was last year, if the same observances were on offer then.
pub fn repeat_choices(all: [Case], last_year: [Case]) -> List<Decision> {
  all.filter(case => not case.is_settled()).filter_map(case => repeat_choice(case, last_year))
}

fn repeat_choice(case: Case, last_year: [Case]) -> Decision? {
  before =
    try last_year.first_where(it => it.is_settled() and it.observances() == case.observances())
  id = if before.holder.source == :season { EntryId.season(case.date) } else { before.holder.id }
  if case.options.any(option => option.id == id) { case.choice_of(id) } else { none }
}

fn Case.observances(self) -> List<EntryId> {
  @options.filter(option => option.source != :season).map(option => option.id)
}
