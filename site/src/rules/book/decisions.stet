// Records and withdraws the decisions that are for one year, and finds those in force.
part of book

pub fn Decision.is_about(self, entry: EntryId, date: Date) -> Bool {
  @entry == entry and @date == date
}

pub fn are_consistent(decisions: [Decision]) -> Bool {
  every i in 0..decisions.size {
    every j in 0..i { not contradict(decisions[i], decisions[j]) }
  }
}

// A date has one override and one choice, and an entry isn't both chosen and moved, or moved twice.
// An override can stand beside a choice or a move, since those are made while it has lapsed. A
// commemoration can stand beside anything but a copy of itself.
fn contradict(one: Decision, other: Decision) -> Bool {
  one.date == other.date and match (one.ruling.kind(), other.ruling.kind()) {
    (:override, :override) | (:choice, :choice) => true
    (:commemoration, :commemoration) => one.entry == other.entry
    (:override | :commemoration, _) | (_, :override | :commemoration) => false
    else => one.entry == other.entry
  }
}

// Returns false for the choice of a feast whose move by hand has to be withdrawn first.
pub fn Book.decide(edit self, decision: Decision) -> ignorable Bool {
  // Nobody approves a choice, so it never erases a move by hand or an override, even a lapsed one.
  claim every other in old @decisions {
    if decision.ruling == :chosen and other.ruling != :chosen { @decisions.has(other) }
  }

  // A commemoration erases no other kind of decision, and none erases it.
  claim every other in old @decisions {
    if (decision.ruling == :commemorated) != (other.ruling == :commemorated) {
      @decisions.has(other)
    }
  }

  claim every year: Year {
    if decision.ruling == :commemorated { settle_alike(old self, self, year) }
  }

  // A lapsed override only gives way to another override for that day.
  claim every other in old @decisions {
    if (old self).has_lapsed(other) and not @decisions.has(other) {
      decision.ruling is :overriding(_) and decision.date == other.date
    }
  }

  // No decision erases one for another date, or another feast's move. A move erases only its own.
  claim every other in old @decisions {
    @decisions.has(other)
      or (other.date == decision.date
        and (other.entry == decision.entry
          or (other.ruling is not :moved(_, _) and decision.ruling is not :moved(_, _))))
  }

  // It's saved as it was given, and an override against just what outranks it now.
  claim if result {
    any it in @decisions {
      it == Decision { ..decision, against: it.against }
        and (it.ruling is not :overriding(_)
          or it.against == (old self).rivals_above(it.entry, it.date))
    }
  }

  // Nothing else is refused.
  claim result
    or (decision.ruling == :chosen and any other in old @decisions {
      other.ruling is :moved(_, _) and contradict(other, decision)
    })

  // It's recorded, and the only records that go are those that it replaces.
  claim if result {
    every other: Decision {
      @decisions.has(other)
        == (other == (old self).as_recorded(decision)
          or (old @decisions.has(other) and not (old self).replaces(decision, other)))
    }
  } else {
    @decisions == old @decisions
  }

  claim identical(self, Book { ..old self, decisions: @decisions })

  if decision.ruling == :chosen and @decision(decision.entry, decision.date, :move) is not none {
    return false
  }

  @decisions = without(@decisions, other => @replaces(decision, other)) + [@as_recorded(decision)]
  true
}

// Besides what it contradicts, an override replaces its day's choice and its own feast's move. A
// move replaces its feast's override, unless that has lapsed.
fn Book.replaces(self, new: Decision, other: Decision) -> Bool {
  new.date == other.date and match (new.ruling.kind(), other.ruling.kind()) {
    (:override, :choice) => true
    (:override, :move) => new.entry == other.entry
    (:move, :override) => new.entry == other.entry and not @has_lapsed(other)
    else => contradict(other, new)
  }
}

fn Book.as_recorded(self, decision: Decision) -> Decision {
  if decision.ruling is not :overriding(_) { return decision }
  Decision { ..decision, against: @rivals_above(decision.entry, decision.date) }
}

pub fn Book.withdraw(edit self, entry: EntryId, date: Date, kind: Kind) {
  claim every year: Year {
    if kind == :commemoration { settle_alike(old self, self, year) }
  }

  claim every other: Decision {
    @decisions.has(other)
      == (old @decisions.has(other)
        and (other.entry, other.date, other.ruling.kind()) != (entry, date, kind))
  }

  claim identical(self, Book { ..old self, decisions: @decisions })

  @decisions = without(@decisions, it => it.is_about(entry, date) and it.ruling.kind() == kind)
}

fn without(all: [Decision], goes: fn(Decision) -> Bool) -> List<Decision> {
  claim every it: Decision { result.has(it) == (all.has(it) and not goes(it)) }
  claim if are_consistent(all) { are_consistent(result) }
  claim every date: Date {
    every entry: EntryId {
      if all.all(it => not goes(it) or it.date != date or it.ruling == :commemorated) {
        identical(rulings_on(result, entry, date), rulings_on(all, entry, date))
      }
    }
  }

  all.filter(it => not goes(it))
}

pub fn Book.decision(self, entry: EntryId, date: Date, kind: Kind) -> read Decision? {
  @decisions.first_where(it => it.is_about(entry, date) and it.ruling.kind() == kind)
}

// The ruling that's in force, which a lapsed override isn't. One that holds again goes before a
// choice that was made meanwhile, but not before a move by hand, which is the later approval.
pub fn Book.ruling(self, entry: EntryId, date: Date) -> Ruling? {
  // What's found is on record for this entry and this date, and no such record is missed.
  claim result is not some(:commemorated)
  claim if result is some(ruling) {
    any it in @decisions {
      it.is_about(entry, date) and it.ruling == ruling and not @has_lapsed(it)
    }
  }

  claim every it in @decisions {
    if it.is_about(entry, date) and not @has_lapsed(it) {
      match it.ruling {
        :moved(_, _) => result is some(:moved(_, _))
        :overriding(_) => result is some(:moved(_, _)) | some(:overriding(_))
        :chosen => result is not none
        :commemorated => true
      }
    }
  }

  in_force = rulings_on(@decisions, entry, date).filter(it => not @has_lapsed(it))
  in_force.max_by(it => Int(it.ruling.kind()))?.ruling
}

// The entry's decisions that have a say in who gets a day.
pub fn rulings_on(all: [Decision], entry: EntryId, date: Date) -> List<Decision> {
  all.filter(it => it.is_about(entry, date) and it.ruling != :commemorated)
}

// Whether she wants this entry commemorated if it loses its date.
pub fn Book.commemorates(self, entry: EntryId, date: Date) -> Bool {
  spec is_recorded = any it in @decisions {
    it.is_about(entry, date) and it.ruling == :commemorated
  }

  claim result
    == (is_recorded or any it in @standing {
      it.ruling == :commemorated
        and entry == :observance(it.observance)
        and Year.of(date.year) is some(year)
        and it.applies_in(year)
    })

  @decision(entry, date, :commemoration) is not none or @commemorates_every_year(entry, date)
}

// Everyone who has approved something, each named once.
pub fn Book.approvers(self) -> List<Text> {
  var names = List<Text>()
  for ruling in @decisions.map(it => it.ruling) + @standing.map(it => it.ruling) {
    if ruling is :overriding(approval) | :moved(_, approval) and not names.has(approval.by) {
      names.push(approval.by)
    }
  }

  names
}
