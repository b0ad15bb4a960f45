// A standing decision is an observance's commemoration or override for a run of years. This file
// says which years it applies in, as it's skipped, ended or replaced.
import ./book { Rival }
import ./dates { Year }
import ./entries { EntryId, Kind, Ruling }

pub type Lasting = Ruling where it is :commemorated | :overriding(_)

// `against` is what an override was approved against, in its first year. `last` is none until the
// decision is ended or replaced.
pub data Standing {
  observance: Int,
  ruling: Lasting,
  against: List<Rival> = [],
  first: Year,
  last: Year? = none,
  skips: List<Year> = [],
}

pub fn Standing.is_for(self, entry: EntryId, kind: Kind) -> Bool {
  entry == :observance(@observance) and @ruling.kind() == kind
}

pub fn Standing.is_over_by(self, year: Year) -> Bool { @last is some(last) and last < year }

pub fn Standing.spans(self, year: Year) -> Bool { @first <= year and not @is_over_by(year) }

pub fn Standing.applies_in(self, year: Year) -> Bool {
  claim result == (@first <= year <= (@last else year) and not @skips.any(it => it == year))

  @spans(year) and not @skips.has(year)
}

fn Standing.as_override_in(self, year: Year) -> Standing? {
  if @ruling is not :overriding(_) or not @applies_in(year) { return none }
  Standing { ..self, last: none, skips: [] }
}

// What's left of it once it's stopped from this year on.
pub fn Standing.before(self, year: Year) -> Standing? {
  claim if result is some(left) {
    left == Standing { ..self, last: left.last, skips: left.skips }
  }

  claim every other: Year {
    (result is some(left) and left.applies_in(other)) == (other < year and @applies_in(other))
  }

  if year <= @first { return none }
  if @is_over_by(year) { return self }
  Standing { ..self, last: year - 1, skips: @skips.filter(it => it < year) }
}

pub fn Standing.with_skip(self, year: Year, is_skipped: Bool) -> Standing {
  claim result == Standing { ..self, skips: result.skips }
  claim result.applies_in(year) == (@spans(year) and not is_skipped)
  claim every other: Year {
    other == year or result.applies_in(other) == @applies_in(other)
  }

  if not @spans(year) { return self }
  var skips = @skips.filter(it => it != year)
  if is_skipped { skips.push(year) }
  Standing { ..self, skips: skips.sorted() }
}

pub fn overrides_in(all: [Standing], year: Year) -> List<Standing> {
  all.filter_map(it => it.as_override_in(year))
}

// Stops some of the decisions from this year on.
pub fn stopped(all: [Standing], year: Year, stops: fn(Standing) -> Bool) -> List<Standing> {
  claim every left: Standing {
    result.has(left) == any it in all {
      left == (if stops(it) { it.before(year) } else { some(it) })
    }
  }

  claim if are_apart(all) { are_apart(result) }
  claim every other: Year {
    if other < year or all.all(it => not stops(it) or it.ruling == :commemorated) {
      identical(overrides_in(result, other), overrides_in(all, other))
    }
  }

  all.filter_map(it => if stops(it) { it.before(year) } else { some(it) })
}

// From its first year on, it replaces its observance's others of the same kind.
pub fn with_new(all: [Standing], new: Standing) -> List<Standing> {
  claim result.last() == new
  claim if are_apart(all) and new.last is none { are_apart(result) }
  claim every it in all {
    it.is_for(:observance(new.observance), new.ruling.kind()) or result.has(it)
  }

  claim every other: Year {
    if other < new.first or new.ruling == :commemorated {
      identical(overrides_in(result, other), overrides_in(all, other))
    }
  }

  claim every other: Year {
    every entry: EntryId {
      other >= new.first or commemorates(result, entry, other) == commemorates(all, entry, other)
    }
  }

  stopped(all, new.first, it => it.is_for(:observance(new.observance), new.ruling.kind())) + [new]
}

pub fn commemorates(all: [Standing], entry: EntryId, year: Year) -> Bool {
  all.any(it => it.is_for(entry, :commemoration) and it.applies_in(year))
}

// An observance has at most one standing decision of each kind in any year.
pub fn are_apart(all: [Standing]) -> Bool {
  every i in 0..all.size {
    every j in 0..i { not overlap(all[i], all[j]) }
  }
}

fn overlap(one: Standing, other: Standing) -> Bool {
  one.is_for(:observance(other.observance), other.ruling.kind())
    and (one.spans(other.first) or other.spans(one.first))
}
