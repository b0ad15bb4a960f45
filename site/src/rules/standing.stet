// A standing decision is an observance's commemoration or override for a run of years.
import ./book { Rival }
import ./dates { Year }
import ./entries { EntryId, Kind, Ruling }

pub type Lasting = Ruling where it is :commemorated | :overriding(_)

// `against` is what an override was approved against, in its first year. `last` is none until the
// decision is ended or replaced.
pub data Standing {
  observance: Int,
  ruling: Lasting,
  against: List<Rival> = [],
  first: Year,
  last: Year? = none,
  skips: List<Year> = [],
}

pub fn Standing.is_for(self, entry: EntryId, kind: Kind) -> Bool {
  entry == :observance(@observance) and @ruling.kind() == kind
}

pub fn Standing.is_over_by(self, year: Year) -> Bool { @last is some(last) and last < year }

pub fn Standing.spans(self, year: Year) -> Bool { @first <= year and not @is_over_by(year) }

pub fn Standing.applies_in(self, year: Year) -> Bool { @spans(year) and not @skips.has(year) }

// What's left of it once it's stopped from this year on.
pub fn Standing.before(self, year: Year) -> Standing? {
  if year <= @first { return none }
  if @is_over_by(year) { return self }
  Standing { ..self, last: year - 1, skips: @skips.filter(it => it < year) }
}

pub fn Standing.with_skip(self, year: Year, is_skipped: Bool) -> Standing {
  if not @spans(year) { return self }
  var skips = @skips.filter(it => it != year)
  if is_skipped { skips.push(year) }
  Standing { ..self, skips: skips.sorted() }
}

// An observance has at most one standing decision of each kind in any year.
pub fn are_apart(all: [Standing]) -> Bool {
  every i in 0..all.size {
    every j in 0..i { not overlap(all[i], all[j]) }
  }
}

fn overlap(one: Standing, other: Standing) -> Bool {
  one.is_for(:observance(other.observance), other.ruling.kind())
    and (one.spans(other.first) or other.spans(one.first))
}
