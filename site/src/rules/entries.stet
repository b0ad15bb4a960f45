// An entry is one claimant to a day: a day of the season, or an observance from either calendar.
import time { Date }
import ./dates { Timing, Year }
import ./ranks { Rank, Rule, Words }
import ./seasons { Color }

pub type EntryId = season(Date) | observance(Int)

pub table Source | label: Str {
  season         | "Season"
  diocese        | "Diocese"
  parish         | "Parish"
}

// Neither part can be blank, so there is no way to write an override that isn't recorded.
pub data Approval { by: Words, reason: Words }

// What a person has decided about an entry. A Decision has one for a date, and a Standing has an
// override or a commemoration for a run of years.
pub type Ruling =
  | chosen  // It's picked from among equals or options, which gives it no power over a higher rank.
  | overriding(Approval)
  | moved(to: Date, approval: Approval)
  | commemorated  // It stands beside any other ruling, and has no say in who gets a day.

// If an entry has rulings of the first three kinds, the one that's last here is in force.
pub type Kind = choice | override | move | commemoration

pub fn Ruling.kind(self) -> Kind {
  match self {
    :chosen => :choice
    :overriding(_) => :override
    :moved(_, _) => :move
    :commemorated => :commemoration
  }
}

// How long an override was recorded for.
pub table Term | label: Str {
  one_year     | "override"
  standing     | "standing override"
}

// An override lapses while something outranks it that it wasn't approved against.
pub data Lapse { term: Term, unapproved: List<EntryId> } where not unapproved.is_empty()

// `level` is the rank's place in the table, where 0 is the highest. `rule` is the rank's, unless
// the observance has one of its own. An override that has lapsed isn't its `ruling`, and is among
// its `lapses`, of which it has at most one for each term. `since` is the first year of a standing
// override that holds, which is then the `ruling`.
pub data Entry {
  id: EntryId,
  name: Text,
  source: Source,
  color: Color,
  date: Date?,
  is_past_december: Bool = false,  // It has no date, since its rule runs into the next year.
  rank: Rank,
  level: Size,
  rule: Rule,
  is_plain_weekday: Bool = false,
  ruling: Ruling? = none,
  lapses: List<Lapse> = [],
  since: Year? = none,
}

pub fn Entry.timing(self) -> Timing {
  if @date is some(date) { return :on(date) }
  if @is_past_december { :past_december } else { :no_leap_day }
}

pub fn Entry.outranks(self, other: Entry) -> Bool { @level < other.level }

pub fn Entry.is_overriding(self) -> Bool { @ruling is some(:overriding(_)) }

pub fn Entry.holds_one_year_override(self) -> Bool { @is_overriding() and @since is none }

pub fn Entry.has_lapsed_override(self) -> Bool { not @lapses.is_empty() }

pub fn Entry.lapse(self, term: Term) -> read Lapse? { @lapses.first_where(it => it.term == term) }

pub fn Entry.is_chosen(self) -> Bool { @ruling is some(:chosen) | some(:overriding(_)) }

pub fn Entry.is_left_unchosen(self) -> Bool { @rule == :optional and not @is_chosen() }

pub fn Entry.requested_date(self) -> Date? {
  if @ruling is some(:moved(to, _)) { to } else { none }
}

// Whether this entry lets `feast` be transferred onto its day.
pub fn Entry.is_open_to(self, feast: Entry, by_hand: Bool) -> Bool {
  feast.outranks(self) and (@rank.landing == :open or (by_hand and @rank.landing == :by_hand))
}

// A day of the season would leave nothing behind it, so it only moves if something takes its place.
pub fn Entry.can_move_by_hand(self) -> Bool { @rule.transfers() and @source != :season }

// Whether its rule can carry this entry that far, and that way. By hand it may go either way.
pub fn Entry.can_reach(self, to: Date, by_hand: Bool) -> Bool {
  days = time.days_between(@date else return false, to)
  if days == 0 or days.abs() > @rank.reach { return false }
  if by_hand and not @can_move_by_hand() { return false }

  match @rule {
    :optional | :omit => false
    :later => by_hand or days > 0
    :earlier => by_hand or days < 0
    :nearest => true
  }
}

// A transfer tries the days in this order, so of two that are as near, it takes the later.
pub fn detour(from: Date, to: Date) -> Int {
  days = time.days_between(from, to)
  if days > 0 { 2 * days - 1 } else { -2 * days }
}
