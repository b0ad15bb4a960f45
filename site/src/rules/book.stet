// The book holds all that the secretary has entered. Each year's calendar is worked out from it.
import json { Json }
import time { Date }
import unicode
import ./alike { keeps_earlier_years, settle_alike }
import ./dates { DateRule, Year }
import ./entries { EntryId, Kind, Ruling, Source }
import ./ranks { Rank, Rule, Standard, Words }
import ./seasons { Color }
import ./standing { Lasting, Standing, are_apart }
import ./standing_promises

pub type Calendar = Source where it != :season

// `own_rule` takes the place of its rank's rule.
pub data Observance {
  name: Words,
  calendar: Calendar,
  when: DateRule,
  rank_id: Int,
  color: Color,
  own_rule: Rule? = none,
}

// An observance as it was when somebody looked. Its id alone won't identify it, since after an undo
// or a restored backup another can be given the same one.
pub data Seen { id: Int, observance: Observance }

// Which of its two optional columns a file has.
pub data Columns { has_color: Bool, has_rule: Bool }

pub const all_columns = Columns { has_color: true, has_rule: true }

// A celebration under one rank.
pub data Rival { entry: EntryId, rank_id: Int }

// A decision names the entry's own date, so it doesn't apply while that date is edited to another,
// and says nothing about another year. `against` is what an override was approved against, which
// the book fills in as it records one.
pub data Decision { entry: EntryId, date: Date, ruling: Ruling, against: List<Rival>? = none }

pub fn Decision.is_about(self, entry: EntryId, date: Date) -> Bool {
  @entry == entry and @date == date
}

// A question that the secretary wrote, or the pastor's answer to one that the year raised.
pub data Note { year: Year, question: Words, is_own: Bool, answer: Words? = none }

pub type Book {
  pub parish: Words = "Our parish",
  pub diocese: Words = "Our diocese",
  pub readonly ranks: List<Rank>,
  pub readonly observances: Map<Int, Observance>,
  pub readonly decisions: List<Decision>,
  pub readonly standing: List<Standing> = [],  // These are in the order that they were recorded.
  pub readonly notes: List<Note> = [],
  next_id: Int,
}
  // The seasons and every observance have a rank in the table, and no two ranks share an id.
  claim every standard in Standard.all { has_rank(@ranks, standard.id()) }
  // allow(slow-guard): The table has about a dozen ranks.
  claim every _, observance in @observances { has_rank(@ranks, observance.rank_id) }
  // allow(slow-guard): The table has about a dozen ranks.
  claim every i in 0..@ranks.size {
    every j in 0..i { @ranks[i].id != @ranks[j].id }
  }
  claim every rank in @ranks { rank.id < @next_id }
  claim every id, _ in @observances { id < @next_id }
  // No edit makes two decisions contradict each other. This isn't asked of a book that's already
  // in the browser, which would then be lost whole.
  claim every method {
    if are_consistent(old @decisions) { are_consistent(@decisions) }
  }
  claim every method {
    if are_apart(old @standing) { are_apart(@standing) }
  }

pub Book is Json

pub data UnknownRank {}
pub data NameTaken {}
pub data Outdated {}

fn has_rank(ranks: [Rank], id: Int) -> Bool { ranks.any(rank => rank.id == id) }

pub fn are_consistent(decisions: [Decision]) -> Bool {
  every i in 0..decisions.size {
    every j in 0..i { not contradict(decisions[i], decisions[j]) }
  }
}

// A date has one override and one choice, and an entry isn't both chosen and moved, or moved twice.
// An override can stand beside a choice or a move, since those are made while it has lapsed. A
// commemoration can stand beside anything but a copy of itself.
fn contradict(one: Decision, other: Decision) -> Bool {
  one.date == other.date and match (one.ruling.kind(), other.ruling.kind()) {
    (:override, :override) | (:choice, :choice) => true
    (:commemoration, :commemoration) => one.entry == other.entry
    (:override | :commemoration, _) | (_, :override | :commemoration) => false
    else => one.entry == other.entry
  }
}

pub fn Book.new() -> Book {
  claim result.decisions.is_empty() and result.standing.is_empty()

  table = ranks.standard_ranks()
  Book { ranks: table, observances: Map(), decisions: [], next_id: table.size }
}

// An override from an older page doesn't say what it was approved against. It's read as if it had
// just been recorded, so it covers nothing that's added afterwards.
pub fn Book.from_saved(text: Str) -> Book? {
  claim every saved: Book {
    if json.means(text, saved) { result is some(book) and has_all_of(book, saved) }
  }

  book = try json.try_decode<Book>(text)
  decisions = book.decisions.map(it => if it.against is none { book.as_recorded(it) } else { it })
  Book { ..book, decisions }
}

// A backup may have been edited by hand.
pub fn Book.from_backup(text: Str) -> Book? {
  claim if result is some(book) { are_consistent(book.decisions) and are_apart(book.standing) }

  // A sound backup is accepted, with all that was backed up.
  claim every saved: Book {
    if json.means(text, saved) and are_consistent(saved.decisions) and are_apart(saved.standing) {
      result is some(book) and has_all_of(book, saved)
    }
  }

  book = try Book.from_saved(text)
  if are_consistent(book.decisions) and are_apart(book.standing) { book } else { none }
}

// Nothing differs, except that a decision which lacked `against` may have gained it.
spec fn has_all_of(book: Book, saved: Book) -> Bool {
  book == Book { ..saved, decisions: book.decisions }
    and book.decisions.size == saved.decisions.size
    and every at, was in saved.decisions {
      now = book.decisions[at]
      now == Decision { ..was, against: now.against } and (was.against is none or now == was)
    }
}

pub fn Book.name_of(self, calendar: Calendar) -> Text {
  if calendar == :parish { @parish } else { @diocese }
}

// The rank's place in the table, where 0 is the highest.
pub fn Book.level_of(self, rank_id: Int) -> Size {
  claim result < @ranks.size and @ranks[result].id == rank_id

  @ranks.find_where(rank => rank.id == rank_id) else panic("the book has no such rank")
}

pub fn Book.rank(self, id: Int) -> read Rank { @ranks[@level_of(id)] }

// A spreadsheet names its ranks, so no two may be called the same.
pub fn Book.rank_named(self, name: Str) -> read Rank? {
  @ranks.first_where(rank => is_same_name(rank.name, name))
}

fn is_same_name(one: Str, other: Str) -> Bool { unicode.name_key(one) == unicode.name_key(other) }

// A new rank goes just above the lowest.
pub fn Book.add_rank(edit self, name: Words) {
  claim @ranks.filter(it => it.id != old @next_id) == old @ranks
  claim if succeeds { @ranks.any(it => it.id == old @next_id and it.name == name) }
  claim identical(self, Book { ..old self, ranks: @ranks, next_id: @next_id })

  if @rank_named(name) is not none { fail NameTaken {} }
  @ranks.insert(@ranks.size - 1, Rank { id: @next_id, name, rule: :omit, landing: :open })
  @next_id += 1
}

pub fn Book.update_rank(edit self, rank: Rank) {
  claim if succeeds {
    @ranks == (old @ranks).map(it => if it.id == rank.id { rank } else { it })
  }

  claim identical(self, Book { ..old self, ranks: @ranks })

  if @rank_named(rank.name) is some(other) and other.id != rank.id { fail NameTaken {} }
  if @ranks.find_where(it => it.id == rank.id) is some(at) { @ranks[at] = rank }
}

pub fn Book.move_rank(edit self, id: Int, to: Size) {
  // It goes where it's put, and the others keep their order.
  claim every at, moved in old @ranks {
    if moved.id == id and to < @ranks.size {
      @ranks[to] == moved
        and @ranks[..to] + @ranks[to + 1..] == (old @ranks)[..at] + (old @ranks)[at + 1..]
    }
  }

  claim identical(self, Book { ..old self, ranks: @ranks })

  from = @ranks.find_where(rank => rank.id == id) else return
  rank = @ranks.remove(from)
  @ranks.insert(min(to, @ranks.size), rank)
}

pub fn Book.can_remove_rank(self, id: Int) -> Bool {
  not Standard.all.any(it => it.id() == id) and not @observances.any((_, it) => it.rank_id == id)
}

pub fn Book.remove_rank(edit self, id: Int) {
  claim every rank in old @ranks { rank.id == id or @ranks.has(rank) }
  claim identical(self, Book { ..old self, ranks: @ranks })

  if @can_remove_rank(id) and @ranks.find_where(rank => rank.id == id) is some(at) {
    @ranks.remove(at)
  }
}

pub fn Book.look_at(self, id: Int) -> Seen? { Seen { id, observance: try @observances.get(id) } }

// Replaces the observance that was seen. With none, this one is added under a new id.
pub fn Book.save_observance(edit self, seen: Seen?, observance: Observance) {
  spec saved_as = seen?.id else (old @next_id)
  spec is_current = if seen is some(it) { (old @observances).get(it.id) == it.observance }
  claim only_touches(seen, old self, self)
  claim succeeds == (is_current and has_rank(old @ranks, observance.rank_id))
  claim if fails { identical(self, old self) } else { @observances.get(saved_as) == observance }
  claim every other: Int {
    other == saved_as or @observances.get(other) == (old @observances).get(other)
  }

  claim identical(self, Book { ..old self, observances: @observances, next_id: @next_id })

  if seen is some(known) and @look_at(known.id) != known { fail Outdated {} }
  if not has_rank(@ranks, observance.rank_id) { fail UnknownRank {} }
  if seen is some(known) {
    @observances[known.id] = observance
  } else {
    @observances[@next_id] = observance
    @next_id += 1
  }
}

pub fn Book.remove_observance(edit self, seen: Seen) {
  spec id = seen.id
  claim only_touches(seen, old self, self)
  claim succeeds == ((old @observances).get(id) == seen.observance)
  claim if fails { identical(self, old self) } else { not @observances.has(id) }
  claim every other: Int {
    other == id or @observances.get(other) == (old @observances).get(other)
  }

  claim every it: Decision {
    if succeeds {
      @decisions.has(it) == (old @decisions.has(it) and it.entry != :observance(id))
    }
  }

  claim if succeeds {
    @standing == (old @standing).filter(it => it.observance != id)
  }

  claim identical(self, Book {
    ..old self,
    observances: @observances,
    decisions: @decisions,
    standing: @standing,
  })

  if @look_at(seen.id) != seen { fail Outdated {} }
  @observances.retain((other, _) => other != seen.id)
  @decisions.retain(decision => decision.entry != :observance(seen.id))
  @standing.retain(it => it.observance != seen.id)
}

// No observance is lost or altered, unless it was just as it had been seen.
spec fn only_touches(seen: Seen?, was: Book, now: Book) -> Bool {
  every id, observance in was.observances {
    now.observances.get(id) == observance or seen == Seen { id, observance }
  }
}

// An observance whose name is still there keeps its id, and so the decisions about it. It also
// keeps what the file has no column for.
pub fn Book.replace_calendar(
  edit self,
  calendar: Calendar,
  incoming: [Observance],
  columns: Columns,
) {
  require incoming.all(it => it.calendar == calendar)

  // It's all or nothing.
  claim succeeds == incoming.all(it => has_rank(old @ranks, it.rank_id))
  claim if fails { identical(self, old self) }
  claim only_changes(calendar, old self, self)

  // What the file still lists doesn't go, or hand its decisions to a namesake on another date.
  claim every id, it in old @observances {
    if is_still_listed(id, it, old self, incoming) {
      @observances.get(id) is some(now) and reads_the_same(now, it)
    }
  }

  // A file changes nothing that it has no column for.
  claim every id, was in old @observances {
    if @observances.get(id) is some(now) { only_differs_in(columns, was, now) }
  }

  // The calendar has what the file has, and nothing else.
  claim if succeeds {
    every wanted in incoming {
      any id, it in @observances { is_read_from(wanted, columns, id, it, old self) }
    }
  }

  claim if succeeds {
    every id, it in @observances {
      it.calendar != calendar
        or any row in incoming { is_read_from(row, columns, id, it, old self) }
    }
  }

  if not incoming.all(it => has_rank(@ranks, it.rank_id)) { fail UnknownRank {} }
  var leaving = @observances.keys().filter(id => @observances.get(id)?.calendar == calendar)
  for done, listed in incoming {
    invariant only_changes(calendar, old self, self) and @decisions == old @decisions
    invariant @standing == old @standing
    invariant every id, _ in old @observances { @observances.has(id) }
    invariant every id in leaving {
      (old @observances).get(id) is some(it)
        and @observances.get(id) == it
        and not is_still_listed(id, it, old self, incoming[..done])
    }

    invariant every id, it in old @observances {
      if is_still_listed(id, it, old self, incoming) {
        @observances.get(id) is some(now) and reads_the_same(now, it)
      }
    }

    invariant every id, was in old @observances {
      if @observances.get(id) is some(now) { only_differs_in(columns, was, now) }
    }

    invariant leaving.all_distinct(id => id)
    invariant every id in leaving { @observances.get(id)?.calendar == calendar }
    invariant every id, it in @observances {
      it.calendar != calendar
        or leaving.has(id)
        or any row in incoming { is_read_from(row, columns, id, it, old self) }
    }

    invariant every wanted in incoming[..done] {
      any id, it in @observances {
        is_read_from(wanted, columns, id, it, old self) and not leaving.has(id)
      }
    }

    at = @find_predecessor(listed, leaving, incoming)
    spec before = @observances
    spec was_leaving = leaving
    staying = if at is some(found) { @look_at(leaving.remove(found)) } else { none }
    spec saved_as = staying?.id else @next_id
    var observance = listed
    if staying?.observance is some(was) {
      if not columns.has_color { observance.color = was.color }
      if not columns.has_rule { observance.own_rule = was.own_rule }
    }

    @save_observance(staying, observance)

    // The row is saved for good, and the earlier rows are left alone.
    prove @observances.get(saved_as) == observance and not leaving.has(saved_as)
    prove is_read_from(listed, columns, saved_as, observance, old self)
    prove every id, it in before {
      was_leaving.has(id) or (@observances.get(id) == it and not leaving.has(id))
    }
  }

  @observances.retain((id, _) => not leaving.has(id))
  @decisions.retain(it => not (it.entry is :observance(id) and leaving.has(id)))
  @standing.retain(it => not leaving.has(it.observance))
}

// Namesakes go by their dates. One only takes a new date if the file no longer has its old one.
fn Book.find_predecessor(self, new: Observance, ids: [Int], incoming: [Observance]) -> Size? {
  claim if result is some(at) {
    at < ids.size
      and @observances.get(ids[at]) is some(it)
      and (reads_the_same(it, new) or not incoming.any(row => reads_the_same(row, it)))
  }

  claim every id in ids {
    if @observances.get(id) is some(it) and reads_the_same(it, new) {
      result is some(at) and @observances.get(ids[at]) is some(found) and reads_the_same(found, new)
    }
  }

  if ids.find_where(id => @observances.get(id) is some(it) and it.is_same_as(new)) is some(at) {
    return at
  }

  ids.find_where(id => {
    @observances.get(id) is some(it)
      and is_same_name(it.name, new.name)
      and not incoming.any(row => row.is_same_as(it))
  })
}

fn Observance.is_same_as(self, other: Observance) -> Bool {
  @when == other.when and is_same_name(@name, other.name)
}

// They have one date, and one name to a reader, whatever its capitals or the bytes of its accents.
spec fn reads_the_same(one: Observance, other: Observance) -> Bool {
  one.when == other.when and unicode.name_key(one.name) == unicode.name_key(other.name)
}

// A row has its name and date, and can't be meant for a twin.
spec fn is_still_listed(id: Int, it: Observance, book: Book, rows: [Observance]) -> Bool {
  is_listed = any row in rows { reads_the_same(row, it) }
  is_listed and every other, twin in book.observances {
    other == id or twin.calendar != it.calendar or not reads_the_same(twin, it)
  }
}

// A new observance is just its row, and one that stays is its row in each column that the file has.
spec fn is_read_from(
  row: Observance,
  columns: Columns,
  id: Int,
  it: Observance,
  was: Book,
) -> Bool {
  if not was.observances.has(id) { return it == row }
  it == Observance { ..row, color: it.color, own_rule: it.own_rule }
    and (not columns.has_color or it.color == row.color)
    and (not columns.has_rule or it.own_rule == row.own_rule)
}

spec fn only_differs_in(columns: Columns, was: Observance, now: Observance) -> Bool {
  now == Observance {
    ..was,
    name: now.name,
    when: now.when,
    rank_id: now.rank_id,
    color: if columns.has_color { now.color } else { was.color },
    own_rule: if columns.has_rule { now.own_rule } else { was.own_rule },
  }
}

// The other calendar is as it was, and a decision only goes if its observance does.
spec fn only_changes(calendar: Calendar, was: Book, now: Book) -> Bool {
  none_lost = every id, it in was.observances {
    it.calendar == calendar or now.observances.get(id) == it
  }

  none_added = every id, it in now.observances {
    it.calendar == calendar or was.observances.get(id) == it
  }

  decisions_kept = every it in was.decisions {
    now.decisions.has(it)
      or (it.entry is :observance(id) and was.observances.has(id) and not now.observances.has(id))
  }

  standing_kept = every it in was.standing {
    now.standing.has(it)
      != (was.observances.has(it.observance) and not now.observances.has(it.observance))
  }

  none_lost
    and none_added
    and decisions_kept
    and standing_kept
    and now.standing.all(it => was.standing.has(it))
    and now.decisions.all(it => was.decisions.has(it))
    and now.ranks == was.ranks
    and now.notes == was.notes
    and now.parish == was.parish
    and now.diocese == was.diocese
}

// Returns false for the choice of a feast whose move by hand has to be withdrawn first.
pub fn Book.decide(edit self, decision: Decision) -> ignorable Bool {
  // Nobody approves a choice, so it never erases a move by hand or an override, even a lapsed one.
  claim every other in old @decisions {
    if decision.ruling == :chosen and other.ruling != :chosen { @decisions.has(other) }
  }

  // A commemoration erases no other kind of decision, and none erases it.
  claim every other in old @decisions {
    if (decision.ruling == :commemorated) != (other.ruling == :commemorated) {
      @decisions.has(other)
    }
  }

  claim every year: Year {
    if decision.ruling == :commemorated { settle_alike(old self, self, year) }
  }

  // A lapsed override only gives way to another override for that day.
  claim every other in old @decisions {
    if (old self).has_lapsed(other) and not @decisions.has(other) {
      decision.ruling is :overriding(_) and decision.date == other.date
    }
  }

  // No decision erases one for another date, or another feast's move. A move erases only its own.
  claim every other in old @decisions {
    @decisions.has(other)
      or (other.date == decision.date
        and (other.entry == decision.entry
          or (other.ruling is not :moved(_, _) and decision.ruling is not :moved(_, _))))
  }

  // It's saved as it was given, and an override against just what outranks it now.
  claim if result {
    any it in @decisions {
      it == Decision { ..decision, against: it.against }
        and (it.ruling is not :overriding(_)
          or it.against == (old self).rivals_above(it.entry, it.date))
    }
  }

  // Nothing else is refused.
  claim result
    or (decision.ruling == :chosen and any other in old @decisions {
      other.ruling is :moved(_, _) and contradict(other, decision)
    })

  // It's recorded, and the only records that go are those that it replaces.
  claim if result {
    every other: Decision {
      @decisions.has(other)
        == (other == (old self).as_recorded(decision)
          or (old @decisions.has(other) and not (old self).replaces(decision, other)))
    }
  } else {
    @decisions == old @decisions
  }

  claim identical(self, Book { ..old self, decisions: @decisions })

  if decision.ruling == :chosen and @decision(decision.entry, decision.date, :move) is not none {
    return false
  }

  @decisions = without(@decisions, other => @replaces(decision, other)) + [@as_recorded(decision)]
  true
}

// Besides what it contradicts, an override replaces its day's choice and its own feast's move. A
// move replaces its feast's override, unless that has lapsed.
fn Book.replaces(self, new: Decision, other: Decision) -> Bool {
  new.date == other.date and match (new.ruling.kind(), other.ruling.kind()) {
    (:override, :choice) => true
    (:override, :move) => new.entry == other.entry
    (:move, :override) => new.entry == other.entry and not @has_lapsed(other)
    else => contradict(other, new)
  }
}

fn Book.as_recorded(self, decision: Decision) -> Decision {
  if decision.ruling is not :overriding(_) { return decision }
  Decision { ..decision, against: @rivals_above(decision.entry, decision.date) }
}

// All that belongs to this date and outranks the entry, even if it's optional or has moved away.
pub fn Book.rivals_above(self, entry: EntryId, date: Date) -> List<Rival> {
  claim every rank_id: Int {
    every rival: Rival {
      if @is_on(Rival { entry, rank_id }, date) {
        result.has(rival) == (@is_on(rival, date) and @level_of(rival.rank_id) < @level_of(rank_id))
      }
    }
  }

  year = Year.of(date.year) else return []
  level = @level_of(match entry {
    :season(_) => seasons.season_day(date, year).rank.id()
    :observance(id) => @observances.get(id)?.rank_id else return []
  })

  @all_on(date, year).filter(it => @level_of(it.rank_id) < level)
}

fn Book.all_on(self, date: Date, year: Year) -> List<Rival> {
  proved require date.year == year
  claim every rival: Rival { result.has(rival) == @is_on(rival, date) }

  season = Rival { entry: :season(date), rank_id: seasons.season_day(date, year).rank.id() }
  var all: List<Rival> = [season]
  for id, it in @observances {
    invariant every rival: Rival {
      all.has(rival)
        == (@is_on(rival, date) and not (rival.entry is :observance(later) and _rest.has(later)))
    }

    if it.when.date_in(year) == date {
      all.push(Rival { entry: :observance(id), rank_id: it.rank_id })
    }
  }

  all
}

// The book has this celebration on this date, under this rank.
pub spec fn Book.is_on(self, rival: Rival, date: Date) -> Bool {
  year = Year.of(date.year) else return false
  match rival.entry {
    :season(day) => day == date and rival.rank_id == seasons.season_day(date, year).rank.id()
    :observance(id) => @observances.get(id) is some(it)
      and it.when.date_in(year) == date
      and it.rank_id == rival.rank_id
  }
}

pub fn Book.decision(self, entry: EntryId, date: Date, kind: Kind) -> read Decision? {
  @decisions.first_where(it => it.is_about(entry, date) and it.ruling.kind() == kind)
}

pub fn Book.withdraw(edit self, entry: EntryId, date: Date, kind: Kind) {
  claim every year: Year {
    if kind == :commemoration { settle_alike(old self, self, year) }
  }

  claim every other: Decision {
    @decisions.has(other)
      == (old @decisions.has(other)
        and (other.entry, other.date, other.ruling.kind()) != (entry, date, kind))
  }

  claim identical(self, Book { ..old self, decisions: @decisions })

  @decisions = without(@decisions, it => it.is_about(entry, date) and it.ruling.kind() == kind)
}

// Records a commemoration or an override for every year from this one. If the observance has no
// date in this year, there's nothing to record it against.
pub fn Book.decide_every_year(edit self, id: Int, year: Year, ruling: Lasting) {
  claim keeps_earlier_years(old self, self, year)
  claim every any_year: Year {
    if ruling == :commemorated { settle_alike(old self, self, any_year) }
  }

  // It's recorded last, and an override against just what outranks it now. Of the one-year
  // decisions, only those go that a one-year decision would replace.
  claim every date: Date {
    if @observances.get(id)?.when.date_in(year) == date {
      against = if ruling == :commemorated {
        []
      } else {
        (old self).rivals_above(:observance(id), date)
      }

      @standing.last() == Standing { observance: id, ruling, against, first: year }
        and every other: Decision {
          @decisions.has(other)
            == (old @decisions.has(other)
              and not (old self).replaces(Decision { entry: :observance(id), date, ruling }, other))
        }
    }
  }

  claim every it in old @standing {
    it.is_for(:observance(id), ruling.kind()) or @standing.has(it)
  }

  claim identical(self, Book { ..old self, decisions: @decisions, standing: @standing })

  observance = @observances.get(id) else return
  date = observance.when.date_in(year) else return
  this_year = @as_recorded(Decision { entry: :observance(id), date, ruling })
  new = Standing { observance: id, ruling, against: this_year.against else [], first: year }
  @decisions = without(@decisions, other => @replaces(this_year, other))
  @standing = standing.with_new(@standing, new)
}

pub fn Book.set_skipped(edit self, which: Standing, year: Year, is_skipped: Bool) {
  claim keeps_earlier_years(old self, self, year)
  claim only_changes_standing(which, old self, self)
  claim if old @standing.has(which) { @standing.has(which.with_skip(year, is_skipped)) }

  at = @standing.find(which) else return
  @standing[at] = which.with_skip(year, is_skipped)
}

pub fn Book.end_standing(edit self, which: Standing, year: Year) {
  claim keeps_earlier_years(old self, self, year)
  claim only_changes_standing(which, old self, self)
  claim every it in @standing {
    it == which.before(year) or (it != which and old @standing.has(it))
  }

  @standing = standing.stopped(@standing, year, it => it == which)
}

spec fn only_changes_standing(which: Standing, was: Book, now: Book) -> Bool {
  others_kept = every it in was.standing { it == which or now.standing.has(it) }
  others_kept and identical(now, Book { ..was, standing: now.standing })
}

// The standing overrides that apply in this year, with nothing in them about any other.
pub fn Book.overrides_in(self, year: Year) -> List<Standing> {
  claim if are_apart(@standing) { standing_promises.one_each(result) }
  claim every it: Standing {
    result.has(it) == any whole in @standing {
      whole.ruling is :overriding(_)
        and whole.applies_in(year)
        and it == Standing { ..whole, last: none, skips: [] }
    }
  }

  standing.overrides_in(@standing, year)
}

// Everyone who has approved something, each named once.
pub fn Book.approvers(self) -> List<Text> {
  var names = List<Text>()
  for ruling in @decisions.map(it => it.ruling) + @standing.map(it => it.ruling) {
    if ruling is :overriding(approval) | :moved(_, approval) and not names.has(approval.by) {
      names.push(approval.by)
    }
  }

  names
}

// The ruling that's in force, which a lapsed override isn't. One that holds again goes before a
// choice that was made meanwhile, but not before a move by hand, which is the later approval.
pub fn Book.ruling(self, entry: EntryId, date: Date) -> Ruling? {
  // What's found is on record for this entry and this date, and no such record is missed.
  claim result is not some(:commemorated)
  claim if result is some(ruling) {
    any it in @decisions {
      it.is_about(entry, date) and it.ruling == ruling and not @has_lapsed(it)
    }
  }

  claim every it in @decisions {
    if it.is_about(entry, date) and not @has_lapsed(it) {
      match it.ruling {
        :moved(_, _) => result is some(:moved(_, _))
        :overriding(_) => result is some(:moved(_, _)) | some(:overriding(_))
        :chosen => result is not none
        :commemorated => true
      }
    }
  }

  in_force = rulings_on(@decisions, entry, date).filter(it => not @has_lapsed(it))
  in_force.max_by(it => Int(it.ruling.kind()))?.ruling
}

// The entry's decisions that have a say in who gets a day.
pub fn rulings_on(all: [Decision], entry: EntryId, date: Date) -> List<Decision> {
  all.filter(it => it.is_about(entry, date) and it.ruling != :commemorated)
}

fn without(all: [Decision], goes: fn(Decision) -> Bool) -> List<Decision> {
  claim every it: Decision { result.has(it) == (all.has(it) and not goes(it)) }
  claim if are_consistent(all) { are_consistent(result) }
  claim every date: Date {
    every entry: EntryId {
      if all.all(it => not goes(it) or it.date != date or it.ruling == :commemorated) {
        identical(rulings_on(result, entry, date), rulings_on(all, entry, date))
      }
    }
  }

  all.filter(it => not goes(it))
}

// Whether she wants this entry commemorated if it loses its date.
pub fn Book.commemorates(self, entry: EntryId, date: Date) -> Bool {
  spec is_recorded = any it in @decisions {
    it.is_about(entry, date) and it.ruling == :commemorated
  }

  claim result
    == (is_recorded or any it in @standing {
      it.ruling == :commemorated
        and entry == :observance(it.observance)
        and Year.of(date.year) is some(year)
        and it.applies_in(year)
    })

  @decision(entry, date, :commemoration) is not none or @commemorates_every_year(entry, date)
}

pub fn Book.commemorates_every_year(self, entry: EntryId, date: Date) -> Bool {
  standing.commemorates(@standing, entry, Year.of(date.year) else return false)
}

// If this entry has an override, these are what outrank it and weren't approved against.
pub fn Book.unapproved(self, entry: EntryId, date: Date) -> List<EntryId> {
  claim every it in @decisions {
    if are_consistent(@decisions) and it.is_about(entry, date) and it.ruling is :overriding(_) {
      result == @uncovered_by(it).map(rival => rival.entry)
    }
  }

  rulings = rulings_on(@decisions, entry, date)
  override = rulings.first_where(it => it.ruling is :overriding(_)) else return []
  @uncovered_by(override).map(rival => rival.entry)
}

pub fn Book.has_lapsed(self, decision: Decision) -> Bool {
  decision.ruling is :overriding(_) and not @uncovered_by(decision).is_empty()
}

pub fn Book.uncovered_by(self, override: Decision) -> List<Rival> {
  @rivals_above(override.entry, override.date)
    .filter(rival => not (override.against is some(approved) and approved.has(rival)))
}

pub fn Book.ask(edit self, year: Year, question: Words) {
  claim any note in @notes {
    note.year == year and note.question == question and note.is_own
  }

  claim only_changes_note(year, question, old self, self)

  match @find_note(year, question) {
    some(at) => @notes[at].is_own = true
    none => @notes.push(Note { year, question, is_own: true })
  }
}

pub fn Book.answer_to(self, year: Year, question: Str) -> Text? {
  @notes[try @find_note(year, question)].answer
}

// With no answer, the question is open again.
pub fn Book.answer(edit self, year: Year, question: Words, answer: Words?) {
  claim any note in @notes {
    note.year == year and note.question == question and note.answer == answer
  }

  // To answer her own question doesn't take it off her list.
  claim every was in old @notes {
    if was.is_own {
      @notes.any(it => it.is_own and it.year == was.year and it.question == was.question)
    }
  }

  claim only_changes_note(year, question, old self, self)

  match @find_note(year, question) {
    some(at) => @notes[at].answer = answer
    none => @notes.push(Note { year, question, is_own: false, answer })
  }
}

pub fn Book.remove_question(edit self, year: Year, question: Str) {
  claim only_changes_note(year, question, old self, self)

  if @find_note(year, question) is some(at) { @notes.remove(at) }
}

// Every other question and answer is still there, and the rest of the book is as it was.
spec fn only_changes_note(year: Year, question: Str, was: Book, now: Book) -> Bool {
  others_kept = every note in was.notes {
    (note.year == year and note.question == question) or now.notes.has(note)
  }

  others_kept and identical(now, Book { ..was, notes: now.notes })
}

fn Book.find_note(self, year: Year, question: Str) -> Size? {
  @notes.find_where(note => note.year == year and note.question == question)
}
