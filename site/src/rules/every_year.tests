// Commemorations and standing decisions under drawn edits, beside a model that writes each standing
// decision into a diary for every year, and carries one out as a one-year override.
import json
import time { Date }
import ./book { Book, Decision }
import ./cases { cases }
import ./commemorations
import ./dates { MonthDay, Year }
import ./entries { Entry, EntryId, Kind }
import ./fixtures { approval, entry_of, observance_of, picked_id }
import ./ordo { Fate, Ordo }
import ./questions { questions }
import ./ranks { Places, Rank, Rule, Standard }
import ./standing_years { Lasting }
import ./year { settle_year }

// 4 July is a Sunday in 2027 and 2032. 17 March is the 2nd Sunday of Lent in 2030 and 2041, and the
// 3rd in 2047. Otherwise they're weekdays.
const years: [Year] = [2027, 2030, 2032, 2041, 2047]
type When = Int where 0 <= it <= 4
type Day = march | july
data Saint { day: Day, rank: Standard, rule: Rule? = none, is_diocesan: Bool = false }

// A u8 picks an observance, or a standing decision.
type Edit =
  | add(Saint)
  | change(u8, Saint)
  | remove(u8)
  | reorder(Standard, Standard)
  | admit(Standard, Places)
  | once(u8, When, Kind)
  | withdraw(u8, When, Kind)
  | override_from(u8, When)
  | commemorate_from(u8, When)
  | skip(u8, When, Bool)
  | end(u8, When)

// One year of a standing decision. `over` has what it was approved against, as `cover` puts it.
data Line {
  year: Year,
  id: Int,
  kind: Kind,
  since: Year,
  over: List<Text>,
  is_skipped: Bool = false,
}

// `plain` gets every edit but the standing decisions, which go in the diary.
data Office { book: Book = Book(), plain: Book = Book(), diary: List<Line> = [] }

fn month_day(day: Day) -> MonthDay {
  if day == :march { MonthDay { month: 3, day: 17 } } else { MonthDay { month: 7, day: 4 } }
}

fn cover(it: Entry) -> Text {
  if it.id is :observance(id) { return "{id} as {it.rank.name}" }
  if it.rank.name is "Sunday" | "Privileged weekday" | "Weekday" { return "any {it.rank.name}" }
  "{it.name} as {it.rank.name}"
}

fn above(entry: Entry, ordo: Ordo) -> List<Entry> {
  ordo.placements.map(it => it.entry).filter(it => it.date == entry.date and it.level < entry.level)
}

fn Office.both(edit self, make: fn(edit Book)) {
  make(edit @book)
  make(edit @plain)
}

fn Office.save(edit self, id: Int?, saint: Saint) {
  observance = observance_of(
    "Saint {9 - @book.observances.size % 10}",
    :fixed(month_day(saint.day)),
    saint.rank,
    calendar: if saint.is_diocesan { :diocese } else { :parish },
    rule: saint.rule,
    color: :red,
  )

  seen = if id is some(known) { @book.look_at(known) } else { none }
  @both(book => book.save_observance(seen, observance) catch _ { panic("its rank is standard") })
}

fn Office.decision(self, pick: u8, when: When, kind: Kind) -> Decision? {
  id = try picked_id(@book, pick)
  date = try @book.observances.get(id)?.when.date_in(years[when])
  Decision {
    entry: :observance(id),
    date,
    ruling: match kind {
      :choice => :chosen
      :override => :overriding(approval)
      :move => :moved(try date.plus_days(2), approval)
      :commemoration => :commemorated
    },
  }
}

fn Office.record_from(edit self, pick: u8, when: When, kind: Kind) {
  (id, since) = (picked_id(@book, pick) else return, years[when])
  decision = @decision(pick, when, kind) else return
  @book.decide_every_year(id, since, Lasting(decision.ruling))
  @plain.decide(decision)
  @plain.withdraw(decision.entry, decision.date, kind)

  ordo = settle_year(@plain, since)
  over = above(entry_of(id, ordo), ordo).map(cover)
  @diary.retain(it => it.id != id or it.kind != kind or it.year < since)
  for year in years[when..] { @diary.push(Line { year, id, kind, since, over }) }
}

// With no `is_skipped`, it ends the decision.
fn Office.amend(edit self, pick: u8, year: Year, is_skipped: Bool?) {
  if @book.standing.is_empty() { return }
  which = copy @book.standing[pick % @book.standing.size]
  key = (which.observance, which.ruling.kind(), which.first)
  if is_skipped is some(flag) {
    @book.set_skipped(which, year, flag)
    for edit it in @diary {
      if (it.id, it.kind, it.since) == key and it.year == year { it.is_skipped = flag }
    }
  } else {
    @book.end_standing(which, year)
    @diary.retain(it => (it.id, it.kind, it.since) != key or it.year < year)
  }
}

fn Office.apply(edit self, step: Edit) {
  match step {
    :add(saint) => @save(none, saint)
    :change(pick, saint) => @save(picked_id(@book, pick), saint)
    :remove(pick) => {
      seen =
        @book.look_at(picked_id(@book, pick) else return) else panic("it was picked from the book")
      @both(book => book.remove_observance(seen) catch _ { panic("both books have it") })
      @diary.retain(it => it.id != seen.id)
    }
    :reorder(rank, to) => @both(book => book.move_rank(rank.id(), Int(to)))
    :admit(rank, admits) => @both(book => {
      book.update_rank(Rank { ..book.rank(rank.id()), admits }) catch _ {
        panic("it keeps its name")
      }
    })
    :once(pick, when, kind) => {
      decision = @decision(pick, when, kind) else return
      @both(book => _ = book.decide(decision))
    }
    :withdraw(pick, when, kind) => {
      decision = @decision(pick, when, kind) else return
      @both(book => book.withdraw(decision.entry, decision.date, kind))
    }
    :override_from(pick, when) => @record_from(pick, when, :override)
    :commemorate_from(pick, when) => @record_from(pick, when, :commemoration)
    :skip(pick, when, is_skipped) => @amend(pick, years[when], is_skipped)
    :end(pick, when) => @amend(pick, years[when], none)
  }
}

fn Office.lines(self, year: Year, kind: Kind) -> List<Line> {
  @diary.filter(it => it.year == year and it.kind == kind and not it.is_skipped)
}

fn renewals(book: Book, year: Year, ordo: Ordo) -> List<Text> {
  asked = questions(book, year, ordo, cases(ordo)).filter(it => it.text.contains("renewed"))
  asked.map(it => Text(it.text.cut_text(" Should").0))
}

fn Office.check_overrides(self, year: Year, settled: Ordo) {
  unaided = settle_year(@plain, year)
  var lapses = renewals(@plain, year, unaided), holders = Map<Date, Line>()
  for line in @lines(year, :override) {
    entry = entry_of(line.id, unaided)
    date = entry.date else continue
    if unaided.claimants(date).any(it => it.entry.is_overriding()) { continue }
    if @plain.decision(entry.id, date, :move) is not none { continue }
    higher = above(entry, unaided)
    others = higher.filter(it => not line.over.has(cover(it)))
    if not others.is_empty() {
      names = others.sorted_by(it => (it.level, it.name[..])).map(it => it.name).join(" and ")
      lapses.push("The override for {entry.name} wasn't approved against {names}.")
    } else if not higher.is_empty() {
      holders[date] = line
    }
  }

  var model = copy @plain
  for date, line in holders {
    model.decide(Decision { entry: :observance(line.id), date, ruling: :overriding(approval) })
    expect entry_of(line.id, settled).since == line.since
  }

  expect settled.placements.count(it => it.entry.since is not none) == holders.size
  expect fates(settled) == fates(settle_year(model, year))
  found = renewals(@book, year, settled)
  expect found.all(it => lapses.has(it)) and lapses.all(it => found.has(it))
}

fn fates(ordo: Ordo) -> Map<EntryId, Fate> { Map.of(ordo.placements, it => (it.entry.id, it.fate)) }

fn Office.check_commemorations(self, year: Year, settled: Ordo) {
  var expected = List<Text>()
  for day in Day.all {
    date = dates.date(year, month_day(day).month, month_day(day).day)
    rank = settled.principal(date)?.entry.rank else panic("every day has a celebration")
    places = rank.admits
      else (if Standard.sunday.id() <= rank.id <= Standard.local_memorial.id() { 1 } else { 0 })
    wanting = settled.claimants(date).filter(it => {
      it.day() is none
        and it.fate != :omitted(:not_chosen)
        and it.entry.id is :observance(id)
        and (@plain.decision(it.entry.id, date, :commemoration) is not none
          or @lines(year, :commemoration).any(line => line.id == id))
    })

    in_order =
      wanting.map(it => (it.entry.level, it.entry.source == :parish, it.entry.name)).sorted()
    for at, it in in_order {
      if at < places { expected.push("{date} {it.2}") }
    }
  }

  expect commemorations.of_year(settled)
      .map(it => "{it.entry.date else panic("it has a date")} {it.entry.name}")
    == expected
}

// Both days are crowded, and have decisions for the edits to upset.
fn crowded_office() -> Office {
  var office = Office {}
  for day in Day.all {
    office.apply(:add(Saint { day, rank: :memorial, is_diocesan: true }))
    office.apply(:add(Saint { day, rank: :local_memorial, rule: :nearest }))
    office.apply(:add(Saint { day, rank: :local_memorial }))
  }

  for pick in [u8(2), 1, 5] { office.apply(:override_from(pick, 0)) }
  for pick in [u8(0), 2, 3, 5] { office.apply(:commemorate_from(pick, 0)) }
  office.apply(:override_from(0, 1))
  office
}

test "after any edits, each year is as its diary says" (edits: List<Edit>) {
  set_time_limit(240s)
  var office = crowded_office()
  for step in edits { office.apply(step) }
  expect office.book.decisions == office.plain.decisions
  for year in years {
    settled = settle_year(office.book, year)
    office.check_overrides(year, settled)
    office.check_commemorations(year, settled)
  }

  expect Book.from_backup(json.encode(office.book)) == office.book
}

test "no fate changes when a standing commemoration is skipped or ended, or a rank admits more" (
  edits: List<Edit>,
  when: When,
  rank: Standard,
  places: Places,
) {
  set_time_limit(240s)
  var office = crowded_office()
  for step in edits { office.apply(step) }
  before = years.map(year => fates(settle_year(office.book, year)))
  office.apply(:admit(rank, places))
  for at, it in office.book.standing.filter(it => it.ruling == :commemorated) {
    if at % 2 == 0 {
      office.book.set_skipped(it, years[when], true)
    } else {
      office.book.end_standing(it, years[when])
    }
  }

  expect years.map(year => fates(settle_year(office.book, year))) == before
}

test "a standing decision changes no earlier year, and a commemoration no fate" (
  edits: List<Edit>,
  pick: u8,
  when: When,
) {
  set_time_limit(240s)
  var office = crowded_office()
  for step in edits { office.apply(step) }
  before = years.map(year => settle_year(office.book, year))
  for step in [Edit.commemorate_from(pick, when), :once(pick, when, :commemoration)] {
    office.apply(step)
  }

  expect years.map(year => settle_year(office.book, year).placements)
    == before.map(it => it.placements)

  for step in [Edit.skip(pick, when, true), :end(pick, when), :override_from(pick, when)] {
    office.apply(step)
  }

  expect years[..when].map(year => settle_year(office.book, year)) == before[..when]
}
