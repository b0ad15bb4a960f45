// Overrides under drawn edits, beside a plain record of what each was approved against.
import json
import time { Date }
import ./book { Book, Decision }
import ./cases { cases }
import ./dates
import ./entries { Entry, EntryId, Ruling }
import ./fixtures {
  approval, fixed, load, observance_of, parish_with, picked_id, questions_in, rule_on,
}
import ./ordo { Fate, Ordo }
import ./questions { questions }
import ./ranks { Rule, Standard, Words }
import ./report
import ./year { settle_year }

// In July 2027 these are a Saturday and a Sunday.
type Day = Int where 3 <= it <= 4
data Saint { day: Day, rank: Standard, rule: Rule? = none }

type Edit =
  | add(Saint)
  | change(u8, Saint)
  | remove(u8)
  | reorder(Standard, Standard)
  | override(Day, u8)
  | choose(Day, u8)
  | reopen(Day, u8)
  | withdraw(Day)

// What the pastor saw when he approved it: who was above it, and each one's rank.
data Approved { entry: EntryId, over: List<(EntryId, Int)> }
data Office { book: Book = Book(), approved: Map<Int, Approved> = Map() }

fn july(day: Int) -> Date { dates.date(2027, 7, day) }

fn entries_on(ordo: Ordo, day: Int) -> List<Entry> { ordo.claimants(july(day)).map(it => it.entry) }

fn Office.entry(self, day: Day, pick: u8) -> Entry {
  all = entries_on(settle_year(@book, 2027), day)
  all[pick % all.size]
}

fn Office.save(edit self, id: Int?, saint: Saint) {
  seen = if id is some(known) { @book.look_at(known) } else { none }
  (name, when) = ("Saint {@book.observances.size}", fixed(7, saint.day))
  observance = observance_of(Words(name), when, saint.rank, calendar: :diocese, rule: saint.rule)
  @book.save_observance(seen, observance)
}

fn Office.apply(edit self, step: Edit) {
  match step {
    :add(saint) => @save(none, saint)
    :change(pick, saint) => @save(picked_id(@book, pick), saint)
    :remove(pick) => @book.remove_observance(
      @book.look_at(picked_id(@book, pick) else return) else panic("it's there")
    )
    :reorder(rank, to) => @book.move_rank(rank.id(), Int(to))
    :choose(day, pick) =>
      @book.decide(Decision { entry: @entry(day, pick).id, date: july(day), ruling: :chosen })
    :reopen(day, pick) => @book.withdraw(@entry(day, pick).id, july(day), :choice)
    :withdraw(day) =>
      @book.withdraw(@approved.swap_remove(day)?.entry else return, july(day), :override)
    :override(day, pick) => {
      (all, entry) = (entries_on(settle_year(@book, 2027), day), @entry(day, pick))
      over = all.filter(it => it.level < entry.level).map(it => (it.id, it.rank.id))
      @approved[day] = Approved { entry: entry.id, over }
      @book.decide(Decision { entry: entry.id, date: july(day), ruling: :overriding(approval) })
    }
  }
}

// The entry whose override should hold on this day, and what the pastor should be asked about it.
fn Office.expected(self, ordo: Ordo, day: Int) -> (List<EntryId>, List<Text>) {
  all = entries_on(ordo, day)
  approved = @approved.get(day) else return ([], [])
  entry = all.first_where(it => it.id == approved.entry) else return ([], [])
  others = all.filter(it => it.level < entry.level and not approved.over.has((it.id, it.rank.id)))
  if others.is_empty() { return ([entry.id], []) }
  names = others.sorted_by(it => (it.level, it.name[..])).map(it => it.name).join(" and ")
  ([], ["The override for {entry.name} wasn't approved against {names}. Should it be renewed?"])
}

fn Office.check(self) {
  ordo = settle_year(@book, 2027)
  asked = questions(@book, 2027, ordo, cases(ordo)).filter(it => it.text.contains("renewed"))
  for day in 3..=4 {
    (holding, renewals) = @expected(ordo, day)
    expect entries_on(ordo, day).filter(it => it.is_overriding()).map(it => it.id) == holding
    expect holding.all(id => ordo.principal(july(day))?.entry.id == id)

    // Namesakes' questions end with their dates.
    expect asked.filter(it => it.date == july(day)).map(it => it.text.replace(" ({day} July)", ""))
      == renewals

    // A lapsed override does nothing to the year.
    if not renewals.is_empty() and @approved.get(day) is some(lapsed) {
      var without = copy @book
      without.withdraw(lapsed.entry, july(day), :override)
      expect fates(settle_year(without, 2027)) == fates(ordo)
    }
  }

  expect Book.from_backup(json.encode(@book)) == @book
}

fn fates(ordo: Ordo) -> List<(EntryId, Fate)> { ordo.placements.map(it => (it.entry.id, it.fate)) }

test "after any edits, an override beats just what it was approved against, or is asked about" (
  edits: List<Edit>,
) {
  set_time_limit(120s)
  var office = Office {}
  for day in [Day(3), 4] {
    office.apply(:add(Saint { day, rank: :memorial }))
    office.apply(:add(Saint { day, rank: :local_memorial, rule: :nearest }))
    office.apply(:override(day, 1))
  }

  for step in edits {
    office.apply(step)
    office.check()
  }
}

test "the others are named highest first, and a choice between equals doesn't reorder them" {
  var book = parish_with(["Aidan,6 July,Local memorial,optional"])
  rule_on(edit book, 0, :overriding(approval))
  load(edit book, :diocese, [
    "Bede,6 July,Memorial,",
    "Ebba,6 July,Solemnity,",
    "Chad,6 July,Solemnity,",
  ])
  rule_on(edit book, each(2, 3), each(Ruling.chosen, :moved(july(8), approval)))
  expect questions_in(book).map(it => it.text) == [
    "The override for Aidan wasn't approved against Chad and Ebba and Bede. Should it be renewed?",
  ]
}

test "a weekday whose override has lapsed is still shown on its day" {
  var book = parish_with(["Aidan,6 July,Memorial,"])
  book.decide(Decision { entry: :season(july(6)), date: july(6), ruling: :overriding(approval) })
  load(edit book, :diocese, ["Bede,6 July,Feast,"])
  expect report.parties(settle_year(book, 2027), july(6)).map(it => it.entry.name)
    == ["Bede", "Aidan", "Tuesday, week 14 of Ordinary Time"]
}
