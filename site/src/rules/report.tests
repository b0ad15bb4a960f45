import json
import ./book { Book, Decision }
import ./cases { cases }
import ./dates { date }
import ./fixtures { approval, observance_of }
import ./questions { questions }
import ./ranks { Landing, Rank, Rule, Standard }
import ./reasons { explain }
import ./year { settle_year }

// The edits crowd into the days around Easter, where the seasons are strictest.
type Offset = Int where -8 <= it <= 12

type Edit =
  | add(Offset, Standard, Rule?)
  | reorder(Standard, Standard)
  | set_rule(Standard, Rule, Landing)
  | choose(Offset, u8)
  | override(Offset, u8)
  | move(Offset, u8, u8)

fn day_at(offset: Offset) -> Date {
  date(2027, 3, 28).plus_days(offset) else panic("it's in the spring")
}

fn claimant(book: Book, offset: Offset, pick: u8) -> Entry {
  all = settle_year(book, 2027).claimants(day_at(offset))
  all[pick % all.size].entry
}

fn apply(edit book: Book, step: Edit) {
  match step {
    :add(offset, rank, rule) => {
      added = observance_of("Saint {book.observances.size}", :from_easter(offset), rank, rule: rule)
      book.save_observance(none, added)
    }
    :reorder(rank, to) => book.move_rank(rank.id(), Int(to))
    :set_rule(rank, rule, landing) =>
      book.update_rank(Rank { ..book.rank(rank.id()), rule, landing })
    :choose(offset, pick) => book.decide(Decision {
      entry: claimant(book, offset, pick).id,
      date: day_at(offset),
      ruling: :chosen,
    })
    :override(offset, pick) => {
      entry = claimant(book, offset, pick).id
      book.decide(Decision { entry, date: day_at(offset), ruling: :overriding(approval) })
      expect settle_year(book, 2027).principal(day_at(offset))?.entry.id == entry
    }
    :move(offset, pick, day) => move_to_offered_day(edit book, claimant(book, offset, pick), day)
  }
}

fn move_to_offered_day(edit book: Book, feast: Entry, pick: u8) {
  offered = settle_year(book, 2027).days_open_to(feast)
  if offered.is_empty() { return }
  to = offered[pick % offered.size]
  book.decide(Decision {
    entry: feast.id,
    date: feast.date else return,
    ruling: :moved(to, approval),
  })

  expect settle_year(book, 2027).principal(to)?.entry.id == feast.id
}

test "after any edits, every day has a celebration and every loss is reported" (edits: List<Edit>) {
  set_time_limit(120s)
  var book = Book()
  for step in edits { apply(edit book, step) }
  settled = settle_year(book, 2027)
  expect settled.placements.count(it => it.day() is not none) == 365

  shown = collisions(settled).flat_map(collision => collision.parties)
  for placement in settled.placements {
    if placement.fate == :kept or placement.entry.is_plain_weekday { continue }
    expect not explain(settled, placement).is_empty()
    expect placement.fate == :omitted(:not_chosen) or shown.has(placement)
    expect trail(settled, placement).all(day => day.date != placement.day())
  }

  expect questions(book, 2027, settled, cases(settled)).all(it => it.answer is none)
  expect Book.from_backup(json.encode(book)) == book
}

test "Trinity Sunday can't be moved by hand, which would leave its Sunday empty" {
  settled = settle_year(Book(), 2027)
  trinity = settled.principal(date(2027, 5, 23)) else panic("every day has a celebration")
  expect settled.days_open_to(trinity.entry).is_empty()
}

test "an override in Lent shows the weekday that it sets aside" {
  var book = Book()
  apply(edit book, :add(-8, :memorial, none))
  apply(edit book, :override(-8, 1))
  expect collisions(settle_year(book, 2027)).flat_map(it => it.parties).map(it => it.entry.name)
    == ["Saint 0", "Saturday, week 5 of Lent"]
}
