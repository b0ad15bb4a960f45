import ./dates { date }
import ./fixtures {
  approval, entry_of, fixed, load, observance_of, parish_with, picked_id, rule_from, rule_on,
}
import ./ranks { Rule, Standard }

fn is_explained(book: Book, place: Size) -> Bool {
  ordo = settle_year(book, 2027)
  yields_to_moved_feast(book, 2027, ordo, entry_of(book.observances.keys()[place], ordo))
}

// Bede moves onto Aidan's date.
const rows: List<Str> = [
  "Aidan,7 July,Local memorial,later",
  "Bede,6 July,Local solemnity,",
  "Chad,6 July,Solemnity,",
]

test "a standing override is refused against a feast that's moved by hand too" {
  var book = parish_with([rows[0], rows[1]])
  rule_on(edit book, 1, :moved(date(2027, 7, 7), approval))
  expect override_every_year(
    edit book,
    book.observances.keys()[0],
    2027,
    approval,
  ) fails Obstacle.moved_feast
}

test "a moved feast isn't blamed for a standing override that has lapsed, or gives way to a move" {
  var book = parish_with(rows)
  rule_from(edit book, 0, 2025, :overriding(approval))
  expect is_explained(book, 0)
  if each(true, false) {
    load(edit book, :diocese, ["Dunstan,7 July,Memorial,"])
  } else {
    rule_on(edit book, 0, :moved(date(2027, 7, 9), approval))
  }

  expect not is_explained(book, 0)
}

// Three weekdays, and a Sunday before them.
type Day = Int where 4 <= it <= 7
type Decided = nothing | chosen | overriding | standing | moved(Day)
data Saint { day: Day, rank: Standard, rule: Rule?, decided: Decided }

fn book_of(saints: [Saint]) -> Book {
  var book = parish_with(rows)
  for saint in saints {
    added = observance_of("Saint", fixed(7, saint.day), saint.rank, rule: saint.rule, color: :red)
    book.save_observance(none, added)
    place = book.observances.size - 1
    match saint.decided {
      :nothing => {}
      :chosen => rule_on(edit book, place, :chosen)
      :overriding => rule_on(edit book, place, :overriding(approval))
      :standing => rule_from(edit book, place, 2026, :overriding(approval))
      :moved(day) => rule_on(edit book, place, :moved(date(2027, 7, day), approval))
    }
  }

  book
}

test "a standing override is accepted just if something of its own date outranks it" (
  saints: List<Saint>,
  pick: u8,
) {
  var book = book_of(saints)
  id = picked_id(book, pick) else panic("it has the three rows")
  before = settle_year(book, 2027)
  own = entry_of(id, before)
  day = own.date else panic("it has a date")
  is_outranked = before.claimants(day).any(it => it.entry.level < own.level)
  holder = before.principal(day) else panic("every day has a celebration")
  override_every_year(edit book, id, 2027, approval) catch obstacle {
    expect not is_outranked
    expect holder.entry.level >= own.level or obstacle == :moved_feast
    return
  }

  expect is_outranked and entry_of(id, settle_year(book, 2027)).since == 2027
}
