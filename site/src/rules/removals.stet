// What a file would take out of a calendar, which she is told before it replaces one.
import ./book { Book, Calendar, Observance }
import ./spreadsheet { Sheet }

// `decisions` counts those of every year, and each standing decision once.
pub data Removal { key id: Int, observance: Observance, decisions: Int }

pub data NotNamed {}

// Those that have decisions come first. A file that can't replace the calendar removes nothing.
pub fn removals(book: Book, calendar: Calendar, sheet: Sheet) -> List<Removal> {
  var after = copy book
  after.replace_calendar(calendar, sheet.observances, sheet.columns) catch _ { return [] }
  lost_between(book, after).sorted_by(removal => removal.decisions == 0)
}

// Another tab may have changed the book since `named` was shown.
pub fn replace_as_named(edit book: Book, calendar: Calendar, sheet: Sheet, named: [Removal]) {
  // A file removes no observance that wasn't named.
  claim every id, observance in old book.observances {
    book.observances.has(id) or any it in named { it.id == id and it.observance == observance }
  }

  claim if fails { identical(book, old book) }

  var after = copy book
  after.replace_calendar(calendar, sheet.observances, sheet.columns)
  if not lost_between(book, after).all(removal => named.has(removal)) { fail NotNamed {} }
  book = after
}

fn lost_between(before: Book, after: Book) -> List<Removal> {
  claim every id, observance in before.observances {
    after.observances.has(id) or any it in result { it.id == id and it.observance == observance }
  }

  all = before.observances.map((id, observance) => Removal {
    id,
    observance,
    decisions: before.decisions.count(it => it.entry == :observance(id))
      + before.standing.count(it => it.observance == id),
  })

  all.filter(removal => not after.observances.has(removal.id))
}
