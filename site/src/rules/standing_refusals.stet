// Refuses a new standing override that would do nothing, and has the words that say why.
import ./book { Book }
import ./dates { Year }
import ./entries { Approval, Entry }
import ./ordo { Ordo }
import ./year { settle_year }

// A form is only offered for what's outranked, but the book can change while it's open.
pub table Obstacle | words: Str {
  moved_feast      | "A standing override doesn't hold against a moved feast. Record one for this year."
  nothing_above    | "Nothing outranks it on this day now, so a standing override would do nothing."
}

// Records a standing override, unless it wouldn't hold in its first year.
pub fn override_every_year(edit book: Book, id: Int, year: Year, approval: Approval) {
  // Once it's accepted, the observance has its day by that approval.
  claim if succeeds {
    any it in settle_year(book, year).placements {
      it.entry.id == :observance(id)
        and it.fate == :kept
        and it.entry.ruling == :overriding(approval)
    }
  }

  claim if fails { identical(book, old book) }

  var after = copy book
  after.decide_every_year(id, year, :overriding(approval))
  ordo = settle_year(after, year)
  own = ordo.placements.first_where(it => it.entry.id == :observance(id))
    else fail Obstacle.nothing_above
  if yields_to_moved_feast(after, year, ordo, own.entry) { fail Obstacle.moved_feast }
  if own.fate != :kept or own.entry.ruling != :overriding(approval) { fail Obstacle.nothing_above }
  book = after
}

// The entry has a standing override for this year, which does nothing because only a moved feast
// outranks it. One that gives way to the entry's own move by hand does nothing for another reason.
pub fn yields_to_moved_feast(book: Book, year: Year, ordo: Ordo, entry: Entry) -> Bool {
  date = entry.date else return false
  book.standing.any(it => it.is_for(entry.id, :override) and it.applies_in(year))
    and entry.requested_date() is none
    and ordo.principal(date) is some(holder)
    and holder.is_moved()
    and not ordo.claimants(date).any(it => it.entry.outranks(entry))
}
