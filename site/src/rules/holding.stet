// Whether a standing override holds in the year that it starts from.
import ./book { Book }
import ./dates { Year }
import ./entries { Approval }
import ./year { settle_year }

pub fn override_every_year(edit book: Book, id: Int, year: Year, approval: Approval) {
  // Once it's accepted, the observance has its day by that approval.
  claim if succeeds {
    any it in settle_year(book, year).placements {
      it.entry.id == :observance(id)
        and it.fate == :kept
        and it.entry.ruling == :overriding(approval)
    }
  }

  book.decide_every_year(id, year, :overriding(approval))
}
