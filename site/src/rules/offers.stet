// What a day's sheet says about a celebration of that date, and what it offers to do with it.
import time { Date }
import ./book { Book }
import ./commemorations
import ./dates { Year }
import ./entries { Kind, Lapse }
import ./ordo { Ordo, Placement }
import ./standing_refusals

// Each is a reason why a decision that's on record does nothing.
pub type Notice = lapsed_move(to: Date) | waiting_override | lapsed_override(Lapse) | moved_feast

pub type Offer =
  | follow(to: Date)
  | override
  | override_every_year
  | move
  | commemorate
  | commemorate_every_year(id: Int)
  | withdraw(Kind)

pub fn notices(book: Book, year: Year, ordo: Ordo, party: Placement) -> List<Notice> {
  entry = party.entry
  date = entry.date else return []
  var all = List<Notice>()
  if party.has_lapsed_move() and entry.requested_date() is some(to) { all.push(:lapsed_move(to)) }

  // An override that hasn't lapsed and isn't in force is waiting behind a move by hand.
  is_idle = entry.lapse(:one_year) is none and not entry.is_overriding()
  if is_idle and book.decision(entry.id, date, :override) is not none {
    all.push(:waiting_override)
  }

  for lapse in entry.lapses { all.push(:lapsed_override(lapse)) }
  if standing_refusals.yields_to_moved_feast(book, year, ordo, entry) { all.push(:moved_feast) }
  all
}

// `parties` has all that are shown on its date. The offers are in the order of their buttons.
pub fn offers(book: Book, ordo: Ordo, party: Placement, parties: [Placement]) -> List<Offer> {
  entry = party.entry
  date = entry.date else return []
  var all = List<Offer>()
  if party.is_moved() and party.day() is some(to) { all.push(:follow(to)) }

  is_outranked = parties.any(other => other.entry.outranks(entry))
  if (is_outranked and party.fate != :kept) or entry.has_lapsed_override() {
    all.push(:override)
  } else if is_outranked and entry.holds_one_year_override() and entry.source != :season {
    all.push(:override_every_year)
  }

  if entry.can_move_by_hand() { all.push(:move) }
  if commemorations.is_allowed(ordo, party) {
    if not book.commemorates(entry.id, date) { all.push(:commemorate) }
    if not book.commemorates_every_year(entry.id, date) and entry.id is :observance(id) {
      all.push(:commemorate_every_year(id))
    }
  }

  for kind in [Kind.override, :move, :commemoration] {
    if book.decision(entry.id, date, kind) is not none { all.push(:withdraw(kind)) }
  }

  all
}
