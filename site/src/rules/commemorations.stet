// Which of the observances that lose their days are named beside what's celebrated instead.
import time { Date }
import extra/text_order
import ./dates
import ./entries { Entry }
import ./ordo { Ordo, Placement }

// Whether she may record one. It may still find that others have taken the day's places.
pub fn is_allowed(ordo: Ordo, placement: Placement) -> Bool {
  claim every holder in ordo.placements {
    if holder.day() is some(date) and placement.entry.date == date {
      result == (is_displaced(placement) and holder.entry.rank.places() > 0)
    }
  }

  has_lost_its_day(placement) and placement.entry.date is some(date) and places_on(ordo, date) > 0
}

fn has_lost_its_day(placement: Placement) -> Bool {
  placement.entry.source != :season and placement.fate is :omitted(:impeded | :no_day_allowed)
}

fn wants_a_place(ordo: Ordo, placement: Placement) -> Bool {
  has_lost_its_day(placement) and ordo.to_commemorate.has(placement.entry.id)
}

fn places_on(ordo: Ordo, date: Date) -> Int { ordo.principal(date)?.entry.rank.places() else 0 }

// The day's commemorations, in the order of their places.
pub fn on_day(ordo: Ordo, date: Date) -> List<Placement> {
  claim every it in result { ordo.placements.has(it) and is_waiting(it, date, ordo) }

  // There are no more than the day's celebration admits. One is only left out if they're all taken,
  // and by none that it should go before.
  claim every holder in ordo.placements {
    if holder.day() == date {
      result.size <= holder.entry.rank.places() and every left in ordo.placements {
        if is_waiting(left, date, ordo) and not result.has(left) {
          result.size == holder.entry.rank.places()
            and every given in result { not goes_before(left.entry, given.entry) }
        }
      }
    }
  }

  queue = in_order(ordo.placements.filter(it => it.entry.date == date and wants_a_place(ordo, it)))
  queue[..min(queue.size, places_on(ordo, date))]
}

// Sorts are stable, so the names decide what the second one leaves tied. The id keeps namesakes
// from changing places when a choice changes the order of turns.
fn in_order(take all: List<Placement>) -> List<Placement> {
  claim is_permutation(result, old all)
  claim every i in 0..result.size {
    every j in 0..i { not goes_before(result[i].entry, result[j].entry) }
  }

  all.sort_by(it => {
    (text_order.sort_key(it.entry.name), if it.entry.id is :observance(id) { id } else { -1 })
  })

  all.sort_by(it => (it.entry.level, it.entry.source == :parish))
  all
}

pub fn is_commemorated(ordo: Ordo, placement: Placement) -> Bool {
  claim result == (placement.entry.date is some(date) and on_day(ordo, date).has(placement))

  wants_a_place(ordo, placement)
    and placement.entry.date is some(date)
    and on_day(ordo, date).has(placement)
}

pub fn has_no_room(ordo: Ordo, placement: Placement) -> Bool {
  wants_a_place(ordo, placement) and not is_commemorated(ordo, placement)
}

// The year's commemorations, by date.
pub fn of_year(ordo: Ordo) -> List<Placement> {
  claim is_permutation(result, ordo.placements.filter(it => is_commemorated(ordo, it)))

  var found = in_order(ordo.placements.filter(it => is_commemorated(ordo, it)))
  found.sort_by(it => dates.sort_key(it.entry.date))
  found
}

// The rest is for the claims, and is written apart so that one slip can't change both.
spec fn is_displaced(placement: Placement) -> Bool {
  placement.day() is none
    and placement.fate is not :omitted(:not_chosen | :no_date)
    and placement.entry.source is :diocese | :parish
}

spec fn is_waiting(placement: Placement, date: Date, ordo: Ordo) -> Bool {
  placement.entry.date == date
    and is_displaced(placement)
    and ordo.to_commemorate.has(placement.entry.id)
}

spec fn goes_before(one: Entry, other: Entry) -> Bool {
  one.level < other.level
    or (one.level == other.level and one.source == :diocese and other.source == :parish)
}
