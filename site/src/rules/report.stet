// What a settled year has to report: its collisions, its omissions and the path of each transfer.
import time { Date }
import ./commemorations { is_commemorated }
import ./dates
import ./entries { Entry, detour }
import ./ordo { Ordo, Placement }

// `parties` has the day's principal celebration first, and then the others that belong to the date.
pub data Collision { key date: Date, parties: List<Placement> }

pub fn Collision.has_move(self) -> Bool {
  @parties.any(party => party.is_moved() and party.entry.date == @date)
}

pub fn collisions(ordo: Ordo) -> List<Collision> {
  // Whatever loses or leaves its date is shown there, beside what has that day.
  claim every loser in ordo.placements {
    if loser.entry.date is some(date)
        and ordo.days.has(date)
        and loser.fate is not :kept | :omitted(:not_chosen)
        and not loser.entry.is_plain_weekday {
      any collision in result { collision.date == date and collision.parties.has(loser) }
    }
  }

  claim every collision in result {
    every holder in ordo.placements {
      if holder.day() == collision.date { collision.parties.first() == holder }
    }
  }

  contested = Set.of(ordo.placements.filter(is_contested).filter_map(it => it.entry.date))
  prove every it in ordo.placements {
    if is_contested(it) and it.entry.date is some(date) { contested.has(date) }
  }

  ordo.days
    .filter(date => contested.has(date))
    .map(date => Collision { date, parties: parties(ordo, date) })
}

// To replace a plain weekday isn't a collision, unless it takes an override.
fn is_contested(placement: Placement) -> Bool {
  match placement.fate {
    :kept => placement.entry.is_overriding()
    :omitted(:not_chosen) => false
    else => not placement.entry.is_plain_weekday
  }
}

// A plain weekday that has lost is only a party if it has the higher rank, or an override to renew
// or withdraw.
pub fn parties(ordo: Ordo, date: Date) -> List<Placement> {
  claim every it in ordo.placements {
    if it.day() == date { result.first() == it }
  }

  claim every it in ordo.placements {
    if it.entry.date == date and not it.entry.is_plain_weekday { result.has(it) }
  }

  principal = ordo.principal(date) else return ordo.claimants(date)
  var found = ordo.claimants(date).filter(other => {
    other.fate != :kept
      and (not other.entry.is_plain_weekday
        or other.entry.outranks(principal.entry)
        or other.entry.has_lapsed_override())
  })

  found.insert(0, principal)
  found
}

// Every observance that is neither celebrated nor commemorated this year, by date.
pub fn omitted(ordo: Ordo) -> List<Placement> {
  claim is_permutation(result, ordo.placements.filter(it => {
    it.day() is none and not it.entry.is_plain_weekday and not is_commemorated(ordo, it)
  }))

  var found = ordo.placements.filter(it => {
    it.fate is :omitted(_) and not it.entry.is_plain_weekday and not is_commemorated(ordo, it)
  })

  found.sort_by(it => dates.sort_key(it.entry.date))
  found
}

// A day that a transfer tried, and the entry that kept it out.
pub data ClosedDay { key date: Date, blocker: Entry }

// The days that a feast passed over, in the order that it tried them.
pub fn trail(ordo: Ordo, feast: Placement) -> List<ClosedDay> {
  from = feast.entry.date else return []
  limit = match feast.fate {
    :transferred(to) => detour(from, to)
    :omitted(:no_day_allowed) => Int.max_value()
    else => return []
  }

  var tried =
    ordo.days.filter(day => feast.entry.can_reach(day, false) and detour(from, day) < limit)
  tried.sort_by(day => detour(from, day))
  tried.map(date => ClosedDay { date, blocker: blocker(ordo, feast.entry, date) })
}

fn blocker(ordo: Ordo, feast: Entry, date: Date) -> Entry {
  closed_by = ordo.claimants(date).first_where(it => not it.entry.is_open_to(feast, false))?.entry
  closed_by else ordo.principal(date)?.entry else panic("a transfer never passes an open day")
}
