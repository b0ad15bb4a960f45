// Which of the observances that lose their days are named beside what's celebrated instead.
import time { Date }
import extra/text_order
import ./entries { Entry }
import ./ordo { Ordo, Placement }

// Whether she may record one. It may still find that others have taken the day's places.
pub fn is_allowed(ordo: Ordo, placement: Placement) -> Bool {
  has_lost_its_day(placement) and placement.entry.date is some(date) and places_on(ordo, date) > 0
}

fn has_lost_its_day(placement: Placement) -> Bool {
  placement.entry.source != :season and placement.fate is :omitted(:impeded | :no_day_allowed)
}

fn wants_a_place(ordo: Ordo, placement: Placement) -> Bool {
  has_lost_its_day(placement) and ordo.to_commemorate.has(placement.entry.id)
}

fn places_on(ordo: Ordo, date: Date) -> Int { ordo.principal(date)?.entry.rank.places() else 0 }

// The day's commemorations, in the order of their places.
pub fn on_day(ordo: Ordo, date: Date) -> List<Placement> {
  var wanting = ordo.placements.filter(it => it.entry.date == date and wants_a_place(ordo, it))
  wanting.sort_by(it => precedence(it.entry))
  wanting.truncate(min(wanting.size, places_on(ordo, date)))
  wanting
}

// The id keeps namesakes from changing places when a choice changes the order of turns.
fn precedence(entry: Entry) -> (Int, Bool, Text, Int) {
  id = if entry.id is :observance(number) { number } else { -1 }
  (entry.level, entry.source == :parish, text_order.sort_key(entry.name), id)
}

pub fn is_commemorated(ordo: Ordo, placement: Placement) -> Bool {
  wants_a_place(ordo, placement)
    and placement.entry.date is some(date)
    and on_day(ordo, date).has(placement)
}

pub fn has_no_room(ordo: Ordo, placement: Placement) -> Bool {
  wants_a_place(ordo, placement) and not is_commemorated(ordo, placement)
}

// The year's commemorations, by date.
pub fn of_year(ordo: Ordo) -> List<Placement> {
  dates =
    Set.of(ordo.placements.filter(it => wants_a_place(ordo, it)).filter_map(it => it.entry.date))
  ordo.days.filter(date => dates.has(date)).flat_map(date => on_day(ordo, date))
}
