// The questions for the pastor: those that the year raises by itself, and the secretary's own.
import time { Date }
import ./book { Book }
import ./cases { Case }
import ./dates { Year, day_and_month }
import ./ordo { Ordo, Placement }
import ./reasons

// A question is known by its words. So if the facts in it change, it's asked afresh.
pub data Question { key text: Text, date: Date? = none, is_own: Bool = false, answer: Text? = none }

pub fn questions(book: Book, year: Year, ordo: Ordo, cases: [Case]) -> List<Question> {
  var raised =
    ordo.placements.filter_map(it => about_placement(ordo, it)) + cases.filter_map(about_tie)
  raised.sort_by(question => question.date?.day_number() else 0)

  var all = Map.of(raised, question => (question.text, question))
  for note in book.notes {
    if note.year != year { continue }
    if note.is_own {
      all[note.question] = Question { text: note.question, is_own: true }
    }

    if edit all.get(note.question) is some(question) { question.answer = note.answer }
  }

  all.values()
}

fn about_placement(ordo: Ordo, placement: Placement) -> Question? {
  entry = placement.entry
  if placement.has_lapsed_move() and entry.requested_date() is some(wanted) {
    text = "{entry.name} was to move to {day_and_month(wanted)}, which is no longer open to it. Is there another day?"
    return Question { text, date: entry.date }
  }

  // The diocese's memorials give way every year, but the parish will notice the loss of its own.
  is_missed = match placement.fate {
    :omitted(:no_day_allowed) => true
    :omitted(:impeded | :no_date) => entry.source == :parish and entry.rule != :optional
    else => false
  }

  if not is_missed { return none }
  text =
    "{entry.name} is omitted. {reasons.explain(ordo, placement)} Should it be kept in some way?"
  Question { text, date: entry.date }
}

fn about_tie(case: Case) -> Question? {
  if case.is_settled() or not case.is_tie() { return none }
  names = case.options.filter(it => it.rule != :optional).map(it => it.name).join(" and ")
  Question { text: "{names} have the same rank. Which is to be kept?", date: case.date }
}
