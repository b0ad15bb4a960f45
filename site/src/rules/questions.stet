// The questions for the pastor: those that the year raises by itself, and the secretary's own.
import time { Date }
import ./book { Book, Note }
import ./cases { Case, is_open_tie }
import ./commemorations { is_commemorated }
import ./dates { Timing, Year, day_and_month }
import ./entries { Entry, Term }
import ./ordo { Ordo, Placement }
import ./promises
import ./reasons

// An answer goes with a question's words. So if the facts in it change, it's asked afresh.
pub data Question {
  text: Text,
  date: Date? = none,
  undated: List<Timing> = [],  // It has one for each observance with no date that it's about.
  is_own: Bool = false,        // She has asked it herself, whether or not the year raises it too.
  answer: Text? = none,
}

// Where the year raises it, which is nowhere if only she has asked it.
pub fn Question.timings(self) -> List<Timing> {
  if @date is some(date) { [:on(date)] } else { @undated }
}

pub fn Question.is_raised(self) -> Bool { @date is not none or not @undated.is_empty() }

pub fn questions(book: Book, year: Year, ordo: Ordo, cases: [Case]) -> List<Question> {
  // Each open tie is asked about, and each loss that the pastor should hear of, under its own date.
  claim every case in cases {
    if is_open_tie(case) { is_asked(result, tie_words(case), case.date) }
  }

  claim every placement in ordo.placements { tells_of_failed_move(result, placement) }
  claim every placement in ordo.placements { tells_of_lapsed_override(result, placement, ordo) }
  claim every placement in ordo.placements { tells_of_loss(result, placement, ordo) }

  // So is each of her own for this year.
  claim every note in book.notes {
    if note.is_own and note.year == year {
      any question in result { question.text == note.question }
    }
  }

  claim marks_her_own(result, book, year)

  // A question only leaves the pastor's sheet by an answer to those words, for this year.
  claim every question in result {
    question.answer is none or any note in book.notes {
      note.year == year and note.question == question.text and note.answer == question.answer
    }
  }

  // A question that's asked, or comes back, has the answer that's saved for it.
  claim every question in result { question.answer == book.answer_to(year, question.text) }

  var all = tell_apart(raised_by(ordo, cases))
  hers = book.notes.filter(note => note.is_own and note.year == year)
  for done, note in hers {
    invariant every it in hers[..done] {
      any question in all { question.text == it.question }
    }

    if not all.any(it => it.text == note.question) { all.push(Question { text: note.question }) }
  }

  all.map(question => Question {
    ..question,
    is_own: hers.any(note => note.question == question.text),
    answer: book.answer_to(year, question.text),
  })
}

pub fn earlier_answers(book: Book, year: Year, asked: [Question]) -> List<Note> {
  // Each of the year's answers is here unless its question is asked, and nothing else is.
  claim every note in book.notes {
    if note.year == year and note.answer is not none {
      result.has(note) != any question in asked { question.text == note.question }
    }
  }

  claim every note in result {
    book.notes.has(note) and note.year == year and note.answer is not none
  }

  answered = book.notes.filter(note => note.year == year and note.answer is not none)
  answered.filter(note => not asked.any(question => question.text == note.question))
}

// A question is marked as hers just if she has asked those words in that year.
pub spec fn marks_her_own(all: [Question], book: Book, year: Year) -> Bool {
  every question in all {
    question.is_own == any note in book.notes {
      note.is_own and note.year == year and note.question == question.text
    }
  }
}

spec fn is_asked(all: [Question], words: Str, date: Date?) -> Bool {
  any question in all { question.date == date and question.text.starts_with(words) }
}

// A move that failed and an omission are each said outright, so neither can stand in for the other.
spec fn tells_of_failed_move(all: [Question], placement: Placement) -> Bool {
  entry = placement.entry
  if entry.ruling is some(:moved(to, _)) and placement.fate is not :moved_by_hand(_) {
    is_asked(all, "{entry.name} was to move to {day_and_month(to)}", entry.date)
  }
}

spec fn tells_of_lapsed_override(all: [Question], placement: Placement, ordo: Ordo) -> Bool {
  every term: Term { tells_of_lapse(all, placement.entry, term, ordo) }
}

spec fn tells_of_lapse(all: [Question], entry: Entry, term: Term, ordo: Ordo) -> Bool {
  unapproved = promises.unapproved(entry, term)
  if not unapproved.is_empty() {
    others = reasons.unapproved_names(ordo, unapproved)
    is_asked(all, "The override for {entry.name} wasn't approved against {others}.", entry.date)
  }
}

spec fn tells_of_loss(all: [Question], placement: Placement, ordo: Ordo) -> Bool {
  entry = placement.entry
  if is_a_loss(placement, ordo) {
    is_asked(all, "{entry.name} is omitted. {reasons.explain(ordo, placement)}", entry.date)
  }
}

spec fn is_a_loss(placement: Placement, ordo: Ordo) -> Bool {
  if is_commemorated(ordo, placement) { return false }
  entry = placement.entry
  placement.fate == :omitted(:no_day_allowed)
    or (placement.day() is none and entry.source == :parish and entry.rule != :optional)
}

fn raised_by(ordo: Ordo, cases: [Case]) -> List<Question> {
  claim every case in cases {
    if is_open_tie(case) { is_asked(result, tie_words(case), case.date) }
  }

  claim every placement in ordo.placements { tells_of_failed_move(result, placement) }
  claim every placement in ordo.placements { tells_of_lapsed_override(result, placement, ordo) }
  claim every placement in ordo.placements { tells_of_loss(result, placement, ordo) }

  var raised = ordo.placements.filter_map(about_lapsed_move)
    + about_lapsed_overrides(ordo)
    + ordo.placements.filter_map(it => about_loss(ordo, it))
    + cases.filter_map(about_tie)
  raised.sort_by(question => dates.sort_key(question.date))
  raised
}

// Namesakes can raise the same words on two dates. Each then names its date, to have its own
// answer. Those on one date, or with none, share a question.
fn tell_apart(raised: [Question]) -> List<Question> {
  claim every question in raised { is_asked(result, question.text, question.date) }

  var all = List<Question>()
  for question in raised {
    var worded = copy question
    if question.date is some(date)
        and raised.any(it => it.date != date and it.text == question.text) {
      worded.text = "{question.text} ({day_and_month(date)})"
    }

    match all.find_where(it => it.text == worded.text and it.date == worded.date) {
      some(at) => all[at].undated.extend(worded.undated)
      none => all.push(worded)
    }
  }

  all
}

fn about_lapsed_move(placement: Placement) -> Question? {
  if not placement.has_lapsed_move() { return none }
  entry = placement.entry
  wanted = day_and_month(try entry.requested_date())
  text =
    "{entry.name} was to move to {wanted}, which is no longer open to it. Is there another day?"
  Question { text, date: entry.date }
}

// On any one day, the one-year overrides are asked about first.
fn about_lapsed_overrides(ordo: Ordo) -> List<Question> {
  claim every placement in ordo.placements { tells_of_lapsed_override(result, placement, ordo) }

  Term.all.flat_map(term => ordo.placements.filter_map(it => about_lapse(ordo, it.entry, term)))
}

fn about_lapse(ordo: Ordo, entry: Entry, term: Term) -> Question? {
  lapse = try entry.lapse(term)
  others = reasons.unapproved_names(ordo, lapse.unapproved)
  text = "The override for {entry.name} wasn't approved against {others}. Should it be renewed?"
  Question { text, date: entry.date }
}

fn about_loss(ordo: Ordo, placement: Placement) -> Question? {
  claim if ordo.placements.has(placement) { (result is not none) == is_a_loss(placement, ordo) }

  // The diocese's memorials give way every year, but the parish will notice the loss of its own.
  entry = placement.entry
  is_missed = match placement.fate {
    :omitted(:no_day_allowed) => true
    :omitted(:impeded | :no_date) => entry.source == :parish and entry.rule != :optional
    else => false
  }

  if not is_missed or is_commemorated(ordo, placement) { return none }
  text =
    "{entry.name} is omitted. {reasons.explain(ordo, placement)} Should it be kept in some way?"
  Question {
    text,
    date: entry.date,
    undated: if entry.date is none { [entry.timing()] } else { [] },
  }
}

fn about_tie(case: Case) -> Question? {
  claim (result is not none) == is_open_tie(case)

  if case.is_settled() or not case.is_tie() { return none }
  Question { text: tie_words(case), date: case.date }
}

fn tie_words(case: Case) -> Text {
  names = case.options.filter(it => it.rule != :optional).map(it => it.name).join(" and ")
  "{names} have the same rank. Which is to be kept?"
}
