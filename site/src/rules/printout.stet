// What goes on paper. It's all taken from civil years that are settled on their own.
import time { Date }
import ./book { Book }
import ./cases { Case }
import ./commemorations
import ./dates { Year }
import ./ordo { Ordo, Placement }
import ./questions { Question }
import ./reasons
import ./report
import ./year { settle_year }

// A civil year as the other screens have it.
pub data Settled { year: Year, ordo: Ordo, cases: List<Case>, questions: List<Question> }

pub fn Settled.new(book: Book, year: Year) -> Settled {
  ordo = settle_year(book, year)
  all_cases = cases.cases(ordo)
  asked = questions.questions(book, year, ordo, all_cases)
  Settled { year, ordo, cases: all_cases, questions: asked }
}

pub data Day { key date: Date, principal: Placement, commemorated: List<Placement> }

// A line of one of the lists that follow the months.
pub data Line { date: Date?, name: Text, reason: Text }

// `open_cases` has the date of each one.
pub data Printout {
  days: List<Day>,
  moved: List<Line>,
  overrides: List<Line>,
  commemorations: List<Line>,
  omitted: List<Line>,
  questions: List<Question>,
  open_cases: List<Date>,
}

// The first day that's printed of each month.
pub fn Printout.months(self) -> List<Date> {
  @days.map(it => it.date).filter(date => date.day == 1)
}

pub fn civil_year(settled: Settled) -> Printout {
  ordo = settled.ordo
  commemorated = commemorations.of_year(ordo)
  overrides = ordo.placements.filter(it => it.fate == :kept and it.entry.is_overriding())
  Printout {
    days: ordo.days.map(date => day_of(ordo, commemorated, date)),
    moved: lines(ordo, ordo.placements.filter(it => it.is_moved())),
    overrides: lines(ordo, overrides),
    commemorations: lines(ordo, commemorated),
    omitted: lines(ordo, report.omitted(ordo)),
    questions: settled.questions.filter(it => it.answer is none),
    open_cases: settled.cases.filter(it => not it.is_settled()).map(it => it.date),
  }
}

fn day_of(ordo: Ordo, commemorated: [Placement], date: Date) -> Day {
  principal = ordo.principal(date) else panic("every day of a settled year has a celebration")
  Day { date, principal, commemorated: commemorated.filter(it => it.entry.date == date) }
}

fn lines(ordo: Ordo, items: [Placement]) -> List<Line> {
  by_date(items.map(it => {
    Line { date: it.entry.date, name: it.entry.name, reason: reasons.explain(ordo, it) }
  }))
}

fn by_date(take all: List<Line>) -> List<Line> {
  all.sort_by(it => it.date?.day_number() else 0)
  all
}
