// The book holds all that the secretary has entered. Each year's calendar is worked out from it.
// This file has what's saved. The edits are in book/, by subject.
import json { Json }
import time { Date }
import unicode
import ./dates { DateRule, Year }
import ./entries { EntryId, Kind, Ruling, Source }
import ./ranks { Rank, Rule, Standard, Words }
import ./seasons { Color }
import ./spreadsheet { Columns }
import ./standing_promises
import ./standing_years { Lasting, Standing, are_apart }

part book/answers, book/backups, book/decisions, book/lapses, book/matching, book/observances
part book/rank_table, book/replacing, book/standing_decisions, book_promises

pub type Calendar = Source where it != :season

// `own_rule` takes the place of its rank's rule.
pub data Observance {
  name: Words,
  calendar: Calendar,
  when: DateRule,
  rank_id: Int,
  color: Color,
  own_rule: Rule? = none,
}

// A celebration under one rank.
pub data Rival { entry: EntryId, rank_id: Int }

// A decision names the entry's own date, so it doesn't apply while that date is edited to another,
// and says nothing about another year. `against` is what an override was approved against, which
// the book fills in as it records one.
pub data Decision { entry: EntryId, date: Date, ruling: Ruling, against: List<Rival>? = none }

// A question that the secretary wrote, or the pastor's answer to one that the year raised.
pub data Note { year: Year, question: Words, is_own: Bool, answer: Words? = none }

pub type Book {
  pub parish: Words = "Our parish",
  pub diocese: Words = "Our diocese",
  pub readonly ranks: List<Rank>,
  pub readonly observances: Map<Int, Observance>,
  pub readonly decisions: List<Decision>,
  pub readonly standing: List<Standing> = [],  // These are in the order that they were recorded.
  pub readonly notes: List<Note> = [],
  next_id: Int,
}
  // The seasons and every observance have a rank in the table, and no two ranks share an id.
  claim every standard in Standard.all { has_rank(@ranks, standard.id()) }
  // allow(slow-guard): The table has about a dozen ranks.
  claim every _, observance in @observances { has_rank(@ranks, observance.rank_id) }
  // allow(slow-guard): The table has about a dozen ranks.
  claim every i in 0..@ranks.size {
    every j in 0..i { @ranks[i].id != @ranks[j].id }
  }
  claim every rank in @ranks { rank.id < @next_id }
  claim every id, _ in @observances { id < @next_id }
  // No edit makes two decisions contradict each other. This isn't asked of a book that's already
  // in the browser, which would then be lost whole.
  claim every method {
    if are_consistent(old @decisions) { are_consistent(@decisions) }
  }
  claim every method {
    if are_apart(old @standing) { are_apart(@standing) }
  }

pub Book is Json

pub fn Book.new() -> Book {
  claim result.decisions.is_empty() and result.standing.is_empty()

  table = ranks.standard_ranks()
  Book { ranks: table, observances: Map(), decisions: [], next_id: table.size }
}

pub fn Book.name_of(self, calendar: Calendar) -> Text {
  if calendar == :parish { @parish } else { @diocese }
}
