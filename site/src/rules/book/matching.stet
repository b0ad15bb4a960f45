// Works out which of a calendar's observances the rows of a file stand for.
part of book

// `predecessors` has the observance that each row takes over from, or none if the row is new.
// `leaving` has the ids that no row takes.
data Matches { predecessors: List<Seen?>, leaving: List<Int> }

fn Book.match_rows(self, calendar: Calendar, rows: [Observance]) -> Matches {
  claim result.predecessors.size == rows.size and are_matched(result, calendar, rows, self)

  leaving = @observances.keys().filter(id => @observances.get(id)?.calendar == calendar)
  var matches = Matches { predecessors: [], leaving }
  for done, row in rows {
    invariant matches.predecessors.size == done and are_matched(matches, calendar, rows, self)

    at = @find_predecessor(row, matches.leaving, rows)
    predecessor = if at is some(found) { @look_at(matches.leaving.remove(found)) } else { none }
    matches.predecessors.push(predecessor)
  }

  matches
}

// Namesakes go by their dates. One only takes a new date if the file no longer has its old one.
fn Book.find_predecessor(self, new: Observance, ids: [Int], incoming: [Observance]) -> Size? {
  claim if result is some(at) {
    at < ids.size
      and @observances.get(ids[at]) is some(it)
      and (reads_the_same(it, new) or not incoming.any(row => reads_the_same(row, it)))
  }

  claim every id in ids {
    if @observances.get(id) is some(it) and reads_the_same(it, new) {
      result is some(at) and @observances.get(ids[at]) is some(found) and reads_the_same(found, new)
    }
  }

  if ids.find_where(id => @observances.get(id) is some(it) and it.is_same_as(new)) is some(at) {
    return at
  }

  ids.find_where(id => {
    @observances.get(id) is some(it)
      and is_same_name(it.name, new.name)
      and not incoming.any(row => row.is_same_as(it))
  })
}

fn Observance.is_same_as(self, other: Observance) -> Bool {
  @when == other.when and is_same_name(@name, other.name)
}
