// Replaces a whole calendar with the rows of a file.
part of book

// An observance whose name is still there keeps its id, and so the decisions about it. It also
// keeps what the file has no column for.
pub fn Book.replace_calendar(
  edit self,
  calendar: Calendar,
  incoming: [Observance],
  columns: Columns,
) {
  require incoming.all(it => it.calendar == calendar)

  // It's all or nothing.
  claim succeeds == incoming.all(it => has_rank(old @ranks, it.rank_id))
  claim if fails { identical(self, old self) }
  claim only_changes(calendar, old self, self)

  // What the file still lists doesn't go, or hand its decisions to a namesake on another date.
  claim every id, it in old @observances {
    if is_still_listed(id, it, old self, incoming) {
      @observances.get(id) is some(now) and reads_the_same(now, it)
    }
  }

  // A file changes nothing that it has no column for.
  claim every id, was in old @observances {
    if @observances.get(id) is some(now) { only_differs_in(columns, was, now) }
  }

  // The calendar has what the file has, and nothing else.
  claim if succeeds {
    every wanted in incoming {
      any id, it in @observances { is_read_from(wanted, columns, id, it, old self) }
    }
  }

  claim if succeeds {
    every id, it in @observances {
      it.calendar != calendar
        or any row in incoming { is_read_from(row, columns, id, it, old self) }
    }
  }

  if not incoming.all(it => has_rank(@ranks, it.rank_id)) { fail UnknownRank {} }
  matches = @match_rows(calendar, incoming)
  @save_rows(incoming, matches.predecessors, columns)
  prove only_changes(calendar, old self, self)
  prove every id in matches.leaving {
    (old @observances).get(id)?.calendar == calendar and @observances.get(id)?.calendar == calendar
  }

  @remove_all(matches.leaving)
}

fn Book.save_rows(edit self, rows: [Observance], predecessors: [Seen?], columns: Columns) {
  proved require rows.size == predecessors.size and are_current(predecessors, self)
  proved require rows.all(it => has_rank(@ranks, it.rank_id))
  claim succeeds and has_saved(rows, predecessors, columns, old self, self)

  for done, row in rows {
    invariant has_saved(rows[..done], predecessors, columns, old self, self)

    predecessor = predecessors[done]
    @save_observance(
      predecessor,
      if predecessor is some(seen) { columns.fill_in(row, seen.observance) } else { row },
    )
  }
}
