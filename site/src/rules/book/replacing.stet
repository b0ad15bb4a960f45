// Replaces a whole calendar with the rows of a file.
part of book

// Which of its two optional columns a file has.
pub data Columns { has_color: Bool, has_rule: Bool }

pub const all_columns = Columns { has_color: true, has_rule: true }

// An observance whose name is still there keeps its id, and so the decisions about it. It also
// keeps what the file has no column for.
pub fn Book.replace_calendar(
  edit self,
  calendar: Calendar,
  incoming: [Observance],
  columns: Columns,
) {
  require incoming.all(it => it.calendar == calendar)

  // It's all or nothing.
  claim succeeds == incoming.all(it => has_rank(old @ranks, it.rank_id))
  claim if fails { identical(self, old self) }
  claim only_changes(calendar, old self, self)

  // What the file still lists doesn't go, or hand its decisions to a namesake on another date.
  claim every id, it in old @observances {
    if is_still_listed(id, it, old self, incoming) {
      @observances.get(id) is some(now) and reads_the_same(now, it)
    }
  }

  // A file changes nothing that it has no column for.
  claim every id, was in old @observances {
    if @observances.get(id) is some(now) { only_differs_in(columns, was, now) }
  }

  // The calendar has what the file has, and nothing else.
  claim if succeeds {
    every wanted in incoming {
      any id, it in @observances { is_read_from(wanted, columns, id, it, old self) }
    }
  }

  claim if succeeds {
    every id, it in @observances {
      it.calendar != calendar
        or any row in incoming { is_read_from(row, columns, id, it, old self) }
    }
  }

  if not incoming.all(it => has_rank(@ranks, it.rank_id)) { fail UnknownRank {} }
  var leaving = @observances.keys().filter(id => @observances.get(id)?.calendar == calendar)
  for done, listed in incoming {
    invariant only_changes(calendar, old self, self) and @decisions == old @decisions
    invariant @standing == old @standing
    invariant every id, _ in old @observances { @observances.has(id) }
    invariant every id in leaving {
      (old @observances).get(id) is some(it)
        and @observances.get(id) == it
        and not is_still_listed(id, it, old self, incoming[..done])
    }

    invariant every id, it in old @observances {
      if is_still_listed(id, it, old self, incoming) {
        @observances.get(id) is some(now) and reads_the_same(now, it)
      }
    }

    invariant every id, was in old @observances {
      if @observances.get(id) is some(now) { only_differs_in(columns, was, now) }
    }

    invariant leaving.all_distinct(id => id)
    invariant every id in leaving { @observances.get(id)?.calendar == calendar }
    invariant every id, it in @observances {
      it.calendar != calendar
        or leaving.has(id)
        or any row in incoming { is_read_from(row, columns, id, it, old self) }
    }

    invariant every wanted in incoming[..done] {
      any id, it in @observances {
        is_read_from(wanted, columns, id, it, old self) and not leaving.has(id)
      }
    }

    at = @find_predecessor(listed, leaving, incoming)
    spec before = @observances
    spec was_leaving = leaving
    staying = if at is some(found) { @look_at(leaving.remove(found)) } else { none }
    spec saved_as = staying?.id else @next_id
    var observance = listed
    if staying?.observance is some(was) {
      if not columns.has_color { observance.color = was.color }
      if not columns.has_rule { observance.own_rule = was.own_rule }
    }

    @save_observance(staying, observance)

    // The row is saved for good, and the earlier rows are left alone.
    prove @observances.get(saved_as) == observance and not leaving.has(saved_as)
    prove is_read_from(listed, columns, saved_as, observance, old self)
    prove every id, it in before {
      was_leaving.has(id) or (@observances.get(id) == it and not leaving.has(id))
    }
  }

  @observances.retain((id, _) => not leaving.has(id))
  @decisions.retain(it => not (it.entry is :observance(id) and leaving.has(id)))
  @standing.retain(it => not leaving.has(it.observance))
}

// Namesakes go by their dates. One only takes a new date if the file no longer has its old one.
fn Book.find_predecessor(self, new: Observance, ids: [Int], incoming: [Observance]) -> Size? {
  claim if result is some(at) {
    at < ids.size
      and @observances.get(ids[at]) is some(it)
      and (reads_the_same(it, new) or not incoming.any(row => reads_the_same(row, it)))
  }

  claim every id in ids {
    if @observances.get(id) is some(it) and reads_the_same(it, new) {
      result is some(at) and @observances.get(ids[at]) is some(found) and reads_the_same(found, new)
    }
  }

  if ids.find_where(id => @observances.get(id) is some(it) and it.is_same_as(new)) is some(at) {
    return at
  }

  ids.find_where(id => {
    @observances.get(id) is some(it)
      and is_same_name(it.name, new.name)
      and not incoming.any(row => row.is_same_as(it))
  })
}

fn Observance.is_same_as(self, other: Observance) -> Bool {
  @when == other.when and is_same_name(@name, other.name)
}
