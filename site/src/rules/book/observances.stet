// Adds, edits and removes one observance at a time.
part of book

// An observance as it was when somebody looked. Its id alone won't identify it, since after an undo
// or a restored backup another can be given the same one.
pub data Seen { id: Int, observance: Observance }

pub data UnknownRank {}

pub data Outdated {}

pub fn Book.look_at(self, id: Int) -> Seen? { Seen { id, observance: try @observances.get(id) } }

// Replaces the observance that was seen. With none, this one is added under a new id.
pub fn Book.save_observance(edit self, seen: Seen?, observance: Observance) {
  spec saved_as = seen?.id else (old @next_id)
  spec is_current = if seen is some(it) { (old @observances).get(it.id) == it.observance }
  claim only_touches(seen, old self, self)
  claim succeeds == (is_current and has_rank(old @ranks, observance.rank_id))
  claim if fails { identical(self, old self) } else { @observances.get(saved_as) == observance }
  claim every other: Int {
    other == saved_as or @observances.get(other) == (old @observances).get(other)
  }

  claim identical(self, Book { ..old self, observances: @observances, next_id: @next_id })

  if seen is some(known) and @look_at(known.id) != known { fail Outdated {} }
  if not has_rank(@ranks, observance.rank_id) { fail UnknownRank {} }
  if seen is some(known) {
    @observances[known.id] = observance
  } else {
    @observances[@next_id] = observance
    @next_id += 1
  }
}

pub fn Book.remove_observance(edit self, seen: Seen) {
  spec id = seen.id
  claim only_touches(seen, old self, self)
  claim succeeds == ((old @observances).get(id) == seen.observance)
  claim if fails { identical(self, old self) } else { not @observances.has(id) }
  claim every other: Int {
    other == id or @observances.get(other) == (old @observances).get(other)
  }

  claim every it: Decision {
    if succeeds {
      @decisions.has(it) == (old @decisions.has(it) and it.entry != :observance(id))
    }
  }

  claim if succeeds {
    @standing == (old @standing).filter(it => it.observance != id)
  }

  claim identical(self, Book {
    ..old self,
    observances: @observances,
    decisions: @decisions,
    standing: @standing,
  })

  if @look_at(seen.id) != seen { fail Outdated {} }
  @remove_all([seen.id])
}

// The decisions about an observance go with it.
fn Book.remove_all(edit self, ids: [Int]) {
  claim only_removes(ids, old self, self)

  @observances.retain((id, _) => not ids.has(id))
  @decisions.retain(it => not (it.entry is :observance(id) and ids.has(id)))
  @standing.retain(it => not ids.has(it.observance))
}
