// Looks up the table of ranks, and edits it.
part of book

pub data NameTaken {}

fn has_rank(ranks: [Rank], id: Int) -> Bool { ranks.any(rank => rank.id == id) }

// The rank's place in the table, where 0 is the highest.
pub fn Book.level_of(self, rank_id: Int) -> Size {
  claim result < @ranks.size and @ranks[result].id == rank_id

  @ranks.find_where(rank => rank.id == rank_id) else panic("the book has no such rank")
}

pub fn Book.rank(self, id: Int) -> read Rank { @ranks[@level_of(id)] }

// A spreadsheet names its ranks, so no two may be called the same.
pub fn Book.rank_named(self, name: Str) -> read Rank? {
  @ranks.first_where(rank => is_same_name(rank.name, name))
}

fn is_same_name(one: Str, other: Str) -> Bool { unicode.name_key(one) == unicode.name_key(other) }

// A new rank goes just above the lowest.
pub fn Book.add_rank(edit self, name: Words) {
  claim @ranks.filter(it => it.id != old @next_id) == old @ranks
  claim if succeeds { @ranks.any(it => it.id == old @next_id and it.name == name) }
  claim identical(self, Book { ..old self, ranks: @ranks, next_id: @next_id })

  if @rank_named(name) is not none { fail NameTaken {} }
  @ranks.insert(@ranks.size - 1, Rank { id: @next_id, name, rule: :omit, landing: :open })
  @next_id += 1
}

pub fn Book.update_rank(edit self, rank: Rank) {
  claim if succeeds {
    @ranks == (old @ranks).map(it => if it.id == rank.id { rank } else { it })
  }

  claim identical(self, Book { ..old self, ranks: @ranks })

  if @rank_named(rank.name) is some(other) and other.id != rank.id { fail NameTaken {} }
  if @ranks.find_where(it => it.id == rank.id) is some(at) { @ranks[at] = rank }
}

pub fn Book.move_rank(edit self, id: Int, to: Size) {
  // It goes where it's put, and the others keep their order.
  claim every at, moved in old @ranks {
    if moved.id == id and to < @ranks.size {
      @ranks[to] == moved
        and @ranks[..to] + @ranks[to + 1..] == (old @ranks)[..at] + (old @ranks)[at + 1..]
    }
  }

  claim identical(self, Book { ..old self, ranks: @ranks })

  from = @ranks.find_where(rank => rank.id == id) else return
  rank = @ranks.remove(from)
  @ranks.insert(min(to, @ranks.size), rank)
}

pub fn Book.can_remove_rank(self, id: Int) -> Bool {
  not Standard.all.any(it => it.id() == id) and not @observances.any((_, it) => it.rank_id == id)
}

pub fn Book.remove_rank(edit self, id: Int) {
  claim every rank in old @ranks { rank.id == id or @ranks.has(rank) }
  claim identical(self, Book { ..old self, ranks: @ranks })

  if @can_remove_rank(id) and @ranks.find_where(rank => rank.id == id) is some(at) {
    @ranks.remove(at)
  }
}
