// The table of ranks. It starts as the Roman Rite's Table of Liturgical Days, and can be edited.
import unicode

pub type Words = Text where not it.is_blank(), "can't be blank"

// What she has typed, without the spaces at its ends. It's none if that leaves nothing.
pub fn Words.from_typed(typed: Str) -> Words? { Words.of(unicode.trim(typed)) }

// How far a celebration may be carried from its own date.
pub type Reach = Int where 1 <= it <= 365, "must be from 1 to 365 days"

// How many commemorations a celebration admits beside it.
pub type Places = Int where 0 <= it <= 3

// What becomes of a celebration that can't have its own day. An optional one is also left out of a
// day that it could have, unless somebody chooses it.
pub table Rule | label: Str {
  optional     | "Optional"
  omit         | "Omit if impeded"
  later        | "Move to a later day"
  earlier      | "Move to an earlier day"
  nearest      | "Move to the nearest day"
}

pub fn Rule.transfers(self) -> Bool { self is :later | :earlier | :nearest }

// Whether a feast from another date may land on a day that has something of this rank.
pub table Landing | label: Str {
  closed          | "Closed to moves"
  by_hand         | "Open to moves by hand"
  open            | "Open to moves"
}

// A rank's precedence is its place in the table, and its id never changes. `admits` is its number
// of commemorations, which is none until she sets it, as it is throughout an older book.
pub data Rank {
  key id: Int,
  name: Words,
  rule: Rule,
  landing: Landing,
  reach: Reach = 21,
  admits: Places? = none,
}

pub fn Rank.places(self) -> Places {
  spec starts_with_one = Standard.sunday.id() <= @id <= Standard.local_memorial.id()
  claim result == (@admits else (if starts_with_one { 1 } else { 0 }))

  @admits else (Standard.all.first_where(it => it.id() == @id)?.places else 0)
}

pub table Standard | label: Str           | rule: Rule | landing: Landing | places: Places {
  triduum          | "Paschal Triduum"    | :omit      | :closed          | 0
  principal_day    | "Privileged day"     | :omit      | :closed          | 0
  solemnity        | "Solemnity"          | :later     | :closed          | 0
  local_solemnity  | "Local solemnity"    | :later     | :closed          | 0
  lords_feast      | "Feast of the Lord"  | :omit      | :closed          | 0
  sunday           | "Sunday"             | :omit      | :by_hand         | 1
  feast            | "Feast"              | :omit      | :closed          | 1
  local_feast      | "Local feast"        | :omit      | :closed          | 1
  major_weekday    | "Privileged weekday" | :omit      | :open            | 1
  memorial         | "Memorial"           | :omit      | :open            | 1
  local_memorial   | "Local memorial"     | :omit      | :open            | 1
  optional         | "Optional memorial"  | :optional  | :open            | 0
  weekday          | "Weekday"            | :omit      | :open            | 0
}

pub fn Standard.id(self) -> Int { Int(self) }

pub fn standard_ranks() -> List<Rank> {
  Standard.all.map(rank => Rank {
    id: rank.id(),
    name: rank.label,
    rule: rank.rule,
    landing: rank.landing,
  })
}

// What the standard ranks whose names don't say it have in them.
pub table coverage(rank: Standard) -> Str {
  :principal_day   => "Christmas, Pentecost, Ash Wednesday, Holy Week, Easter Week, and the Sundays of Advent, Lent and Easter"
  :local_solemnity => "The parish's patron, and its church's title and dedication"
  :sunday          => "In Christmas Time and Ordinary Time"
  :local_feast     => "Such as the diocese's patron, or its cathedral's dedication"
  :major_weekday   => "Lent, 17 to 24 December, and the Christmas Octave"
  else             => ""
}
