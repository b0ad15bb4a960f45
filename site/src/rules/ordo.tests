import ./dates { date }
import ./entries { Ruling }
import ./fixtures { approval }
import ./ranks { Landing, Rank, Rule }

// The tests use a year of eight days and five ranks, so that nearly everything collides.
type Day = Int where 1 <= it <= 8
type Level = Int where 0 <= it <= 4
type Wish = nothing | choose | override | move(Day)
data Sketch { day: Day, level: Level, rule: Rule = :omit, wish: Wish = :nothing }
data Row { landing: Landing = :open, reach: Day = 8 }

fn may(day: Int) -> Date { date(2027, 5, day) }

fn ruling_for(wish: Wish) -> Ruling? {
  match wish {
    :nothing => none
    :choose => some(:chosen)
    :override => some(:overriding(approval))
    :move(to) => some(:moved(may(to), approval))
  }
}

// Returns each sketch's fate, in the order of the sketches.
fn fates(sketches: [Sketch], rows: [Row] = [Row {}; 5]) -> List<Fate> {
  var all = List<Entry>()
  for id, sketch in sketches {
    row = rows[sketch.level]
    all.push(Entry {
      id: :observance(id),
      name: "",
      source: :parish,
      color: :white,
      date: may(sketch.day),
      rank: Rank { id: 0, name: "A rank", rule: :omit, landing: row.landing, reach: row.reach },
      level: sketch.level,
      rule: sketch.rule,
      ruling: ruling_for(sketch.wish),
    })
  }

  settled = settle(may(1).through(may(8)), all).placements
  all.filter_map(entry => settled.first_where(it => it.entry.id == entry.id)?.fate)
}

test "the higher rank has the day, wherever it's listed" {
  (low, high) = (Sketch { day: 3, level: 2 }, Sketch { day: 3, level: 1 })
  expect fates([low, high]) == [:omitted(:impeded), :kept]
  expect fates([Sketch { ..low, wish: :choose }, high]) == [:omitted(:impeded), :kept]
  expect fates([Sketch { ..low, wish: :override }, high]) == [:kept, :omitted(:impeded)]
  expect fates([]).is_empty()
}

test "a tie goes to the one that's chosen, or else to the first" {
  one = Sketch { day: 3, level: 2 }
  expect fates([one, one]) == [:kept, :omitted(:impeded)]
  expect fates([one, Sketch { ..one, wish: :choose }]) == [:omitted(:impeded), :kept]
}

test "an option is left out until it's chosen" {
  (option, weekday) = (Sketch { day: 3, level: 3, rule: :optional }, Sketch { day: 3, level: 4 })
  expect fates([option, weekday]) == [:omitted(:not_chosen), :kept]
  expect fates([Sketch { ..option, wish: :choose }, weekday]) == [:kept, :omitted(:impeded)]
  expect fates([option, Sketch { day: 3, level: 0 }]) == [:omitted(:impeded), :kept]
}

test "a transferred feast displaces a lower one, which moves on in its turn" {
  expect fates([
    Sketch { day: 2, level: 0 },
    Sketch { day: 2, level: 1, rule: :later },
    Sketch { day: 3, level: 2, rule: :later },
    Sketch { day: 4, level: 0 },
  ]) == [:kept, :transferred(may(3)), :transferred(may(5)), :kept]
}

test "a feast is omitted when its rule has nowhere to take it" {
  high = Sketch { day: 8, level: 0 }
  feast = Sketch { day: 8, level: 1, rule: :later }
  expect fates([high, feast]) == [:kept, :omitted(:no_day_allowed)]
  expect fates([high, Sketch { ..feast, rule: :nearest }]) == [:kept, :transferred(may(7))]
}

// The model books each entry into a diary, and walks outward a day at a time to transfer one.
fn model_fates(sketches: [Sketch], rows: [Row]) -> List<Fate> {
  var diary = Map<Int, Level>(), result = List.filled(sketches.size, Fate.kept)
  for at in model_order(sketches) {
    sketch = sketches[at]
    result[at] = model_fate(sketch, sketches, rows, diary)
    match result[at] {
      :kept => diary[sketch.day] = sketch.level
      :transferred(to) | :moved_by_hand(to) => diary[to.day] = sketch.level
      :omitted(_) => {}
    }
  }

  result
}

fn model_order(sketches: [Sketch]) -> List<Size> {
  var order = List<Size>()
  for at, sketch in sketches {
    if sketch.wish == :override { order.push(at) }
  }

  for level in 0..5 {
    for is_chosen in [true, false] {
      for at, sketch in sketches {
        if sketch.level != level or sketch.wish == :override { continue }
        if (sketch.wish == :choose) == is_chosen { order.push(at) }
      }
    }
  }

  order
}

fn model_fate(feast: Sketch, all: [Sketch], rows: [Row], diary: Map<Int, Level>) -> Fate {
  reach = rows[feast.level].reach
  moves = feast.rule is not :optional | :omit
  if moves and feast.wish is :move(to) and to != feast.day and (to - feast.day).abs() <= reach {
    if not diary.has(to) and model_allows(feast, to, [:open, :by_hand], all, rows) {
      return :moved_by_hand(may(to))
    }
  }

  if feast.rule == :optional and feast.wish is :nothing | :move(_) {
    return :omitted(
      if (diary.get(feast.day) else 9) < feast.level { :impeded } else { :not_chosen }
    )
  }

  if not diary.has(feast.day) { return :kept }
  if not moves { return :omitted(:impeded) }
  for distance in 1..=reach {
    for (to, barred) in [(feast.day + distance, Rule.earlier), (feast.day - distance, Rule.later)] {
      if feast.rule == barred or to < 1 or to > 8 or diary.has(to) { continue }
      if model_allows(feast, to, [:open], all, rows) { return :transferred(may(to)) }
    }
  }

  :omitted(:no_day_allowed)
}

fn model_allows(feast: Sketch, to: Int, landings: [Landing], all: [Sketch], rows: [Row]) -> Bool {
  there = all.filter(other => other.day == to)
  there.all(other => other.level > feast.level and landings.has(rows[other.level].landing))
}

test "settling agrees with a plain diary" (sketches: List<Sketch>, rows: [Row; 5]) {
  expect fates(sketches, rows) == model_fates(sketches, rows)
}
