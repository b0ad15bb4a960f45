import ./fixtures { approval, parish_with, rule_on }
import ./report { omitted }
import ./year { settle_year }

test "each kind of omission is listed in its own words" {
  var book = parish_with([
    "Aidan,6 July,Memorial,",
    "Bede,6 July,Memorial,",
    "Chad,7 July,Memorial,",
    "Dunstan,7 July,Feast,",
    "Ebba,8 July,Optional memorial,",
    "Felix,29 February,Feast,",
    "Giles,11 July,Feast,later",
    "Hilda,12 July,Memorial,",
    "Ives,31 December,Solemnity,",
    "Justus,31 December,Solemnity,",
  ])
  rule_on(edit book, 1, :chosen)
  rule_on(edit book, 2, :overriding(approval))
  settled = settle_year(book, 2027)
  expect omitted(settled).map(it => "{it.entry.name}: {explain(settled, it)}") == [
    "Felix: Its date doesn't occur this year.",
    "Aidan: Bede, of the same rank, was chosen.",
    "Dunstan: Set aside for Chad, by an override approved by The bishop: “A jubilee”",
    "Ebba: Optional, and not chosen.",
    "Hilda: Outranked by Giles, moved from 11 July.",
    "Justus: Ives has the same rank, and is proposed until one is chosen. The table allows no free day this year within 21 days.",
  ]
}
