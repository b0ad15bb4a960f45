import ./book { Book, Decision }
import ./dates
import ./fixtures { approval, load, parish_with, questions_in, rule_on }
import ./ranks { Places, Rank, Standard }
import ./reasons { explain }
import ./report { omitted }
import ./year { settle_year }

fn commemorate_all(edit book: Book) {
  for place in 0..book.observances.size { rule_on(edit book, place, :commemorated) }
}

fn admit(edit book: Book, rank: Standard, places: Places) {
  book.update_rank(Rank { ..book.rank(rank.id()), admits: places })
}

fn commemorated(book: Book) -> List<Text> {
  of_year(settle_year(book, 2027)).map(it => it.entry.name)
}

fn asked(book: Book) -> List<Text> { questions_in(book).map(it => it.text) }

test "places go to the highest rank, then the diocese, then by name" {
  var book = parish_with([
    "Felix,6 July,Local memorial,",
    "Ébba,6 July,Local memorial,",
    "Wilfrid,6 July,Memorial,",
    "Patron,6 July,Feast,",
  ])
  load(edit book, :diocese, ["Aidan,6 July,Optional memorial,", "Hugh,6 July,Local memorial,"])
  commemorate_all(edit book)
  places = each(0..=3)
  admit(edit book, :feast, places)
  in_order: List<Text> = ["Wilfrid", "Hugh", "Ébba", "Felix", "Aidan"]
  expect commemorated(book) == in_order[..places]

  settled = settle_year(book, 2027)
  expect omitted(settled).map(it => it.entry.name).sorted() == in_order[places..].sorted()
  expect omitted(settled).all(it => {
    explain(settled, it) == "Outranked by Patron (Feast). There's no room to commemorate it."
  })
}

test "a day of the season isn't commemorated, nor an option that simply wasn't chosen" {
  var book =
    parish_with(["Aidan,4 July,Feast,", "Bede,6 July,Memorial,optional", "Chad,6 July,Memorial,"])
  rule_on(edit book, 0, :overriding(approval))
  rule_on(edit book, 1, :commemorated)
  sunday = dates.date(2027, 7, 4)
  book.decide(Decision { entry: :season(sunday), date: sunday, ruling: :commemorated })
  settled = settle_year(book, 2027)
  expect of_year(settled).is_empty() and omitted(settled).size == 2
  expect omitted(settled).all(it => not is_allowed(settled, it) and not has_no_room(settled, it))
}

test "a feast that finds no day can be commemorated on its own" {
  var book = parish_with(["Ives,31 December,Solemnity,", "Justus,31 December,Local solemnity,"])
  rule_on(edit book, 1, :commemorated)
  expect asked(book) == [
    "Justus is omitted. Outranked by Ives (Solemnity). The table allows no free day this year within 21 days. There's no room to commemorate it. Should it be kept in some way?",
  ]
  admit(edit book, :solemnity, 1)
  expect commemorated(book) == ["Justus"] and asked(book).is_empty()
}

test "a commemoration ends the question about that loss, and no other" {
  var book = parish_with(["Aidan,6 July,Memorial,", "Bede,6 July,Memorial,"])
  rule_on(edit book, 1, :commemorated)
  expect commemorated(book) == ["Bede"]
  expect asked(book) == ["Aidan and Bede have the same rank. Which is to be kept?"]
}

test "a commemoration waits on record while its observance keeps its day or moves" {
  var book = parish_with(["Aidan,6 July,Feast,", "Bede,6 July,Memorial,"])
  rule_on(edit book, 1, :commemorated)
  rule_on(edit book, 1, :overriding(approval))
  expect commemorated(book).is_empty()

  load(edit book, :parish, ["Aidan,6 July,Feast,", "Bede,6 July,Memorial,later"])
  rule_on(edit book, 1, :moved(dates.date(2027, 7, 9), approval))
  expect commemorated(book).is_empty()
  load(edit book, :parish, ["Aidan,6 July,Feast,", "Bede,6 July,Memorial,"])
  expect commemorated(book) == ["Bede"]
}
