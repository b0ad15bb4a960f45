import ./fixtures { approval, load, parish_with, questions_in, rule_on }
import ./ranks { Words }

const tie = "Aidan and Bede have the same rank. Which is to be kept?"

fn book_with_tie() -> Book {
  parish_with(["Aidan,6 July,Memorial,", "Bede,6 July,Memorial,later"])
}

test "namesakes that tie on two dates raise two questions, each with its own answer" {
  var book = parish_with([
    "Aidan,6 July,Memorial,",
    "Bede,6 July,Memorial,later",
    "Aidan,3 August,Memorial,",
    "Bede,3 August,Memorial,later",
  ])
  expect questions_in(book).map(it => it.text) == ["{tie} (6 July)", "{tie} (3 August)"]
  book.answer(2027, Words(questions_in(book)[0].text), "Bede")
  expect questions_in(book).map(it => it.answer else "open") == ["Bede", "open"]
}

test "her own question in the words of a tie doesn't take the tie's date away" {
  var book = book_with_tie()
  book.ask(2027, tie)
  expect questions_in(book) == [Question { text: tie, date: dates.date(2027, 7, 6), is_own: true }]
}

test "she can ask a question that the year once raised, and no longer does" {
  var book = book_with_tie()
  book.answer(2027, tie, "Aidan")
  rule_on(edit book, 0, :chosen)
  expect questions_in(book).is_empty()
  book.ask(2027, tie)
  expect questions_in(book) == [Question { text: tie, is_own: true, answer: "Aidan" }]
}

test "an answer is for one year" {
  var book = book_with_tie()
  book.answer(2027, tie, "Bede")
  expect questions_in(book, 2028) == [Question { text: tie, date: dates.date(2028, 7, 6) }]
}

test "a tie names all who are in it, and not an option or a lower rank" {
  book = parish_with([
    "Chad,6 July,Memorial,later",
    "Bede,6 July,Memorial,later",
    "Aidan,6 July,Memorial,later",
    "Dunstan,6 July,Memorial,optional",
    "Ebba,6 July,Local memorial,later",
  ])
  expect questions_in(book).map(it => it.text)
    == ["Aidan and Bede and Chad have the same rank. Which is to be kept?"]
}

test "the pastor hears that a feast is omitted, even if he has answered about its lapsed move" {
  var book = parish_with(["Patron,31 December,Local solemnity,", "Chad,29 December,Feast,"])
  rule_on(edit book, 0, :moved(dates.date(2027, 12, 29), approval))
  book.answer(2027, Words(questions_in(book)[0].text), "Then leave it on its own day")
  load(edit book, :diocese, ["Sylvester,31 December,Solemnity,"])
  expect questions_in(book).filter(it => it.answer is none).map(it => it.text) == [
    "Patron is omitted. Outranked by Sylvester (Solemnity). The table allows no free day this year within 21 days. Should it be kept in some way?",
  ]
}
