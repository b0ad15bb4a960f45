import test_tabs { BrowserTab, css, in_row }
import ../helpers { add_observance, approve, elizabeth, go_to, hilda, loss, open_2027, override }

with test_tabs

const tie = "St Boniface and The Immaculate Heart of Mary have the same rank. Which is to be kept?"

const harvests_loss =
  loss("Harvest Thanksgiving", "Outranked by 27th Sunday of Ordinary Time (Sunday).")

const hildas_loss = loss(hilda, "Outranked by {elizabeth} (Memorial).")
const count = css("[aria-current] .waiting")

test "ties and the parish's losses are raised, until they're dealt with" {
  tab = open_2027("questions")
  expect tab.texts(css(".question")) == [tie, harvests_loss, hildas_loss]
  tab.click(in_row(tie, "Review"))
  tab.click("St Boniface")
  tab.click("Close")
  tab.click(in_row(hildas_loss, "Review"))
  tab.click("Override for {hilda}")
  approve(tab, "override")
  tab.click("Close")
  expect tab.texts(css(".question")) == [harvests_loss]
}

test "an answer closes a question, and clearing it opens the question again" {
  tab = open_2027("questions")
  field = in_row(harvests_loss, "The pastor's answer")
  tab.type(field, "Bless the produce after Mass")
  tab.press("enter")
  tab.reload()
  expect tab.value(field) == "Bless the produce after Mass" and tab.texts(count) == ["2"]
  tab.type(field, " ")
  tab.press("enter")
  expect tab.texts(count) == ["3"]
}

test "her own question is added once, belongs to its year, and can be removed" {
  tab = open_2027("questions")
  expect tab.is_disabled("Add the question")
  for _ in 0..2 {
    tab.type("A question of your own", "Will the bishop visit?")
    tab.click("Add the question")
  }

  expect tab.texts(css(".question")) == [tie, harvests_loss, hildas_loss, "Will the bishop visit?"]
  tab.click("Next year")
  expect not tab.is_visible("Will the bishop visit?")
  tab.click("Previous year")
  tab.click("Remove")
  expect tab.texts(count) == ["3"]
}

test "an answer that's still being typed isn't lost to the browser's Back button" {
  tab = open_2027("collisions")
  tab.click(css("nav a[href='?screen=questions']"))
  field = in_row(harvests_loss, "The pastor's answer")
  tab.type(field, "Bless the produce after Mass")
  tab.back()
  expect tab.address() == "/?screen=questions"
  expect tab.value(field) == "Bless the produce after Mass"
}

fn answer_the_tie_and_settle_it() -> BrowserTab {
  tab = open_2027("questions")
  tab.type(in_row(tie, "The pastor's answer"), "St Boniface, please")
  tab.click(in_row(tie, "Review"))
  tab.click("St Boniface")
  tab.click("Close")
  tab
}

test "an answer that's been carried out is an earlier answer, until its question comes back" {
  tab = answer_the_tie_and_settle_it()
  tab.reload()
  expect tab.texts(css(".earlier p")) == [tie, "St Boniface, please"]
  expect tab.is_visible("Earlier answers") and tab.texts(count) == ["2"]
  tab.click("Next year")
  expect not tab.is_visible("Earlier answers")
  tab.click("Previous year")
  go_to(tab, "print")
  expect tab.texts(css(".questions b")) == ["Sunday 3 October.", "Wednesday 17 November."]

  go_to(tab, "cases")
  tab.click("St Boniface")
  go_to(tab, "questions")
  expect tab.value(in_row(tie, "The pastor's answer")) == "St Boniface, please"
  expect not tab.is_visible("Earlier answers")
}

test "an earlier answer can be removed, and that can be undone" {
  tab = answer_the_tie_and_settle_it()
  tab.click(in_row(tie, "Remove"))
  expect not tab.is_visible("Earlier answers")
  tab.click("Undo")
  expect tab.texts(css(".earlier p")) == [tie, "St Boniface, please"]
}

// The ways in which a question can go, or be reworded.
type Change = accept | override | add_rival | add_higher | rename_saint | rename_rank | empty

fn make(tab: BrowserTab, change: Change) {
  match change {
    :accept => {
      go_to(tab, "cases")
      tab.click("Accept the remaining proposals")
    }
    :override => override(tab, hilda, 17, "November", every_year: false)
    :add_rival => add_observance(tab, "St Ebba", "5 June", "Memorial")
    :add_higher => add_observance(tab, "St Ebba", "3 October", "Solemnity")
    :rename_saint => {
      go_to(tab, "calendars")
      tab.click("Edit Harvest Thanksgiving")
      tab.type("Name", "Harvest Festival")
      tab.click("Save")
    }
    :rename_rank => {
      go_to(tab, "ranks")
      tab.type(css(".ranks li:nth-child(10) .name"), "Obligatory memorial")
      tab.press("enter")
    }
    :empty => {
      go_to(tab, "calendars")
      tab.click("Empty it")
      tab.click("Empty")
    }
  }
}

test "whatever becomes of its question, each answer is shown once" {
  set_time_limit(120s)
  tab = open_2027("questions")
  answers: List<Text> = ["A", "B", "C"]
  for at, answer in answers {
    tab.type(css("article:nth-child({at + 1}) input"), answer)
    tab.press("enter")
  }

  make(tab, each(Change.all))
  go_to(tab, "questions")
  earlier = tab.texts(css(".earlier .answer"))
  in_fields = List.filled_by(
    tab.count(css("article input")),
    at => tab.value(css("article:nth-child({at + 1}) input")),
  )
  expect (in_fields + earlier).filter(it => not it.is_empty()).sorted() == answers
  expect not earlier.is_empty()
}

test "her own question in the words of one that's raised can be reviewed, until it's hers alone" {
  tab = open_2027("questions")
  tab.type("A question of your own", tie)
  tab.click("Add the question")
  expect tab.texts(css("article button")) == ["Review", "Review", "Review"]
  tab.click(in_row(tie, "Review"))
  for button in ["St Boniface", "Close"] { tab.click(button) }
  expect tab.texts(css(".question")) == [harvests_loss, hildas_loss, tie]
  expect tab.texts(css("article button")) == ["Review", "Review", "Remove"]
}
