// The secretary's own questions, and the pastor's answers.
part of book

pub fn Book.ask(edit self, year: Year, question: Words) {
  claim any note in @notes {
    note.year == year and note.question == question and note.is_own
  }

  claim only_changes_note(year, question, old self, self)

  match @find_note(year, question) {
    some(at) => @notes[at].is_own = true
    none => @notes.push(Note { year, question, is_own: true })
  }
}

pub fn Book.answer_to(self, year: Year, question: Str) -> Text? {
  @notes[try @find_note(year, question)].answer
}

// With no answer, the question is open again.
pub fn Book.answer(edit self, year: Year, question: Words, answer: Words?) {
  claim any note in @notes {
    note.year == year and note.question == question and note.answer == answer
  }

  // To answer her own question doesn't take it off her list.
  claim every was in old @notes {
    if was.is_own {
      @notes.any(it => it.is_own and it.year == was.year and it.question == was.question)
    }
  }

  claim only_changes_note(year, question, old self, self)

  match @find_note(year, question) {
    some(at) => @notes[at].answer = answer
    none => @notes.push(Note { year, question, is_own: false, answer })
  }
}

pub fn Book.remove_question(edit self, year: Year, question: Str) {
  claim only_changes_note(year, question, old self, self)

  if @find_note(year, question) is some(at) { @notes.remove(at) }
}

fn Book.find_note(self, year: Year, question: Str) -> Size? {
  @notes.find_where(note => note.year == year and note.question == question)
}
