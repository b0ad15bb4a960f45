import icons { Icon }
import ../rules/questions { Question }
import ../rules/ranks { Words }
import ../state
import ./parts { DateBlock, Heading, YearPicker }
import ./standing_row { StandingRow }

pub view QuestionsScreen() {
  <Heading
    title="Questions for the pastor"
    intro="Those without an answer are printed on a sheet of their own."
  >
    <YearPicker/>
  </Heading>
  <div key={state.year}>
    if state.all_questions.is_empty() { <p class="empty">"This year raises no questions."</p> }
    for question in state.all_questions key (question.text, question.date) {
      <QuestionRow question={question}/>
    }
  </div>
  <NewQuestion/>
  <StandingDecisions/>
  <EarlierAnswers/>
}

view QuestionRow(question: Question) {
  fn answer(typed: Str) {
    asked = Words.of(question.text) else panic("a question has words")
    state.answer(asked, Words.from_typed(typed))
  }

  <article class="dated" class.answered={question.answer is not none}>
    if question.date is some(date) {
      <DateBlock date={date}/>
    } else {
      <span class="undated"><Icon name={icons.message_circle}/></span>
    }
    <div class="stack">
      <p class="question">{question.text}</p>
      <input
        aria-label="The pastor's answer"
        placeholder="The pastor's answer"
        value={question.answer else ""}
        on.change={answer(value)}
      />
    </div>
    if not question.is_raised() {
      <button class="ghost small" on.click={state.remove_question(question.text)}>"Remove"</button>
    } else if question.date is some(date) {
      <button class="ghost small" on.click={state.show_day(date)}>"Review"</button>
    }
  </article>
}

view NewQuestion() {
  var typed = ""

  fn add() {
    state.ask(Words.from_typed(@typed) else return)
    @typed = ""
  }

  <form class="one-line" on.submit={add()}>
    <label>"A question of your own" <input value={edit @typed}/></label>
    <button class="primary" disabled={@typed.is_blank()}>"Add the question"</button>
  </form>
}

view StandingDecisions() {
  if state.book.standing.is_empty() { return }
  <section>
    <h2>"Standing decisions"</h2>
    <p class="muted">
      "“Not this year” skips one in {state.year}, and “End it” stops it from {state.year} on."
    </p>
    for it in state.book.standing key it {
      name = state.book.observances.get(it.observance)?.name else continue
      what = if it.ruling == :commemorated { "Commemoration of" } else { "Override for" }
      <StandingRow decision={it} title="{what} {name}"/>
    }
  </section>
}

view EarlierAnswers() {
  if state.earlier_answers.is_empty() { return }
  <section>
    <h2>"Earlier answers"</h2>
    <p class="muted">
      "These questions are no longer asked. If one comes back, so does its answer."
    </p>
    for note in state.earlier_answers key note.question {
      <article class="dated earlier">
        <span class="undated"><Icon name={icons.check}/></span>
        <div class="stack">
          <p class="was-asked">{note.question}</p>
          if note.answer is some(answer) { <p class="answer">{answer}</p> }
        </div>
        <button class="ghost small" on.click={state.remove_question(note.question)}>
          "Remove"
        </button>
      </article>
    }
  </section>
}
