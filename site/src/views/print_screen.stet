// The year as it goes on paper. The pastor's questions start a sheet of their own.
import icons { Icon }
import time
import ../rules/dates { long_date, month_name, short_date, weekday_of }
import ../rules/ordo { Placement }
import ../rules/reasons
import ../state
import ./parts { Also, Heading, Swatch, YearPicker }

pub view PrintScreen() {
  var has_weekdays = false

  <Heading title="Print" intro="This is what goes on paper."><YearPicker/></Heading>
  <div class="row controls">
    <label><input type="checkbox" checked={edit @has_weekdays}/>"Include plain weekdays"</label>
    <button class="primary end" on.click={Window.print()}>
      <Icon name={icons.printer}/>"Print the year"
    </button>
  </div>
  <article class="paper light">
    <Title words="The Calendar for {state.year}"/>
    if state.open_cases > 0 {
      <p class="draft">
        "Draft: {state.open_cases.with_noun("optional case is", "optional cases are")} still to be settled."
      </p>
    }
    <div class="two-columns">
      for month in 1..=12 { <Month month={month} has_weekdays={@has_weekdays}/> }
    </div>
    <Appendix id="moved" title="Moved" items={state.ordo.placements.filter(it => it.is_moved())}/>
    <Appendix
      id="overrides"
      title="Overrides"
      items={state.ordo.placements.filter(it => it.fate == :kept and it.entry.is_overriding())}
    />
    <Appendix id="commemorations" title="Commemorations" items={state.commemorated}/>
    <Appendix id="omitted" title="Omitted" items={state.omitted}/>
  </article>
  <PastorsSheet/>
}

view Title(words: Str) {
  <header class="title">
    <p>"{state.book.parish} · {state.book.diocese}"</p>
    <h2>{words}</h2>
  </header>
}

view Month(month: time.Month, has_weekdays: Bool) {
  <div class="month">
    <h3>{month_name(month)}</h3>
    <ol>
      for date in state.ordo.days.filter(day => day.month == month) key date {
        principal = state.ordo.principal(date) else continue
        entry = principal.entry
        has_commemoration = state.commemorated.any(it => it.entry.date == date)
        if entry.is_plain_weekday and not has_weekdays and not has_commemoration { continue }
        <li class.sunday={weekday_of(date) == :sunday} class.parish={entry.source == :parish}>
          <span class="day">"{weekday_of(date).label.first_bytes(3)} {date.day}"</span>
          <Swatch color={entry.color}/>
          <span>
            <span class="name">{entry.name}</span>
            " "
            <small>{remarks(principal)}</small>
            <Also date={date}/>
          </span>
        </li>
      }
    </ol>
  </div>
}

// The color is spelled out too, for a printer that has only black.
fn remarks(principal: Placement) -> Text {
  entry = principal.entry
  var parts: List<Text> = if entry.source == :season { [] } else { [entry.rank.name] }
  parts.push(entry.color.name)
  if principal.is_moved() and entry.date is some(from) {
    parts.push("from {short_date(from)}")
  } else if entry.is_overriding() {
    parts.push("by override")
  }

  parts.join(", ")
}

view Appendix(id: HtmlName, title: Str, items: [Placement]) {
  <h3>{title}</h3>
  if items.is_empty() { <p class="muted">"None this year."</p> }
  <ul id={id} class="appendix">
    for item in items.sorted_by(it => it.entry.date?.day_number() else 0) key item.entry.id {
      <li>
        <span class="day">
          if item.entry.date is some(date) { "{short_date(date)}" }
        </span>
        <span><b>{item.entry.name}</b>". {reasons.explain(state.ordo, item)}"</span>
      </li>
    }
  </ul>
}

view PastorsSheet() {
  if state.open_questions.is_empty() { return }
  <article class="paper light questions">
    <Title words="Questions for the Pastor, {state.year}"/>
    <ol>
      for question in state.open_questions key (question.text, question.date) {
        <li>
          if question.date is some(date) { <b>"{long_date(date)}. "</b> }
          {question.text}
        </li>
      }
    </ol>
  </article>
}
