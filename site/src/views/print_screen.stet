// The year as it goes on paper. The pastor's questions start a sheet of their own.
import icons { Icon }
import time { Date }
import ../rules/dates { long_date, month_name, short_date, weekday_of }
import ../rules/ordo { Placement }
import ../rules/printout { Day, Line }
import ../rules/questions { Question }
import ../state
import ./parts { AlsoNamed, Heading, Swatch, YearPicker }

pub view PrintScreen() {
  var has_weekdays = false
  live printed = printout.of_year(state.book, state.settled, false)

  <Heading title="Print" intro="This is what goes on paper."><YearPicker/></Heading>
  <div class="row controls">
    <label><input type="checkbox" checked={edit @has_weekdays}/>"Include plain weekdays"</label>
    <button class="primary end" on.click={Window.print()}>
      <Icon name={icons.printer}/>"Print the year"
    </button>
  </div>
  <article class="paper light">
    <Title words="The Calendar for {state.year}"/>
    if not @printed.open_cases.is_empty() {
      <p class="draft">
        "Draft: {@printed.open_cases.size.with_noun("optional case is", "optional cases are")} still to be settled."
      </p>
    }
    <div class="two-columns">
      for first in @printed.months() key first.month {
        <Month first={first} days={@printed.days} has_weekdays={@has_weekdays}/>
      }
    </div>
    <Appendix id="moved" title="Moved" lines={@printed.moved}/>
    <Appendix id="overrides" title="Overrides" lines={@printed.overrides}/>
    <Appendix id="commemorations" title="Commemorations" lines={@printed.commemorations}/>
    <Appendix id="omitted" title="Omitted" lines={@printed.omitted}/>
  </article>
  <PastorsSheet asked={@printed.questions}/>
}

view Title(words: Str) {
  <header class="title">
    <p>"{state.book.parish} · {state.book.diocese}"</p>
    <h2>{words}</h2>
  </header>
}

view Month(first: Date, days: [Day], has_weekdays: Bool) {
  <div class="month">
    <h3>{month_name(first.month)}</h3>
    <ol>
      for day in days.filter(it => it.date.year_month() == first.year_month()) {
        date = day.date
        entry = day.principal.entry
        if entry.is_plain_weekday and not has_weekdays and day.commemorated.is_empty() { continue }
        <li class.sunday={weekday_of(date) == :sunday} class.parish={entry.source == :parish}>
          <span class="day">"{weekday_of(date).label.first_bytes(3)} {date.day}"</span>
          <Swatch color={entry.color}/>
          <span>
            <span class="name">{entry.name}</span>
            " "
            <small>{remarks(day.principal)}</small>
            <AlsoNamed commemorated={day.commemorated}/>
          </span>
        </li>
      }
    </ol>
  </div>
}

// The color is spelled out too, for a printer that has only black.
fn remarks(principal: Placement) -> Text {
  entry = principal.entry
  var parts: List<Text> = if entry.source == :season { [] } else { [entry.rank.name] }
  parts.push(entry.color.name)
  if principal.is_moved() and entry.date is some(from) {
    parts.push("from {short_date(from)}")
  } else if entry.is_overriding() {
    parts.push("by override")
  }

  parts.join(", ")
}

view Appendix(id: HtmlName, title: Str, lines: [Line]) {
  <h3>{title}</h3>
  if lines.is_empty() { <p class="muted">"None this year."</p> }
  <ul id={id} class="appendix">
    for at, line in lines key at {
      <li>
        <span class="day">
          if line.date is some(date) { "{short_date(date)}" }
        </span>
        <span><b>{line.name}</b>". {line.reason}"</span>
      </li>
    }
  </ul>
}

view PastorsSheet(asked: [Question]) {
  if asked.is_empty() { return }
  <article class="paper light questions">
    <Title words="Questions for the Pastor, {state.year}"/>
    <ol>
      for at, question in asked key at {
        <li>
          if question.date is some(date) { <b>"{long_date(date)}. "</b> }
          {question.text}
        </li>
      }
    </ol>
  </article>
}
