// The year as it goes on paper. The pastor's questions start a sheet of their own.
import icons { Icon }
import storage
import time { Date }
import ../rules/dates { Year, long_date, month_name, short_date, short_weekday, weekday_of }
import ../rules/ordo { Placement }
import ../rules/printout { Day, Line, Printout }
import ../rules/questions { Question }
import ../state
import ./parts { AlsoNamed, Heading, Swatch, YearPicker }

// It's kept apart from the book, so neither a backup nor undo has it.
live from_advent = storage.slot("from_advent", false)

pub view PrintScreen() {
  var has_weekdays = false
  live printed = printout.of_year(state.book, state.settled, @from_advent.value)
  live has_years = @printed.earlier_year is not none
  live years = if @printed.earlier_year is some(it) { "{it}–{state.year}" } else { "{state.year}" }

  <Heading title="Print" intro="This is what goes on paper."><YearPicker/></Heading>
  <div class="row controls">
    <label><input type="checkbox" checked={edit @has_weekdays}/>"Include plain weekdays"</label>
    <label>
      <input
        type="checkbox"
        checked={@from_advent.value}
        disabled={Year.of(state.year - 1) is none}
        on.change={@from_advent.set(checked)}
      />
      "From Advent to Advent"
    </label>
    <button class="primary end" on.click={Window.print()}>
      <Icon name={icons.printer}/>"Print the year"
    </button>
  </div>
  <article class="paper light">
    <Title words="The Calendar for {@years}"/>
    if not @printed.open_cases.is_empty() { <p class="draft">{draft_words(@printed)}</p> }
    <div class="two-columns">
      for first in @printed.months() key first {
        <Month
          first={first}
          days={@printed.days}
          has_weekdays={@has_weekdays}
          has_years={@has_years}
        />
      }
    </div>
    <Appendix id="moved" title="Moved" lines={@printed.moved} has_years={@has_years}/>
    <Appendix id="overrides" title="Overrides" lines={@printed.overrides} has_years={@has_years}/>
    <Appendix
      id="commemorations"
      title="Commemorations"
      lines={@printed.commemorations}
      has_years={@has_years}
    />
    <Appendix id="omitted" title="Omitted" lines={@printed.omitted} has_years={@has_years}/>
  </article>
  <PastorsSheet asked={@printed.questions} years={@years} has_years={@has_years}/>
}

fn draft_words(printed: Printout) -> Text {
  count = printed.open_cases.size.with_noun("optional case is", "optional cases are")
  earlier = printed.open_cases.count(date => date.year == printed.earlier_year)
  if earlier > 0 and printed.earlier_year is some(year) {
    "Draft: {count} still to be settled ({earlier} of them in {year})."
  } else {
    "Draft: {count} still to be settled."
  }
}

fn with_year(words: Str, date: Date, has_years: Bool) -> Text {
  if has_years { "{words} {date.year}" } else { words }
}

view Title(words: Str) {
  <header class="title">
    <p>"{state.book.parish} · {state.book.diocese}"</p>
    <h2>{words}</h2>
  </header>
}

view Month(first: Date, days: [Day], has_weekdays: Bool, has_years: Bool) {
  <div class="month">
    <h3>{with_year(month_name(first.month), first, has_years)}</h3>
    <ol>
      for day in days.filter(it => it.date.year_month() == first.year_month()) {
        date = day.date
        entry = day.principal.entry
        if entry.is_plain_weekday and not has_weekdays and day.commemorated.is_empty() { continue }
        <li class.sunday={weekday_of(date) == :sunday} class.parish={entry.source == :parish}>
          <span class="day">"{short_weekday(date)} {date.day}"</span>
          <Swatch color={entry.color}/>
          <span>
            <span class="name">{entry.name}</span>
            " "
            <small>{remarks(day.principal)}</small>
            <AlsoNamed commemorated={day.commemorated}/>
          </span>
        </li>
      }
    </ol>
  </div>
}

// The color is spelled out too, for a printer that has only black.
fn remarks(principal: Placement) -> Text {
  entry = principal.entry
  var parts: List<Text> = if entry.source == :season { [] } else { [entry.rank.name] }
  parts.push(entry.color.name)
  if principal.is_moved() and entry.date is some(from) {
    parts.push("from {short_date(from)}")
  } else if entry.is_overriding() {
    parts.push("by override")
  }

  parts.join(", ")
}

view Appendix(id: HtmlName, title: Str, lines: [Line], has_years: Bool) {
  <h3>{title}</h3>
  if lines.is_empty() { <p class="muted">"None this year."</p> }
  <ul id={id} class="appendix" class.with-years={has_years}>
    for at, line in lines key at {
      <li>
        <span class="day">
          if line.date is some(date) { "{with_year(short_date(date), date, has_years)}" }
        </span>
        <span><b>{line.name}</b>". {line.reason}"</span>
      </li>
    }
  </ul>
}

view PastorsSheet(asked: [Question], years: Str, has_years: Bool) {
  if asked.is_empty() { return }
  <article class="paper light questions">
    <Title words="Questions for the Pastor, {years}"/>
    <ol>
      for at, question in asked key at {
        <li>
          if question.date is some(date) {
            <b>"{with_year(long_date(date), date, has_years)}. "</b>
          }
          {question.text}
        </li>
      }
    </ol>
  </article>
}
