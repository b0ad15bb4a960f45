// The frame of the page. The screens are in views/, and all that they show comes from rules/.
import icons { Icon }
import page
import router
import site
import widgets/dialog
import widgets/shortcuts { Command }
import widgets/toasts
import widgets/tooltips
import ./state
import ./unread
import ./views/calendars_screen { CalendarsScreen }
import ./views/cases_screen { CasesScreen }
import ./views/collisions_screen { CollisionsScreen }
import ./views/day_sheet { DaySheet }
import ./views/print_screen { PrintScreen }
import ./views/questions_screen { QuestionsScreen }
import ./views/ranks_screen { RanksScreen }
import ./views/unread_warning { UnreadWarning }
import ./views/year_screen { YearScreen }

const config = site.Config { base: "./" }

// Unreadable work is only erased after she has said yes.
claim before unread.dismiss(_) { dialog.confirm returned true }

table Screen | label: Str {
  year       | "The year"
  collisions | "Collisions"
  cases      | "To settle"
  questions  | "Questions"
  calendars  | "Calendars"
  ranks      | "Ranks"
  print      | "Print"
}

type Shortcut = undo | redo

const commands = [
  Command { id: Shortcut.undo, label: "Undo", keys: "mod+z" },
  Command { id: Shortcut.redo, label: "Redo", keys: "mod+shift+z" },
]

// The screen is named in the query, so that any host of plain files can serve every address.
live screen = Screen.from_name(router.query("screen") else "") else :year

// A field is saved as it's left, or by Enter. Back and a reload do neither, so they ask first.
var is_typing = false

task guard_typing {
  run while @is_typing

  await router.ask_before_leaving("Leave without saving what you've typed?")
}

view Page() {
  var listener = shortcuts.Listener()

  fn press(key: KeyEvent) {
    shortcut = @listener.press(key, commands) else return
    match shortcut {
      :undo => state.undo()
      :redo => state.redo()
    }
  }

  <div
    class="shell side"
    on.keydown={press(event)}
    on.input={@is_typing = not page.exists("[type=search]:focus")}
    on.keydown.enter={@is_typing = false}
    on.change={@is_typing = false}
    on.focusin={@is_typing = false}
    on.focusout={@is_typing = false}
  >
    <title>"{@screen.label} · Ordo"</title>
    <header>
      <a class="brand" href="?screen=year"><Icon name={icons.church}/>"Ordo"</a>
      <nav>
        <ScreenLink to={:year}><Icon name={icons.calendar_days}/></ScreenLink>
        <ScreenLink to={:collisions}><Icon name={icons.split}/></ScreenLink>
        <ScreenLink to={:cases} waiting={state.open_cases}>
          <Icon name={icons.list_checks}/>
        </ScreenLink>
        <ScreenLink to={:questions} waiting={state.open_questions.size}>
          <Icon name={icons.message_circle}/>
        </ScreenLink>
        <ScreenLink to={:calendars}><Icon name={icons.book_open}/></ScreenLink>
        <ScreenLink to={:ranks}><Icon name={icons.list_ordered}/></ScreenLink>
        <ScreenLink to={:print}><Icon name={icons.printer}/></ScreenLink>
      </nav>
      <UndoButtons/>
    </header>
    <main class="flow">
      for text in unread.texts { <UnreadWarning text={text}/> }
      match @screen {
        :year => <YearScreen/>
        :collisions => <CollisionsScreen/>
        :cases => <CasesScreen/>
        :questions => <QuestionsScreen/>
        :calendars => <CalendarsScreen/>
        :ranks => <RanksScreen/>
        :print => <PrintScreen/>
      }
    </main>
    if state.open_day is some(date) and date.year == state.year {
      <DaySheet key={date} date={date}/>
    }
    <dialog.ConfirmDialog/>
    <toasts.ToastList/>
    <tooltips.Tooltips/>
  </div>
}

view ScreenLink(to: Screen, waiting: Int = 0, children: view()) {
  <a href="?screen={to.name}" aria-current={if to == @screen { "page" }}>
    children()
    {to.label}
    if waiting > 0 { <span class="waiting">{waiting}</span> }
  </a>
}

view UndoButtons() {
  <div class="row undo">
    <button class="ghost small" disabled={not state.can_undo} on.click={state.undo()}>
      <Icon name={icons.undo_2}/>"Undo"
    </button>
    <button class="ghost small" disabled={not state.can_redo} on.click={state.redo()}>
      <Icon name={icons.redo_2}/>"Redo"
    </button>
  </div>
}
