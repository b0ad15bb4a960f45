// Getting the calendars in and out: each as a spreadsheet, or the whole book as a backup.
import browser
import json
import uploads { FileButton }
import widgets/dialog
import widgets/toasts
import ../rules/book { Book, Calendar, Outdated, UnknownRank }
import ../rules/removals { NotNamed, Removal }
import ../rules/spreadsheet { Sheet }
import ../state

// A spreadsheet that has been read, and is waiting for a yes or a no.
var incoming: (Calendar, Sheet)? = none

pub view FileTools(calendar: Calendar) {
  <section class="columns">
    <div class="stack">
      <h2>"This calendar"</h2>
      <p class="muted">
        "As a CSV file for a spreadsheet, with the columns Name, Date, Rank, Color and Rule."
      </p>
      <div class="row">
        <button on.click={download_calendar(calendar)}>"Download as CSV"</button>
        <FileButton
          accept=".csv"
          multiple={false}
          on.files={for file in value { open_calendar(calendar, file) }}
        >
          "Replace from CSV…"
        </FileButton>
        <button class="ghost danger" on.click={empty_calendar(calendar)}>"Empty it"</button>
      </div>
    </div>
    <div class="stack">
      <h2>"All your work"</h2>
      <p class="muted">
        "It's saved in this browser alone. A backup has both calendars, the ranks and every year's decisions."
      </p>
      <div class="row">
        <button on.click={download_backup()}>"Download a backup"</button>
        <FileButton
          accept=".json"
          multiple={false}
          on.files={for file in value { open_backup(file) }}
        >
          "Restore a backup…"
        </FileButton>
      </div>
    </div>
  </section>
  if @incoming is some((target, found)) { <ReplaceDialog calendar={target} found={found}/> }
}

fn download_calendar(calendar: Calendar) {
  text = spreadsheet.write_calendar(state.book, calendar)
  Files.download(File([text], "{calendar.name}-calendar.csv"))
}

fn download_backup() {
  Files.download(File([json.encode(state.book)], "ordo-backup.json"))
}

action open_calendar(calendar: Calendar, file: File) {
  skip if running

  text =
    await Files.read_text(file) else return refuse("Save that file as “CSV UTF-8”, and try again.")
  found = spreadsheet.read_calendar(state.book, calendar, text) catch mistake {
    return refuse("Line {mistake.line}: {mistake.problem}.")
  }

  @incoming = (calendar, found)
}

view ReplaceDialog(calendar: Calendar, found: Sheet) {
  live removed = removals.removals(state.book, calendar, found)

  <dialog.AlertDialog class="confirm" aria-label="Replace the calendar" on.close={@incoming = none}>
    <h2>"Replace the {calendar.name}'s calendar?"</h2>
    <p>"The file has {found.observances.size.with_noun("observance", "observances")}."</p>
    if not found.ignored.is_empty() {
      <p>"{found.ignored.size.with_noun("column", "columns")} will be ignored:"</p>
      <ul id="ignored" class="losses">
        for at, column in found.ignored key at { <li>{column}</li> }
      </ul>
    }
    if @removed.is_empty() {
      <p>"Nothing will be removed."</p>
    } else {
      <p>"{@removed.size.with_noun("observance", "observances")} will be removed:"</p>
      <ul id="removed" class="losses">
        for it in @removed {
          <li>
            "{it.observance.name} ({it.observance.when.label()})"
            if it.decisions > 0 {
              ", with "
              <strong class="danger">{it.decisions.with_noun("decision", "decisions")}</strong>
            }
          </li>
        }
      </ul>
    }
    <div class="confirm-buttons">
      <button autofocus on.click={@incoming = none}>"Cancel"</button>
      <button class="primary" on.click={replace_calendar(calendar, found, @removed)}>
        "Replace"
      </button>
    </div>
  </dialog.AlertDialog>
}

fn replace_calendar(calendar: Calendar, found: Sheet, named: [Removal]) {
  @incoming = none
  state.replace_calendar(calendar, found, named) catch error {
    refuse(match error {
      UnknownRank(_) => "One of its ranks has just been removed."
      NotNamed(_) | Outdated(_) => "The calendar has just changed, so choose the file again."
    })
  }
}

action empty_calendar(calendar: Calendar) {
  skip if running

  detail = "Its observances are removed, with the decisions about them."
  if await dialog.confirm(
    "Empty the {calendar.name}'s calendar?",
    detail,
    accept: "Empty",
    is_destructive: true,
  ) {
    state.empty_calendar(calendar)
  }
}

action open_backup(file: File) {
  skip if running

  text = await Files.read_text(file) else ""
  restored = Book.from_backup(text) else return refuse("That isn't a backup from this page.")
  detail = "It takes the place of all that's here now."
  if await dialog.confirm("Restore the backup of {restored.parish}?", detail, accept: "Restore") {
    state.restore(restored)
  }
}

fn refuse(problem: Str) {
  toasts.show("{problem} Nothing was changed.", kind: :error, duration: 0s)
}
