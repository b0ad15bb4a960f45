import browser
import widgets/dialog
import ../state
import ../unread

pub view UnreadWarning(text: Str) {
  <div class="alert danger" role="alert">
    <div class="stack">
      <p>
        if state.is_unreadable {
          "What was saved in this browser can't be read, so this is the sample."
        } else {
          "Work that was saved in this browser earlier can't be read, and has been set aside."
        }
        " If you have a backup, restore it under Calendars."
      </p>
      <div class="row">
        <button class="small" on.click={Files.download(File([text], "ordo-unreadable.txt"))}>
          "Download the old text"
        </button>
        <button class="ghost small" on.click={dismiss(text)}>"Dismiss"</button>
      </div>
    </div>
  </div>
}

action dismiss(text: Text) {
  skip if running

  detail = "The old text is erased from this browser, and Undo won't bring it back."
  if await dialog.confirm(
    "Dismiss the warning?",
    detail,
    accept: "Erase it",
    is_destructive: true,
  ) {
    unread.dismiss(text)
  }
}
