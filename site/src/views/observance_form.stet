// Adds an observance, or edits the one that the form was opened on.
import widgets/dialog
import widgets/toasts
import ../rules/book { Calendar, Observance, Outdated, Seen, UnknownRank }
import ../rules/dates { long_date }
import ../rules/ranks { Rule, Standard, Words }
import ../rules/read_date { read_date_rule }
import ../rules/seasons { Color }
import ../state

const examples = "25 April, Easter + 36, last Sunday of October, or Sunday on or after 2 January"
const outdated = "This was changed or removed in another tab. Cancel, and look again."

pub view ObservanceForm(calendar: Calendar, opened: Seen?, on.close) {
  live saved = opened?.observance
  var name: Text = @saved?.name else ""
  var when = @saved?.when.label() else ""
  var rank_id = @saved?.rank_id else Standard.local_memorial.id()
  var color = @saved?.color else :white
  var own_rule: Rule? = @saved?.own_rule
  var problem: Text? = none
  live title = if opened is none {
    "Add to the {calendar.name}'s calendar"
  } else {
    "Edit an observance"
  }

  fn refuse(message: Str) { @problem = message }

  fn save() {
    observance = Observance {
      name: Words.from_typed(@name) else return refuse("Give it a name."),
      calendar,
      when: read_date_rule(@when) else return refuse("Write its date as in one of the examples."),
      rank_id: @rank_id,
      color: @color,
      own_rule: @own_rule,
    }

    state.save_observance(opened, observance) catch error {
      return refuse(match error {
        Outdated(_) => outdated
        UnknownRank(_) => "That rank has been removed. Choose another."
      })
    }

    on.close()
  }

  fn remove(known: Seen) {
    state.remove_observance(known) catch _ { return refuse(outdated) }
    toasts.show("Removed, along with the decisions about it. Undo brings it back.")
    on.close()
  }

  <dialog.AlertDialog aria-label={@title} on.close={on.close()}>
    <h2>{@title}</h2>
    <form on.submit={save()}>
      <label>"Name" <input value={edit @name}/></label>
      <label>
        "Date"
        <input aria-label="Date" value={edit @when}/>
        <small class="preview">{preview(@when)}</small>
      </label>
      <label>
        "Rank"
        <select value={edit @rank_id}>
          for rank in state.book.ranks { <option value="{rank.id}">{rank.name}</option> }
        </select>
      </label>
      <label>
        "Color"
        <select value={edit @color}>
          for choice in Color.all { <option value={choice.name}>{choice.label}</option> }
        </select>
      </label>
      <label>
        "Rule"
        <select value={edit @own_rule}>
          <option value="">"As its rank says"</option>
          for choice in Rule.all { <option value={choice.name}>{choice.label}</option> }
        </select>
      </label>
      if @problem is some(message) { <p class="danger" role="alert">{message}</p> }
      <footer>
        if opened is some(known) {
          <button type="button" class="ghost danger remove" on.click={remove(known)}>
            "Remove"
          </button>
        }
        <button type="button" on.click={on.close()}>"Cancel"</button>
        <button class="primary">"Save"</button>
      </footer>
    </form>
  </dialog.AlertDialog>
}

fn preview(typed: Str) -> Text {
  rule = read_date_rule(typed) else return "For example: {examples}."
  date = rule.date_in(state.year) else return "There is no such date in {state.year}."
  "In {state.year} that's {long_date(date)}."
}
