// Records who approved an override or a move by hand, and why.
import text_search
import time { Date }
import widgets/combobox { Combobox }
import ../rules/book { Decision }
import ../rules/dates { long_date }
import ../rules/entries { Approval, Entry, Ruling }
import ../rules/ranks { Words }
import ../state

pub type Request = override | move

pub view ApprovalForm(entry: Entry, date: Date, request: Request, on.close) {
  var to: Date? = none
  var by = ""
  var reason = ""
  var is_standing = entry.holds_one_year_override()
  var problem: Text? = none
  live open_days = state.ordo.days_open_to(entry)
  live approvers = state.book.approvers().filter(name => text_search.contains(name, @by))

  fn submit() {
    if request == :move and not @open_days.any(day => day == @to) {
      return refuse("Choose the day.")
    }

    approval = Approval {
      by: Words.from_typed(@by) else return refuse("Say who approved it."),
      reason: Words.from_typed(@reason) else return refuse("Give the reason."),
    }

    if request == :override and @is_standing and entry.id is :observance(id) {
      state.override_every_year(id, approval) catch obstacle { return refuse(obstacle.words) }
    } else {
      ruling = if @to is some(day) { Ruling.moved(day, approval) } else { :overriding(approval) }
      state.decide([Decision { entry: entry.id, date, ruling }])
    }

    on.close()
  }

  fn refuse(message: Str) { @problem = message }

  <form class="card approval" on.submit={submit()}>
    match request {
      :override => <p>
        "An override keeps {entry.name} here in place of a higher rank. It's printed with the year."
      </p>
      :move if @open_days.is_empty() => <p>"The table allows no other day within its reach."</p>
      :move => <DayChoice days={@open_days} chosen={edit @to}/>
    }
    <label>
      "Approved by"
      <Combobox
        text={@by}
        options={@approvers}
        no_options=""
        on.input={@by = value}
        on.pick={@by = value}
      >
        view row(name) { {name} }
      </Combobox>
    </label>
    <label>"Reason" <input value={edit @reason}/></label>
    if request == :override and entry.source != :season {
      <label><input type="checkbox" checked={edit @is_standing}/>"Every year from this one"</label>
    }
    if @problem is some(message) { <p class="danger" role="alert">{message}</p> }
    <footer>
      <button type="button" on.click={on.close()}>"Cancel"</button>
      <button class="primary">"Record the {request.name}"</button>
    </footer>
  </form>
}

view DayChoice(days: [Date], edit chosen: Date?) {
  <label>
    "Move to"
    <select value={edit @chosen}>
      <option value="">"Choose a day that the table allows"</option>
      for day in days key day {
        <option value="{day}">
          "{long_date(day)} ({state.ordo.principal(day)?.entry.name else "free"})"
        </option>
      }
    </select>
  </label>
}
