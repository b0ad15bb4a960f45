// The table of ranks and transfer rules.
import icons { Icon }
import extra/sortable { Sortable }
import widgets/toasts
import ../rules/ranks { Landing, Rank, Rule, Standard, Words, coverage }
import ../state
import ./parts { Heading, Summary, YearPicker }

pub view RanksScreen() {
  <Heading
    title="Ranks and transfers"
    intro="The highest rank comes first, and you can drag one to a new place. The table holds for every year."
  >
    <YearPicker/>
  </Heading>
  <Summary/>
  <div class="fields captions" aria-hidden="true">
    <span></span><span>"Rank"</span><span>"Rule"</span><span>"Reach"</span><span>"Landing"</span>
    <span>"Commemorations"</span>
  </div>
  <Sortable
    class="ranks"
    items={state.book.ranks}
    id={rank => rank.id}
    name={rank => rank.name}
    label="Ranks"
    by_handle_only
    on.move={state.move_rank(value.id, value.to.index)}
  >
    view row(rank) { <RankFields rank={rank}/> }
  </Sortable>
  <NewRank/>
  <Guide/>
}

fn update(rank: Rank) {
  state.update_rank(rank) catch _ { say_name_is_taken(rank.name) }
}

fn say_name_is_taken(name: Str) {
  toasts.show("There is already a rank called “{name}”.", kind: :warning)
}

view RankFields(rank: Rank) {
  fn rename(typed: Str) {
    update(Rank { ..rank, name: Words.from_typed(typed) else return })
  }

  <div class="fields">
    <span class="level">{state.book.level_of(rank.id) + 1}</span>
    <input
      class="name"
      aria-label="Name of {rank.name}"
      value="{rank.name}"
      on.change={rename(value)}
    />
    <select
      aria-label="Rule for {rank.name}"
      value={rank.rule}
      on.change={update(Rank { ..rank, rule: value })}
    >
      for rule in Rule.all { <option value={rule.name}>{rule.label}</option> }
    </select>
    <span class="reach" class.muted={not rank.rule.transfers()}>
      <input
        aria-label="Reach of {rank.name}"
        inputmode="numeric"
        value={rank.reach}
        on.change={update(Rank { ..rank, reach: value })}
      />
      "days"
    </span>
    <select
      aria-label="Landing on {rank.name}"
      value={rank.landing}
      on.change={update(Rank { ..rank, landing: value })}
    >
      for landing in Landing.all { <option value={landing.name}>{landing.label}</option> }
    </select>
    <span class="places">
      <span aria-hidden="true">"Commemorations"</span>
      <select
        class="admits"
        aria-label="Commemorations that {rank.name} admits"
        value={rank.places()}
        on.change={update(Rank { ..rank, admits: value })}
      >
        for places in 0..=3 { <option value="{places}">"{places}"</option> }
      </select>
    </span>
    if state.book.can_remove_rank(rank.id) {
      <button
        class="ghost icon"
        aria-label="Remove {rank.name}"
        on.click={state.remove_rank(rank.id)}
      >
        <Icon name={icons.x}/>
      </button>
    }
    if Standard.all.first_where(it => it.id() == rank.id) is some(standard) {
      <small>{coverage(standard)}</small>
    }
  </div>
}

view NewRank() {
  var typed = ""

  fn add() {
    name = Words.from_typed(@typed) else return
    state.add_rank(name) catch _ { return say_name_is_taken(name) }
    @typed = ""
  }

  <form class="one-line" on.submit={add()}>
    <label>"A rank of your own" <input value={edit @typed}/></label>
    <button disabled={@typed.is_blank()}>"Add the rank"</button>
  </form>
}

view Guide() {
  <section class="columns guide">
    <p>
      <b>"The rule"</b>
      " says what happens to a celebration that loses its day. An optional one is only kept if you choose it."
    </p>
    <p>
      <b>"The reach"</b>
      " is how many days it may be moved. By hand it can go either way, but never into another year."
    </p>
    <p>
      <b>"Landing"</b>
      " says whether a moved feast may take this rank's day. Everything on that date has to allow it, and rank below the feast."
    </p>
    <p>
      <b>"Commemorations"</b>
      " is how many observances that lost the day may be named beside a celebration of this rank."
    </p>
  </section>
}
