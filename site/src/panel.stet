// The engineers on an assessment's panel.
import avatar { Avatar }
import text_search
import unicode
import widgets/combobox
import ../../src/assessments { Engineer, Overview }
import ../../src/estimates { Progress }
import ../../src/panels
import ../../src/people { Person }

pub view Panel(overview: Overview, progress: Progress) {
  if overview.may_chair {
    <ChairsPanel overview={overview} progress={progress}/>
  } else {
    <PanelCard overview={overview} progress={progress}/>
  }
}

// Anyone can join under any name, so the chair is shown the address that each person has confirmed.
view ChairsPanel(overview: Overview, progress: Progress) {
  live listed = Server.people.list()
  live everyone = @listed else []

  <PanelCard overview={overview} progress={progress}>
    view below_name(engineer) {
      if @everyone.first_where(it => it.id == engineer.id) is some(person) {
        <small class="muted">{person.email}</small>
      }
    }
    view footer() {
      <div><EngineerPicker overview={overview} everyone={@everyone}/></div>
    }
  </PanelCard>
}

view PanelCard(
  overview: Overview,
  progress: Progress,
  below_name: view(Engineer) = view(_) {},
  footer: view() = view() {},
) {
  total = overview.tree.failures.size

  <div class="card stack panel">
    <h2>"Panel"</h2>
    if overview.panel.is_empty() { <p class="muted">"Nobody is on the panel yet."</p> }
    <ul class="list">
      for engineer in overview.panel {
        done = progress.per_engineer.get(engineer.id) else 0
        <li>
          <Avatar name={engineer.name}/>
          <div>
            {engineer.name}
            below_name(engineer)
          </div>
          if overview.may_chair and done == 0 {
            <button
              class="ghost small"
              aria-label="Remove {engineer.name}"
              on.click={await Server.panels.remove(overview.id, engineer.id)}
            >
              "Remove"
            </button>
          }
          if overview.stage is not :draft {
            <span class="badge" class.success={done == total}>"{done} of {total} estimated"</span>
          }
        </li>
      }
    </ul>
    footer()
  </div>
}

view EngineerPicker(overview: Overview, everyone: List<Person>) {
  var typed = ""
  live is_address = @typed.has('@')
  live sought = if @is_address { Text(unicode.trim(@typed)) } else { @typed }
  live matches = everyone.filter(person => {
    not person.is_disabled
      and overview.panel.all(engineer => engineer.id != person.id)
      and text_search.contains("{person.name} {person.email}", @sought)
  })

  // Enter takes the option that starts out highlighted, so for an address that's only its owner.
  live candidates = @matches.sorted_by(person => not has_address(person, @sought))
  live may_highlight = not @is_address or @matches.any(person => has_address(person, @sought))

  action add(person: Person) {
    queue if running

    @typed = ""
    await Server.panels.add(overview.id, person.id)
  }

  <combobox.Combobox
    aria-label="Add an engineer"
    placeholder="Add an engineer by name or email"
    mode={if @may_highlight { :auto_highlight } else { :suggest }}
    text={@typed}
    options={@candidates}
    on.input={@typed = value}
    on.pick={add(value)}
  >
    view row(person) {
      <span>"{person.name} " <small class="muted">{person.email}</small></span>
    }
  </combobox.Combobox>
  <small class="hint">
    "Add yourself if you'll estimate too. Someone who has no account can be "
    <a href="/people">"invited"</a>
    "."
  </small>
}

// The sizes tell İ and the Kelvin sign from i and k. They fold alike, but make different accounts.
fn has_address(person: Person, address: Str) -> Bool {
  text_search.equals_no_case(person.email, address) and person.email.size == address.size
}
