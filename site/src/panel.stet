// The engineers on an assessment's panel.
import avatar { Avatar }
import text_search
import widgets/combobox
import ../../src/assessments { Overview }
import ../../src/estimates { Progress }
import ../../src/panels
import ../../src/people { Person }

pub view Panel(overview: Overview, progress: Progress) {
  total = overview.tree.failures.size

  <div class="card stack panel">
    <h2>"Panel"</h2>
    if overview.panel.is_empty() { <p class="muted">"Nobody is on the panel yet."</p> }
    <ul class="list">
      for engineer in overview.panel {
        done = progress.per_engineer.get(engineer.id) else 0
        <li>
          <Avatar name={engineer.name}/>
          <div>{engineer.name}</div>
          if overview.may_chair and done == 0 {
            <button
              class="ghost small"
              aria-label="Remove {engineer.name}"
              on.click={await Server.panels.remove(overview.id, engineer.id)}
            >
              "Remove"
            </button>
          }
          if overview.stage is not :draft {
            <span class="badge" class.success={done == total}>"{done} of {total} estimated"</span>
          }
        </li>
      }
    </ul>
    if overview.may_chair { <div><EngineerPicker overview={overview}/></div> }
  </div>
}

// Anyone can join under any name, so this shows the address that each person has confirmed.
view EngineerPicker(overview: Overview) {
  var typed = ""
  live everyone = Server.people.list()
  live candidates = (@everyone else []).filter(person => {
    not person.is_disabled
      and overview.panel.all(engineer => engineer.id != person.id)
      and text_search.contains("{person.name} {person.email}", @typed)
  })

  action add(person: Person) {
    queue if running

    @typed = ""
    await Server.panels.add(overview.id, person.id)
  }

  <combobox.Combobox
    aria-label="Add an engineer"
    placeholder="Add an engineer by name or email"
    mode={:auto_highlight}
    text={@typed}
    options={@candidates}
    on.input={@typed = value}
    on.pick={add(value)}
  >
    view row(person) {
      <span>"{person.name} " <small class="muted">{person.email}</small></span>
    }
  </combobox.Combobox>
  <small class="hint">
    "Add yourself if you'll estimate too. Someone who has no account can be "
    <a href="/people">"invited"</a>
    "."
  </small>
}
