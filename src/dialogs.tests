// What a click outside, Escape and Cancel do to a dialog that has a form.
import calls { Edit }
import test_tabs { BrowserTab, css }
import server/scenarios { wait }
import ../share/measure { Measure }
import ./main { play }
import ./measures
import ./scenes {
  add_measure, add_named, drafted, flood_door, measures_tab, missed_target, tree_of,
}

with scenarios, test_tabs

const question = "Discard what you've entered?"

fn click_outside(tab: BrowserTab) {
  tab.point_at(css("dialog"), -40.0, 40.0)
  tab.pointer_down()
  tab.pointer_up()
}

test "a stray click or Escape asks before it erases a new failure" {
  play(() => {
    team = drafted()
    tab = team.chair.open_tab(team.address())
    tab.click("Add a failure")
    tab.type("What fails", "Debris")
    click_outside(tab)
    expect tab.is_visible(question)
    tab.click("Keep editing")
    expect tab.value("What fails") == "Debris"

    tab.press("escape")
    tab.click("Discard")
    expect tab.count(css("dialog")) == 0 and tree_of(team.chair, team.id).failures.size == 3

    tab.click("Add a failure")
    expect tab.value("What fails") == ""
    tab.press("escape")
    expect tab.count(css("dialog")) == 0
  })
}

// Each dialog, with the button that opens it, its text fields and a choice, if it has one.
table Form    | opener: Str       | field: Str        | other_field: Str                 | choice: Str {
  failure     | "Add a failure"   | "What fails"      | "What counts as this failure"    | ""
  condition   | "Add a condition" | "What goes wrong" | ""                               | "all of its causes happen"
  new_measure | "Add a measure"   | "Name"            | "Cost"                           | "Debris"
  measure     | "Edit Flood door" | "Name"            | "Chance of Flood after the work" | "Flood"
}

fn Form.screen(self) -> BrowserTab {
  if self is :failure | :condition {
    team = drafted()
    return team.chair.open_tab(team.address())
  }

  team = missed_target()
  _ = add_measure(team, flood_door())
  measures_tab(team.chair, team)
}

type Slip = outside | escape

fn Slip.make(self, tab: BrowserTab) {
  if self is :outside { click_outside(tab) } else { tab.press("escape") }
}

test "every dialog asks at a slip exactly when something in it has been changed" {
  set_time_limit(5m)
  play(() => {
    (form, slip) = (each(Form.all), each(Slip.all))
    tab = form.screen()
    before = tab.screen()
    tab.click(form.opener)
    untouched = tab.screen()

    for part in [form.field, form.other_field, form.choice].filter(it => not it.is_empty()) {
      change(tab, form, part)
      changed = tab.screen()
      expect changed != untouched
      for decline in ["button", "key"] {
        slip.make(tab)
        expect tab.is_visible(question)
        if decline == "button" { tab.click("Keep editing") } else { tab.press("escape") }
        expect tab.screen() == changed
      }

      slip.make(tab)
      tab.click("Discard")
      expect tab.screen() == before
      tab.click(form.opener)
      expect tab.screen() == untouched

      change(tab, form, part)
      tab.click("Cancel")
      expect tab.screen() == before
      tab.click(form.opener)
      expect tab.screen() == untouched
    }

    // A change that's undone is no change.
    was = tab.value(form.field)
    for text in ["x", was] { tab.type(form.field, text) }
    slip.make(tab)
    expect tab.screen() == before
  })
}

fn change(tab: BrowserTab, form: Form, part: Str) {
  if part == form.choice { tab.click(css("dialog label", text: part)) } else { tab.type(part, "x") }
}

// After a few Escapes in a row, Chromium sends each to both dialogs, so the question comes back.
test "a refused entry is still there after slip upon slip" {
  set_time_limit(2m)
  play(() => {
    tab = Form.failure.screen()
    tab.click("Add a failure")
    tab.type("What fails", "Power.")
    tab.click("Add failure")
    click_outside(tab)
    tab.pointer_down()
    tab.pointer_up()
    expect tab.is_visible(question)
    for _ in 0..8 { tab.press("escape") }
    tab.click("Keep editing")
    expect tab.value("What fails") == "Power." and tab.count(css("dialog:modal")) == 1
  })
}

test "with ten failures, Add a failure has no form to ask about, and can still reuse one" {
  play(() => {
    team = drafted()
    main_drive = tree_of(team.chair, team.id).top.inputs[0].id()
    parts = List.filled_by(7, at => "Part {at + 4}")
    for name in parts { _ = add_named(team.chair, team.id, main_drive, name) }
    tab = team.chair.open_tab(team.address())
    tab.click("Add a failure")
    expect tab.is_visible("The tree already has ten different failures, which is the most it can.")
    expect tab.count(css("dialog form")) == 0
    tab.press("escape")
    expect tab.count(css("dialog")) == 0

    tab.click("Add a failure")
    tab.click("Reuse Main pump")
    expect tab.texts(css(".sense-check p")) == [
      "No single failure stops the barrier.",
      "Makes no difference in this tree: {parts.join("; ")}",
    ]
  })
}

test "someone else's edit of the measure is no reason to ask" {
  play(() => {
    team = missed_target()
    door = add_measure(team, flood_door())
    tab = measures_tab(team.chair, team)
    tab.click("Edit Flood door")
    dearer = Edit.of(flood_door(), Measure { ..flood_door(), cost: 70 })
    _ = team.chair.send(Server.measures.update(team.id, door, dearer))
    wait(15s)
    expect tab.value("Cost") == "70"
    tab.press("escape")
    expect tab.count(css("dialog")) == 0
  })
}
