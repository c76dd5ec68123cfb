// The forms that add, edit and remove the parts of a tree.
import calls
import drafts
import editing { Draft }
import icons { Icon }
import ../../share/fault_tree {
  Condition, Failure, FaultTree, Gate, Heading, Leaf, Node, Wording, letter, max_failures,
}
import ../../src/trees
import ./asking
import ./failure_letter { Letter }
import ./form_dialog { DialogForm, FormDialog }
import ./layout { Field }

type Adding = nothing | failure | condition

// What a node's unsaved change is kept under. A letter would be no good, since those are reused.
pub fn draft_name(node_id: Int) -> Text { "node {node_id}" }

// `on.pick` is given a condition that has been added, since it needs filling in next.
pub view GateForm(id: Text, tree: FaultTree, gate: Gate, on.pick: Int) {
  var draft = Draft.of(gate.heading)
  var adding = Adding.nothing
  is_top = gate.id == tree.top.id

  <div class="row">
    <h2>
      if is_top { "Top event" } else { "Condition" }
    </h2>
    if not is_top { <RemoveButton id={id} tree={tree} node={:gate(gate)}/> }
  </div>
  <form
    edits={edit @draft}
    key={gate.id}
    on.submit={await Server.trees.set_heading(id, gate.id, form)}
  >
    <HeadingFields label="Name" draft={edit @draft}/>
    <drafts.Autosave name={draft_name(gate.id)}/>
    if @draft.value() != gate.heading { <footer><button>"Save changes"</button></footer> }
  </form>
  <h3>"What can cause it?"</h3>
  <div class="row">
    <button on.click={@adding = :failure}><Icon name={icons.plus}/>"Add a failure"</button>
    <button on.click={@adding = :condition}><Icon name={icons.git_fork}/>"Add a condition"</button>
  </div>
  match @adding {
    :nothing => {}
    :failure => <NewFailureDialog id={id} tree={tree} parent={gate} on.close={@adding = :nothing}/>
    :condition => <NewGateDialog
      id={id}
      parent={gate}
      on.add={on.pick(value)}
      on.close={@adding = :nothing}
    />
  }
}

pub view FailureForm(id: Text, tree: FaultTree, leaf: Leaf) {
  live wording = tree.failure(leaf.slot)?.wording else Wording { name: "Unknown" }
  var draft = Draft.of(@wording)
  appearances = tree.appearances(leaf.slot)

  <div class="row">
    <h2>"Failure {letter(leaf.slot)}"</h2>
    <RemoveButton id={id} tree={tree} node={:leaf(leaf)}/>
  </div>
  if appearances > 1 {
    <p class="muted">"It's in {appearances} branches, and counts as one event."</p>
  }
  <form
    edits={edit @draft}
    key={leaf.id}
    on.submit={await Server.trees.set_wording(id, leaf.slot, form)}
  >
    <WordingFields label="Name" draft={edit @draft}/>
    <drafts.Autosave name={draft_name(leaf.id)}/>
    if @draft.value() != @wording { <footer><button>"Save changes"</button></footer> }
  </form>
}

view RemoveButton(id: Text, tree: FaultTree, node: Node) {
  live decision = asking.about(node)
  live (name, detail) = match node {
    :gate(gate) => (Text(gate.heading.name), "All that's under it goes too.")
    :leaf(leaf) if tree.appearances(leaf.slot) > 1 =>
      (tree.name_of(leaf.slot), "It stays in its other branches.")
    :leaf(leaf) => (tree.name_of(leaf.slot), "It isn't anywhere else in the tree.")
  }

  <button
    class="ghost small end"
    on.click={
      if await @decision.confirm(
        "Remove “{@name}”?",
        detail: @detail,
        accept: "Remove it",
        is_destructive: true,
      ) is some(seen) {
        await Server.trees.remove(id, seen)
      }
    }
  >
    <Icon name={icons.trash}/>
    "Remove"
  </button>
}

view NewGateDialog(id: Text, parent: Gate, on.add: Int, on.close) {
  var draft = Draft<Heading>.blank()

  <FormDialog label="Add a condition" on.close={on.close()}>
    <h2>"Add a condition under “{parent.heading.name}”"</h2>
    <DialogForm
      submit_label="Add condition"
      on.cancel={on.close()}
      edits={edit @draft}
      key={parent.id}
      on.submit={
        gate_id = await Server.trees.add_gate(id, parent.id, form)
        form.reset()
        await on.add(gate_id)
      }
    >
      <HeadingFields label="What goes wrong" draft={edit @draft}/>
    </DialogForm>
  </FormDialog>
}

view NewFailureDialog(id: Text, tree: FaultTree, parent: Gate, on.close) {
  var draft = Draft<Wording>.blank()
  live reusable = tree.failures.filter(it => parent.own_leaves().all(leaf => leaf.slot != it.slot))

  <FormDialog label="Add a failure" on.close={on.close()}>
    <h2>"Add a failure under “{parent.heading.name}”"</h2>
    if tree.failures.size < max_failures {
      <DialogForm
        submit_label="Add failure"
        on.cancel={on.close()}
        edits={edit @draft}
        key={parent.id}
        on.submit={
          _ = await Server.trees.add_failure(id, parent.id, form)
          form.reset()
          await on.close()
        }
      >
        <WordingFields label="What fails" draft={edit @draft}/>
      </DialogForm>
    } else {
      <p class="alert">"The tree already has ten different failures, which is the most it can."</p>
      <button on.click={on.close()}>"Cancel"</button>
    }
    if not @reusable.is_empty() {
      <h3>"Reuse a failure from another branch"</h3>
      <div class="row reusable">
        for failure in @reusable {
          <ReuseButton id={id} parent_id={parent.id} failure={failure} on.done={on.close()}/>
        }
      </div>
    }
  </FormDialog>
}

view ReuseButton(id: Text, parent_id: Int, failure: Failure, on.done) {
  live decision = calls.deciding_on(failure)

  <button
    class="small"
    aria-label="Reuse {failure.wording.name}"
    on.click={
      _ = await Server.trees.repeat_failure(id, parent_id, @decision.seen)
      await on.done()
    }
  >
    <Letter slot={failure.slot}/>
    {failure.wording.name}
  </button>
}

view HeadingFields(label: Str, edit draft: Draft<Heading>) {
  <Field label={label} value={edit @draft.name} required autocomplete="off"/>
  <fieldset>
    <legend>"It happens when"</legend>
    <label>
      <input type="radio" value={Condition.any_of} checked={edit @draft.condition}/>
      "any of its causes happens"
    </label>
    <label>
      <input type="radio" value={Condition.all_of} checked={edit @draft.condition}/>
      "all of its causes happen"
    </label>
  </fieldset>
}

view WordingFields(label: Str, edit draft: Draft<Wording>) {
  <Field label={label} value={edit @draft.name} required autocomplete="off"/>
  <label>"What counts as this failure" <textarea value={edit @draft.note}></textarea></label>
}
