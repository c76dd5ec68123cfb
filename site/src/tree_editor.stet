// Where a chair draws a draft's tree: an outline to pick from, a form for what's picked, and the
// picture.
import drafts
import extra/tree_view
import extra/tree_view/movable
import extra/viewers/trees as outlines
import ../../share/combinations
import ../../share/fault_tree { Combination, Failure, FaultTree, Gate, Node }
import ../../src/trees
import ./diagram { Diagram }
import ./failure_letter { Letter }
import ./node_forms { FailureForm, GateForm, draft_name }

pub view TreeEditor(id: Text, tree: FaultTree) {
  var picked_id = tree.top.id
  live picked = node_or_top(tree, @picked_id)

  if tree.top.inputs.is_empty() {
    <div class="alert primary row">
      <p>"Start at the top, and add what could cause it. Or adapt a typical barrier's tree."</p>
      <button class="end" on.click={await Server.trees.use_example(id)}>"Use the example"</button>
    </div>
  }
  <div class="pair editor">
    <Outline id={id} tree={tree} picked_id={@picked.id()} on.pick={@picked_id = value}/>
    <div class="card stack">
      match @picked {
        :gate(gate) => <GateForm
          id={id}
          tree={tree}
          gate={gate}
          key={gate.id}
          on.pick={@picked_id = value}
        />
        :leaf(leaf) => <FailureForm id={id} tree={tree} leaf={leaf} key={leaf.id}/>
      }
      if tree.is_finished() { <SenseCheck tree={tree}/> }
    </div>
  </div>
  <Diagram tree={tree} selected={@picked.id()} on.pick={@picked_id = value}/>
}

view Outline(id: Text, tree: FaultTree, picked_id: Int, on.pick: Int) {
  live items = outlines.from_items([outline_item(tree, tree.top)])
  live outline = tree_view.tree(
    @items,
    selected: "{picked_id}",
    selects_branches: true,
    on.select: on.pick(value.to_int() else tree.top.id),
  )

  action move(to: movable.Move) {
    queue if running

    node_id = to.id.to_int() else return
    parent_id = to.parent?.to_int() else tree.top.id
    await Server.trees.move(id, node_id, parent_id, to.before?.to_int())
  }

  <div class="card stack">
    <div class="row">
      <h2>"Outline"</h2>
      <span class="muted end">"{tree.failures.size} of 10 failures"</span>
    </div>
    <movable.Movable tree={@outline} label="Outline" on.move={move(value)}>
      view text(row) {
        node = node_or_top(tree, row.id.to_int() else tree.top.id)
        match node {
          :gate(gate) => <span class="badge">{gate.heading.condition.label}</span>
          :leaf(leaf) => <Letter slot={leaf.slot}/>
        }
        <tree_view.Label row={row}/>
        if drafts.exists(draft_name(node.id())) { <span class="badge warning">"Not saved"</span> }
      }
    </movable.Movable>
    <small class="muted">"To move a row, drag it, or press Alt, Shift and an arrow."</small>
  </div>
}

fn node_or_top(tree: FaultTree, id: Int) -> Node { tree.node(id) else Node.gate(tree.top) }

fn outline_item(tree: FaultTree, gate: Gate) -> outlines.Item {
  outlines.Item {
    id: "{gate.id}",
    label: gate.heading.name,
    detail: if gate.inputs.is_empty() { "empty" } else { "" },
    is_branch: true,
    starts_open: true,
    children: gate.inputs.map(input => match input {
      :gate(inner) => outline_item(tree, inner)
      :leaf(leaf) => outlines.Item { id: "{leaf.id}", label: tree.name_of(leaf.slot) }
    }),
  }
}

// An any-of that should be an all-of, or the reverse, usually shows up as a surprise here.
view SenseCheck(tree: FaultTree) {
  live smallest = combinations.smallest(tree.top)
  live alone = tree.failures.filter(it => tree.top.occurs(Combination {}.plus(it.slot)))
  live idle = tree.failures.filter(it => not @smallest.any(listed => listed.has(it.slot)))

  <div class="sense-check stack">
    if @alone.is_empty() {
      <p>"No single failure stops the barrier."</p>
    } else {
      <p><strong>"Stops the barrier by itself: "</strong> {names(@alone)}</p>
    }
    if not @idle.is_empty() {
      <p class="warning"><strong>"Makes no difference in this tree: "</strong> {names(@idle)}</p>
    }
  </div>
}

fn names(failures: [Failure]) -> Text { failures.map(it => it.wording.name).join("; ") }
