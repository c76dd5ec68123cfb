// What a chair does to a draft's tree. Each call makes one small edit to the tree as it's saved
// now, so edits from two screens don't undo each other.
import calls { Edit, Seen }
import server/backend { Tx }
import ../share/fault_tree { Failure, FaultTree, Heading, Node, Slot, Wording }
import ./access
import ./example_tree
import ./state { State }
import ./tree_edits

// Each of these three returns the new node's id.
export mutation add_gate(
  edit db: State,
  edit tx: Tx,
  id: Text,
  parent_id: Int,
  heading: Heading,
) -> Int {
  edit_tree(edit db, tx, id, tree => tree_edits.add_gate(edit tree, parent_id, heading))
}

export mutation add_failure(
  edit db: State,
  edit tx: Tx,
  id: Text,
  parent_id: Int,
  wording: Wording,
) -> Int {
  edit_tree(edit db, tx, id, tree => tree_edits.add_failure(edit tree, parent_id, wording))
}

// A removed failure's letter is given to the next new one, so this checks that it's still the same.
export mutation repeat_failure(
  edit db: State,
  edit tx: Tx,
  id: Text,
  parent_id: Int,
  seen: Seen<Failure>,
) -> Int {
  edit_tree(edit db, tx, id, tree => {
    seen.check_unchanged(tree_edits.failure(tree, seen.value.slot))
    tree_edits.repeat_failure(edit tree, parent_id, seen.value.slot)
  })
}

export mutation set_heading(
  edit db: State,
  edit tx: Tx,
  id: Text,
  gate_id: Int,
  change: Edit<Heading>,
) -> Heading {
  edit_tree(edit db, tx, id, tree => {
    heading = change.over(tree_edits.gate(tree, gate_id).heading)
    tree_edits.set_heading(edit tree, gate_id, heading)
    heading
  })
}

export mutation set_wording(
  edit db: State,
  edit tx: Tx,
  id: Text,
  slot: Slot,
  change: Edit<Wording>,
) -> Wording {
  edit_tree(edit db, tx, id, tree => {
    wording = change.over(tree_edits.failure(tree, slot).wording)
    tree_edits.set_wording(edit tree, slot, wording)
    wording
  })
}

export mutation move(
  edit db: State,
  edit tx: Tx,
  id: Text,
  node_id: Int,
  parent_id: Int,
  before_id: Int?,
) {
  edit_tree(edit db, tx, id, tree => tree_edits.move(edit tree, node_id, parent_id, before_id))
}

// This is refused if anything has been put under the node since the chair saw it.
export mutation remove(edit db: State, edit tx: Tx, id: Text, seen: Seen<Node>) {
  edit_tree(edit db, tx, id, tree => {
    current = tree.node(seen.value.id()) else return
    seen.check_unchanged(current)
    tree_edits.remove(edit tree, seen.value.id())
  })
}

export mutation use_example(edit db: State, edit tx: Tx, id: Text) {
  edit_tree(edit db, tx, id, tree => {
    if not tree.top.inputs.is_empty() {
      fail calls.invalid("This tree has been started, so the example wasn't added.")
    }

    example_tree.add_to(edit tree)
  })
}

fn edit_tree<T, E>(edit db: State, tx: Tx, id: Str, change: fn(edit FaultTree) -> T fails E) -> T {
  var draft = access.draft(db, tx, id)
  outcome = change(edit draft.tree)
  db.assessments.put(id, draft)
  outcome
}
