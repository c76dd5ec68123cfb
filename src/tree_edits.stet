// The changes that a chair can make to a tree. One that fails may leave the tree half edited, which
// does no harm, since a mutation that fails saves nothing.
import calls
import ../share/fault_tree {
  Failure, FaultTree, Gate, Heading, Leaf, Node, Slot, Wording, letter, max_failures, max_gates,
}
import ./names

// Each of these three returns the new node's id.
pub fn add_gate(edit tree: FaultTree, parent_id: Int, heading: Heading) -> Int {
  if tree.top.gates().size >= max_gates {
    fail calls.invalid("A tree can have at most {max_gates} conditions.")
  }

  id = take_id(edit tree)
  insert(edit tree, :gate(Gate { id, heading }), parent_id, none)
  id
}

pub fn add_failure(edit tree: FaultTree, parent_id: Int, wording: Wording) -> Int {
  slot = free_slot(tree) else fail calls.invalid("A tree can have at most ten different failures.")
  check_name_is_free(tree.failures, wording.name, replacing: none)
  tree.failures = (tree.failures + [Failure { slot, wording }]).sorted_by(it => it.slot)
  repeat_failure(edit tree, parent_id, slot)
}

pub fn repeat_failure(edit tree: FaultTree, parent_id: Int, slot: Slot) -> Int {
  _ = failure(tree, slot)
  id = take_id(edit tree)
  insert(edit tree, :leaf(Leaf { id, slot }), parent_id, none)
  id
}

pub fn set_heading(edit tree: FaultTree, id: Int, heading: Heading) {
  if not change_gate(edit tree.top, id, found => { found.heading = heading }) { fail gone() }
}

pub fn set_wording(edit tree: FaultTree, slot: Slot, wording: Wording) {
  position = tree.failures.find_where(it => it.slot == slot) else fail gone()
  check_name_is_free(tree.failures, wording.name, replacing: position)
  tree.failures[position].wording = wording
}

// Removes a node and all that's under it. A failure goes with its last appearance.
pub fn remove(edit tree: FaultTree, id: Int) {
  _ = take_out(edit tree, id)
  leaves = tree.top.leaves()
  tree.failures.retain(kept => leaves.any(leaf => leaf.slot == kept.slot))
}

// The node goes just before `before_id`, or last if that isn't one of the parent's inputs.
pub fn move(edit tree: FaultTree, id: Int, parent_id: Int, before_id: Int?) {
  moved = take_out(edit tree, id)
  if moved is :gate(inner) and inner.gates().any(it => it.id == parent_id) {
    fail calls.invalid("A condition can't go inside itself.")
  }

  insert(edit tree, moved, parent_id, before_id)
}

pub fn failure(tree: FaultTree, slot: Slot) -> Failure { tree.failure(slot) else fail gone() }

pub fn gate(tree: FaultTree, id: Int) -> Gate {
  tree.top.gates().first_where(it => it.id == id) else fail gone()
}

fn gone() -> calls.CallError { calls.invalid("That part of the tree has been removed.") }

fn take_id(edit tree: FaultTree) -> Int {
  tree.next_id += 1
  tree.next_id - 1
}

fn free_slot(tree: FaultTree) -> Slot? {
  for slot in 0..max_failures {
    if tree.failure(slot) is none { return slot }
  }

  none
}

// If one failure were entered twice, it would count as two independent ones, and an all-of
// condition would look far safer than it is.
fn check_name_is_free(failures: [Failure], name: Str, replacing: Int?) {
  twin = names.find_twin(name, failures.map(it => it.wording.name), replacing) else return
  fail calls.invalid(
    "That's already failure {letter(failures[twin].slot)}. Reuse it, so that it counts as one event.",
    field: "name",
  )
}

fn insert(edit tree: FaultTree, node: Node, parent_id: Int, before_id: Int?) {
  parent = gate(tree, parent_id)
  if node is :leaf(leaf) and parent.own_leaves().any(it => it.slot == leaf.slot) {
    fail calls.invalid("That failure is already under this condition.")
  }

  position = parent.inputs.find_where(input => input.id() == before_id) else parent.inputs.size
  _ = change_gate(edit tree.top, parent_id, found => found.inputs.insert(position, node))
}

fn take_out(edit tree: FaultTree, id: Int) -> Node {
  if id == tree.top.id {
    fail calls.invalid("The top of the tree has to stay where it is.")
  }

  (some(parent), some(node)) = (tree.parent_of(id), tree.node(id)) else fail gone()
  _ = change_gate(edit tree.top, parent.id, found => found.inputs.retain(it => it.id() != id))
  node
}

// Returns false if there's no gate with this id.
fn change_gate(edit current: Gate, id: Int, change: fn(edit Gate)) -> Bool {
  if current.id == id {
    change(edit current)
    return true
  }

  for edit input in current.inputs {
    // allow(may-not-terminate): Each call goes one level down, in a tree of at most 20 gates.
    if edit input is :gate(inner) and change_gate(edit inner, id, change) { return true }
  }

  false
}
