import ../share/fault_tree { Name }

fn named(name: Name) -> Wording { Wording { name } }
const both: Heading = Heading { name: "Both", condition: :all_of }

// The top (0) has Power (1) and a gate (2), which has Pump (3) and Power again (4).
fn sample() -> FaultTree {
  var tree = FaultTree {}
  _ = add_failure(edit tree, 0, named("Power"))
  inner = add_gate(edit tree, 0, both)
  _ = add_failure(edit tree, inner, named("Pump"))
  _ = repeat_failure(edit tree, inner, 0)
  tree
}

fn ids_under(tree: FaultTree, id: Int) -> List<Int> { gate(tree, id).inputs.map(it => it.id()) }

test "a failure stays until its last appearance is removed" {
  var tree = sample()
  remove(edit tree, 1)
  expect tree.failures.size == 2 and tree.appearances(0) == 1
  remove(edit tree, 2)
  expect tree.failures.is_empty()
}

test "an eleventh failure is refused, and a removed one makes room" {
  var tree = FaultTree {}
  for number in 1..=10 { _ = add_failure(edit tree, 0, named("Part {number}")) }
  expect add_failure(edit tree, 0, named("More")) fails e and e.message.contains("at most ten")
  remove(edit tree, 3)
  _ = add_failure(edit tree, 0, named("More"))
  expect tree.name_of(2) == "More"
}

test "one failure can't be entered as two" {
  var tree = sample()
  name: Name = each("Pump", "PUMP", " pump ")
  expect add_failure(edit tree, 0, named(name)) fails e and e.message.contains("already failure B")
  expect set_wording(edit tree, 0, named(name)) fails e and e.message.contains("already failure B")
  set_wording(edit tree, 1, named(name))
}

test "a node moves to the place that was asked for" {
  var tree = sample()
  move(edit tree, 3, 0, 2)
  expect ids_under(tree, 0) == [1, 3, 2] and ids_under(tree, 2) == [4]
}

test "a move that makes no sense is refused" {
  var tree = sample()
  (id, parent_id, reason) = each(
    (2, 2, "inside itself"),
    (0, 2, "has to stay"),
    (4, 0, "already under"),
    (3, 99, "has been removed"),
    (99, 0, "has been removed"),
  )
  expect move(edit tree, id, parent_id, none) fails e and e.message.contains(reason)
}

type Id = Int where 0 <= it <= 12
type Change = gate(Id) | failure(Id, Slot) | repeat(Id, Slot) | remove(Id) | move(Id, Id, Id?)

fn after_change(take tree: FaultTree, change: Change) -> FaultTree {
  match change {
    :gate(parent) => _ = add_gate(edit tree, parent, both)
    :failure(parent, number) => _ = add_failure(edit tree, parent, named("Part {number}"))
    :repeat(parent, slot) => _ = repeat_failure(edit tree, parent, slot)
    :remove(id) => remove(edit tree, id)
    :move(id, parent, before) => move(edit tree, id, parent, before)
  }

  tree
}

fn node_ids(tree: FaultTree) -> List<Int> {
  (tree.top.gates().map(it => it.id) + tree.top.leaves().map(it => it.id)).sorted()
}

test "any edits leave a sound tree, and a move loses nothing" (changes: List<Change>) {
  var tree = sample()
  for change in changes {
    edited = after_change(copy tree, change) catch _ { continue }
    expect edited.is_sound() and Set.of(node_ids(edited)).size == node_ids(edited).size
    if change is :move(_, _, _) { expect node_ids(edited) == node_ids(tree) }
    tree = edited
  }
}
