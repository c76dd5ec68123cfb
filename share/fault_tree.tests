// These build trees for other tests too. Their nodes' ids don't matter, and are all 0.

pub const a: Node = leaf(0)
pub const b: Node = leaf(1)
pub const c: Node = leaf(2)
pub const d: Node = leaf(3)

pub fn leaf(slot: Slot) -> Node { :leaf(Leaf { id: 0, slot }) }
pub fn any_of(inputs: List<Node>) -> Gate { gate_of(:any_of, inputs) }
pub fn all_of(inputs: List<Node>) -> Gate { gate_of(:all_of, inputs) }

fn gate_of(condition: Condition, inputs: List<Node>) -> Gate {
  Gate { id: 0, heading: Heading { name: "A gate", condition }, inputs }
}

// A whole tree, which lists the failures that are under this gate.
pub fn tree_under(top: Gate) -> FaultTree {
  slots = Set.of(top.leaves().map(it => it.slot)).keys().sorted()
  failures = slots.map(slot => Failure { slot, wording: Wording { name: "A failure" } })
  FaultTree { top, failures }
}

// Each step adds a failure, or puts the last two or three nodes under a gate.
pub type Step = add(Slot) | join(condition: Condition, takes_three: Bool)

// Returns a finished tree of any shape, in which failures often repeat.
pub fn built_from(steps: [Step]) -> Gate {
  var nodes: List<Node> = [a]
  for step in steps {
    match step {
      :add(slot) => nodes.push(leaf(slot))
      :join(condition, takes_three) => {
        start = max(0, nodes.size - (if takes_three { 3 } else { 2 }))
        joined = gate_of(condition, nodes[start..])
        nodes.truncate(start)
        nodes.push(:gate(joined))
      }
    }
  }

  any_of(nodes)
}

// A slow model of `occurs` that shares none of its code. `has_failed` is by slot.
pub fn is_stopped_by(gate: Gate, has_failed: [Bool]) -> Bool {
  var holding = 0
  for input in gate.inputs {
    is_down = match input {
      :gate(inner) => is_stopped_by(inner, has_failed)
      :leaf(leaf) => has_failed[leaf.slot]
    }

    if not is_down { holding += 1 }
  }

  if gate.heading.condition is :all_of { holding == 0 } else { holding < gate.inputs.size }
}

test "a tree agrees with its slow model" (steps: List<Step>, has_failed: [Bool; max_failures]) {
  var failed = Combination {}
  for slot, is_in in has_failed {
    if is_in { failed = failed.plus(slot) }
  }

  top = built_from(steps)
  expect top.occurs(failed) == is_stopped_by(top, has_failed)
  expect failed.size() == has_failed.count(it => it)
}

test "all-of needs every input, and any-of needs one" {
  (just_a, both) = (Combination {}.plus(0), Combination {}.plus(0).plus(1))
  expect all_of([a, b]).occurs(both) and not all_of([a, b]).occurs(just_a)
  expect any_of([a, b]).occurs(just_a) and not any_of([b, c]).occurs(just_a)
}

test "a tree isn't finished while any gate is empty" {
  expect not FaultTree {}.is_finished()
  expect not FaultTree { top: any_of([a, :gate(all_of([]))]) }.is_finished()
  expect FaultTree { top: any_of([a, :gate(all_of([b]))]) }.is_finished()
}

fn renumbered(gate: Gate) -> Gate {
  inputs = gate.inputs.map(input => match input {
    :gate(inner) => Node.gate(renumbered(inner))
    :leaf(it) => Node.leaf(Leaf { ..it, id: 7 })
  })

  Gate { ..gate, id: 8, inputs }
}

test "two trees look alike exactly when nothing but their ids differs" (
  before: List<Step>,
  one: Step,
  other: Step,
  after: List<Step>,
) {
  first = FaultTree { top: built_from(before + [one] + after) }
  top = built_from(before + [each(one, other)] + after)
  expect first.looks_like(FaultTree { top: renumbered(top), next_id: 9 }) == (first.top == top)
}
