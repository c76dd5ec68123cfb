// A fault tree says how small failures combine to stop the barrier from closing.

pub const max_failures = 10

// This is far more than ten failures need. It keeps a tree quick to analyze and to draw.
pub const max_gates = 20

// Each failure has one slot, wherever it appears in the tree. People know it by its letter.
pub type Slot = Int where 0 <= it < max_failures

pub type Name = Text
  where not it.is_blank() and it.char_count() <= 60, "Enter a name of up to 60 characters."

pub type Note = Text where it.char_count() <= 1_000, "Keep this to 1,000 characters."

pub data Wording { name: Name, note: Note = "" }
pub data Failure { key slot: Slot, wording: Wording }

pub table Condition | label: Str {
  any_of            | "Any of"
  all_of            | "All of"
}

pub data Heading { name: Name, condition: Condition = :any_of }
pub data Gate { id: Int, heading: Heading, inputs: List<Node> = [] }

// One appearance of a failure. Several leaves may have the same slot.
pub data Leaf { id: Int, slot: Slot }

pub type Node = gate(Gate) | leaf(Leaf)

// An id is never used twice, so an edit from a screen that's out of date can't hit the wrong node.
pub data FaultTree {
  top: Gate = Gate { id: 0, heading: Heading { name: "The barrier fails to close" } },
  failures: List<Failure> = [],
  next_id: Int = 1,
} where failures.size <= max_failures

pub fn letter(slot: Slot) -> Str { "ABCDEFGHIJ"[slot..slot + 1] }

// A set of failures that happen together, with a bit for each slot.
pub data Combination { bits: u16 = 0 } where bits < 1 << max_failures

pub fn Combination.has(self, slot: Slot) -> Bool { (@bits >> slot) & 1 == 1 }

pub fn Combination.size(self) -> Int { @bits.count_ones() }

pub fn Combination.contains(self, other: Combination) -> Bool {
  claim result == (every slot in 0..max_failures { not other.has(slot) or @has(slot) })

  @bits & other.bits == other.bits
}

pub fn Combination.plus(self, slot: Slot) -> Combination {
  claim every other in 0..max_failures { result.has(other) == (other == slot or @has(other)) }

  Combination { bits: @bits | (u16(1) << slot) }
}

pub fn Combination.toggled(self, slot: Slot) -> Combination {
  Combination { bits: @bits ^ (u16(1) << slot) }
}

// What a tree means, for the claims. It's kept apart from `occurs`, so that one slip can't change
// both. A leaf is judged by its slot alone, so all appearances of a failure are one event.
pub spec fn happens(gate: Gate, failed: Combination) -> Bool {
  happening = gate.inputs.count(input => node_happens(input, failed))
  if gate.heading.condition is :all_of { happening == gate.inputs.size } else { happening >= 1 }
}

spec fn node_happens(node: Node, failed: Combination) -> Bool {
  match node {
    :gate(gate) => happens(gate, failed)
    :leaf(leaf) => failed.has(leaf.slot)
  }
}

// Further failures never put the barrier right.
pub proof fn more_failures_never_help(gate: Gate, fewer: Combination, more: Combination) {
  require more.contains(fewer), happens(gate, fewer)
  claim happens(gate, more)

  prove every input in gate.inputs {
    if node_happens(input, fewer) { node_happens(input, more) }
  } by {
    if input is :gate(inner) and happens(inner, fewer) {
      more_failures_never_help(inner, fewer, more)
    }
  }
}

// Whether the gate's event happens when just these failures do.
pub fn Gate.occurs(self, failed: Combination) -> Bool {
  claim result == happens(self, failed)

  match @heading.condition {
    :any_of => @inputs.any(input => input.occurs(failed))
    :all_of => @inputs.all(input => input.occurs(failed))
  }
}

fn Node.occurs(self, failed: Combination) -> Bool {
  claim result == node_happens(self, failed)

  match self {
    :gate(gate) => gate.occurs(failed)
    :leaf(leaf) => failed.has(leaf.slot)
  }
}

pub fn Node.id(self) -> Int {
  match self {
    :gate(gate) => gate.id
    :leaf(leaf) => leaf.id
  }
}

// This gate and all those below it, from the top down.
pub fn Gate.gates(self) -> List<Gate> {
  var found: List<Gate> = [self]
  for input in @inputs {
    if input is :gate(gate) { found.append(gate.gates()) }
  }

  found
}

pub fn Gate.own_leaves(self) -> List<Leaf> {
  @inputs.filter_map(input => if input is :leaf(leaf) { some(copy leaf) } else { none })
}

pub fn Gate.leaves(self) -> List<Leaf> { @gates().flat_map(gate => gate.own_leaves()) }

pub fn FaultTree.failure(self, slot: Slot) -> Failure? {
  @failures.first_where(failure => failure.slot == slot)
}

// Finds a failure of another round in this tree. It's the same one only if its name and note are
// exactly the same. Its letter doesn't matter, as that may change if it's removed and added again.
pub fn FaultTree.slot_of_same(self, failure: Failure) -> Slot? {
  @failures.first_where(it => it.wording == failure.wording)?.slot
}

pub fn FaultTree.name_of(self, slot: Slot) -> Text { @failure(slot)?.wording.name else "" }
pub fn FaultTree.note_of(self, slot: Slot) -> Text { @failure(slot)?.wording.note else "" }

pub fn FaultTree.parent_of(self, id: Int) -> Gate? {
  @top.gates().first_where(gate => gate.inputs.any(input => input.id() == id))
}

// Returns none for the top gate, which isn't anything's input.
pub fn FaultTree.node(self, id: Int) -> Node? {
  (try @parent_of(id)).inputs.first_where(input => input.id() == id)
}

pub fn FaultTree.appearances(self, slot: Slot) -> Int {
  @top.leaves().count(leaf => leaf.slot == slot)
}

pub fn FaultTree.empty_gates(self) -> List<Gate> {
  @top.gates().filter(gate => gate.inputs.is_empty())
}

// A gate with nothing under it has no meaning, so such a tree can't be analyzed.
pub fn FaultTree.is_finished(self) -> Bool { @empty_gates().is_empty() }

// Whether nothing that people see of the two trees differs. That leaves out just the ids, which
// change when a node is removed and put back.
pub fn FaultTree.looks_like(self, other: FaultTree) -> Bool {
  // Trees that look alike have the same failures, and are stopped by the same combinations.
  claim if result {
    @failures == other.failures
      and every failed: Combination { happens(@top, failed) == happens(other.top, failed) }
  }

  @failures == other.failures and @top.looks_like(other.top)
}

fn Gate.looks_like(self, other: Gate) -> Bool {
  claim if result {
    every failed: Combination { happens(self, failed) == happens(other, failed) }
  }

  if @heading != other.heading or @inputs.size != other.inputs.size { return false }
  for at, input in @inputs {
    is_alike = match (input, other.inputs[at]) {
      (:gate(one), :gate(another)) => one.looks_like(another)
      (:leaf(one), :leaf(another)) => one.slot == another.slot
      else => false
    }

    if not is_alike { return false }
  }

  true
}

pub spec fn FaultTree.lists_each_once(self) -> Bool {
  every i, one in @failures {
    every j, other in @failures { i == j or one.slot != other.slot }
  }
}

// Whether the list of failures has just those that are in the tree, each once.
pub fn FaultTree.is_sound(self) -> Bool {
  claim if result { @lists_each_once() }

  in_tree = Set.of(@top.leaves().map(leaf => leaf.slot))
  in_tree.size == @failures.size and in_tree == Set.of(@failures.map(failure => failure.slot))
}
