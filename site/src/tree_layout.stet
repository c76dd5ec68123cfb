// Where each part of a tree is drawn. A gate's own failures hang in one column under it, and its
// inner gates stand beside that, so even a large tree fits a screen.
import ../../share/fault_tree { Gate, Leaf }

pub const gate_width = 172
pub const gate_height = 54
pub const symbol_height = 34
pub const leaf_width = 160
pub const leaf_height = 66

const margin = 12
const column_width = 192
const level_height = 128
const leaf_step = 76
const stem = 12

// `x` and `y` are the top left corner.
pub data PlacedGate { gate: Gate, x: Int, y: Int }
pub data PlacedLeaf { leaf: Leaf, x: Int, y: Int }

// It runs down from a gate, across, and down to the input whose id is `to`.
pub data Wire {
  key to: Int,
  from_x: Int,
  from_y: Int,
  bend_y: Int,
  down_x: Int,
  to_x: Int,
  to_y: Int,
}

pub data Drawing {
  gates: List<PlacedGate> = [],
  leaves: List<PlacedLeaf> = [],
  wires: List<Wire> = [],
  width: Int = 0,
  height: Int = 0,
}

pub fn draw(top: Gate) -> Drawing {
  var drawing = Drawing { width: margin }
  _ = drawing.place(top, margin)
  drawing.height += margin
  drawing
}

// Puts a gate's inputs to the right of all that's been drawn, and the gate above them. It returns
// the x of the gate's middle.
fn Drawing.place(edit self, gate: Gate, y: Int) -> Int {
  below = y + level_height
  var ends = List<WireEnd>(), middles = List<Int>()
  if gate.inputs.is_empty() or not gate.own_leaves().is_empty() {
    ends.append(@hang(gate.own_leaves(), below))
    middles.push(@width + gate_width / 2)
    @width += column_width
  }

  for input in gate.inputs {
    :gate(inner) = input else continue
    x = @place(inner, below)
    ends.push(WireEnd { id: inner.id, down_x: x, x, y: below })
    middles.push(x)
  }

  middle = (middles[0] + middles[middles.size - 1]) / 2
  @gates.push(PlacedGate { gate, x: middle - gate_width / 2, y })
  @connect(middle, y + gate_height + symbol_height, ends)
  middle
}

data WireEnd { id: Int, down_x: Int, x: Int, y: Int }

fn Drawing.hang(edit self, leaves: [Leaf], top: Int) -> List<WireEnd> {
  var ends = List<WireEnd>()
  for i, leaf in leaves {
    (x, y) = (@width + stem, top + i * leaf_step)
    @leaves.push(PlacedLeaf { leaf, x, y })
    ends.push(WireEnd { id: leaf.id, down_x: @width, x, y: y + leaf_height / 2 })
    @height = max(@height, y + leaf_height)
  }

  ends
}

fn Drawing.connect(edit self, from_x: Int, from_y: Int, ends: [WireEnd]) {
  bend_y = from_y + 24
  @height = max(@height, bend_y)
  for end in ends {
    @wires.push(Wire {
      to: end.id,
      from_x,
      from_y,
      bend_y,
      down_x: end.down_x,
      to_x: end.x,
      to_y: end.y,
    })
  }
}
