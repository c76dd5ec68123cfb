import ../../share/fault_tree { Step, built_from }

data Area { x: Int, y: Int, width: Int, height: Int }

fn are_apart(one: Area, other: Area) -> Bool {
  one.x + one.width <= other.x
    or other.x + other.width <= one.x
    or one.y + one.height <= other.y
    or other.y + other.height <= one.y
}

test "every node is drawn inside the picture, and covers no other" (steps: List<Step>) {
  top = built_from(steps)
  drawing = draw(top)
  areas = drawing.gates.map(it => {
    Area { x: it.x, y: it.y, width: gate_width, height: gate_height + symbol_height }
  }) + drawing.leaves.map(it => Area { x: it.x, y: it.y, width: leaf_width, height: leaf_height })

  expect areas.size == top.gates().size + top.leaves().size
  expect drawing.wires.size == areas.size - 1
  for i, area in areas {
    expect 0 <= area.x and area.x + area.width <= drawing.width
    expect 0 <= area.y and area.y + area.height <= drawing.height
    expect areas[..i].all(other => are_apart(area, other))
  }
}

test "each wire runs from a gate to one of its own inputs" {
  inner = Gate {
    id: 1,
    heading: fault_tree.Heading { name: "Inner" },
    inputs: [:leaf(Leaf { id: 2, slot: 0 })],
  }

  drawing = draw(Gate { ..inner, id: 0, inputs: [:gate(inner), :leaf(Leaf { id: 3, slot: 1 })] })
  for wire in drawing.wires {
    source = drawing.gates.first_where(it => {
      (it.x + gate_width / 2, it.y + gate_height + symbol_height) == (wire.from_x, wire.from_y)
    })

    expect source?.gate.id == (if wire.to == 2 { 1 } else { 0 })
    expect drawing.gates.any(it => {
      (it.gate.id, it.x + gate_width / 2, it.y) == (wire.to, wire.to_x, wire.to_y)
    })
      or drawing.leaves.any(it => {
        (it.leaf.id, it.x, it.y + leaf_height / 2) == (wire.to, wire.to_x, wire.to_y)
      })
  }
}
