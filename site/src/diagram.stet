// The picture of a fault tree.
import extra/zoomable { Zoomable }
import ../../share/fault_tree { Combination, FaultTree }
import ./failure_letter { Letter }
import ./tree_layout {
  PlacedGate, PlacedLeaf, Wire, gate_height, gate_width, leaf_height, leaf_width,
}

// A small tree is centered in this width, and not blown up to fill the screen.
const least_width = 1_000

// The failures in `failed` are lit up, with all that follows from them. `captions` go with the
// nodes that have those ids, and `on.pick` is given the id of a node that's clicked.
pub view Diagram(
  tree: FaultTree,
  failed: Combination = Combination {},
  selected: Int? = none,
  captions: Map<Int, Text> = Map(),
  on.pick: Int,
) {
  live drawing = tree_layout.draw(tree.top)
  live width = max(@drawing.width, least_width)
  live lit = lit_nodes(tree, failed)

  <Zoomable label="Fault tree" class="diagram">
    <svg viewBox="{(@drawing.width - @width) / 2} 0 {@width} {@drawing.height}">
      for wire in @drawing.wires if not @lit.has(wire.to) { <WireLine wire={wire} is_lit={false}/> }
      for wire in @drawing.wires if @lit.has(wire.to) { <WireLine wire={wire} is_lit={true}/> }
      for placed in @drawing.gates key placed.gate.id {
        id = placed.gate.id
        <g class="gate" class.lit={@lit.has(id)} class.selected={selected == id}>
          <GateBox placed={placed} caption={captions.get(id) else ""} on.pick={on.pick(id)}/>
        </g>
      }
      for placed in @drawing.leaves key placed.leaf.id {
        id = placed.leaf.id
        <g class="leaf" class.lit={@lit.has(id)} class.selected={selected == id}>
          <LeafBox
            tree={tree}
            placed={placed}
            caption={captions.get(id) else ""}
            on.pick={on.pick(id)}
          />
        </g>
      }
    </svg>
  </Zoomable>
}

fn lit_nodes(tree: FaultTree, failed: Combination) -> Set<Int> {
  if failed.bits == 0 { return Set() }
  gates = tree.top.gates().filter(gate => gate.occurs(failed)).map(gate => gate.id)
  leaves = tree.top.leaves().filter(leaf => failed.has(leaf.slot)).map(leaf => leaf.id)
  Set.of(gates + leaves)
}

view WireLine(wire: Wire, is_lit: Bool) {
  <path
    class="wire"
    class.lit={is_lit}
    d="M{wire.from_x} {wire.from_y} V{wire.bend_y} H{wire.down_x} V{wire.to_y} H{wire.to_x}"
  />
}

// The symbols are the usual ones for AND and OR, with a word in them for those who don't know that.
view GateBox(placed: PlacedGate, caption: Str, on.pick) {
  heading = placed.gate.heading

  <foreignObject x={placed.x} y={placed.y} width={gate_width} height={gate_height}>
    <button
      class="plain node"
      aria-label="{heading.name} in the diagram"
      data-tip={heading.name}
      on.click={on.pick()}
    >
      <span class="name">{heading.name}</span>
    </button>
  </foreignObject>
  <g transform="translate({placed.x + gate_width / 2} {placed.y + gate_height})">
    <path class="wire" d="M0 0 V6"/>
    match heading.condition {
      :all_of => {
        <path class="symbol" d="M-21 39 V25 A21 20 0 0 1 21 25 V39 Z"/>
        <text class="word" y="31">"ALL"</text>
      }
      :any_of => {
        <path class="symbol" d="M-22 43 C-22 22 -14 11 0 5 C14 11 22 22 22 43 Q0 31 -22 43 Z"/>
        <text class="word" y="30">"ANY"</text>
      }
    }
    <text class="caption" x="28" y="27">{caption}</text>
  </g>
}

view LeafBox(tree: FaultTree, placed: PlacedLeaf, caption: Str, on.pick) {
  slot = placed.leaf.slot
  appearances = tree.appearances(slot)

  <foreignObject x={placed.x} y={placed.y} width={leaf_width} height={leaf_height}>
    <button
      class="plain node"
      aria-label="{tree.name_of(slot)} in the diagram"
      data-tip="{tree.name_of(slot)}. {tree.note_of(slot)}"
      on.click={on.pick()}
    >
      <span class="stack">
        <Letter slot={slot}/>
        if appearances > 1 { <small class="repeats">"×{appearances}"</small> }
      </span>
      <span>
        <span class="name">{tree.name_of(slot)}</span>
        <span class="caption">{caption}</span>
      </span>
    </button>
  </foreignObject>
}
