// A tree that can't be edited, where people can try failures out to learn how it works.
import ../../share/fault_tree { Combination, FaultTree }
import ./diagram { Diagram }

pub view TreeExplorer(tree: FaultTree, captions: Map<Int, Text>, edit failed: Combination) {
  live is_stopped = tree.top.occurs(@failed)

  fn toggle(node_id: Int) {
    if tree.node(node_id) is some(:leaf(leaf)) { @failed = @failed.toggled(leaf.slot) }
  }

  <div class="row explorer-bar">
    <p role="status">
      if @failed.bits == 0 {
        <span class="muted">"Click failures to see whether the barrier would still close."</span>
      } else if @is_stopped {
        <span class="status danger">"With these failures, the barrier doesn't close."</span>
      } else {
        <span class="status success">"With these failures, the barrier still closes."</span>
      }
    </p>
    if @failed.bits != 0 {
      <button class="small ghost" on.click={@failed = Combination {}}>"Clear"</button>
    }
  </div>
  <Diagram tree={tree} failed={@failed} captions={captions} on.pick={toggle(value)}/>
  <p class="muted">
    "A failure that's marked ×2 or more is in several branches, and counts as one event."
  </p>
}
