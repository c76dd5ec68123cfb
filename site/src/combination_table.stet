// The smallest combinations of failures that stop the barrier.
import fields
import extra/data_table
import ../../share/fault_tree { Combination, FaultTree }
import ../../share/figures
import ../../src/results { ListedCombination }
import ./failure_letter { Letter }

// `chance` and `share` are none while there's no final figure.
data Row { bits: u16, size: Int, chance: F64?, share: F64? }

Row is fields.Fields

// `on.show` is given a combination to light up in the tree.
pub view CombinationTable(
  tree: FaultTree,
  listed: List<ListedCombination>,
  risk: F64?,
  on.show: Combination,
) {
  live rows = listed.map(it => Row {
    bits: it.combination.bits,
    size: it.combination.size(),
    chance: it.chance,
    share: if it.chance is some(part) and risk is some(whole) { part / whole } else { none },
  })

  live columns = [
    data_table.column("failures", "Failures", cell_class: "wrap", has_data: false),
    data_table.column("size", "How many"),
    data_table.column("chance", "Chance", hidden: risk is none),
    data_table.column("share", "Share of the risk", hidden: risk is none),
    data_table.actions_column("Show in the tree", width: 130),
  ]
  live table = data_table.table(@rows, row => "{row.bits}", @columns)

  <section class="combinations">
    <hgroup>
      <h2>"Smallest combinations that stop the barrier"</h2>
      <p>
        "Each is enough, and needs all of its failures."
        if risk is not none {
          " They can happen together, so their shares may add up to over 100%."
        }
      </p>
    </hgroup>
    <data_table.Table table={@table} label="Smallest combinations">
      view cell(row, field) {
        combination = Combination { bits: row.bits }
        match field {
          "failures" => <Members tree={tree} combination={combination}/>
          "size" => if row.size == 1 {
            <span class="badge danger">"Just 1"</span>
          } else {
            "{row.size}"
          }
          "chance" => if row.chance is some(chance) { {figures.one_in(chance)} }
          "share" => if row.share is some(share) { {figures.share(share)} }
          else => <button class="ghost small" on.click={on.show(combination)}>
            "Show in tree"
          </button>
        }
      }
    </data_table.Table>
    if @table.page_count > 1 { <data_table.Footer table={@table}/> }
  </section>
}

view Members(tree: FaultTree, combination: Combination) {
  <span class="members">
    for i, failure in tree.failures.filter(it => combination.has(it.slot)) {
      if i > 0 { <span class="muted">"and"</span> }
      <span class="member"><Letter slot={failure.slot}/> {failure.wording.name}</span>
    }
  </span>
}
