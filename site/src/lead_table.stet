// Where to look for measures.
import fields
import extra/data_table
import ../../share/chance
import ../../share/fault_tree { FaultTree }
import ../../share/figures
import ../../src/planning { Lead }
import ./failure_letter { Letter }

data Row { rank: Int, share: F64 }

Row is fields.Fields

pub view LeadTable(tree: FaultTree, leads: List<Lead>) {
  live rows = List.filled_by(leads.size, rank => Row { rank, share: leads[rank].share })
  live has_goals = leads.any(it => it.goal is not none)
  live columns = [
    data_table.column("failure", "Failure", cell_class: "wrap", has_data: false),
    data_table.column("share", "Share of the risk", sortable: false),
    data_table.column(
      "goal",
      "Chance to reach",
      hidden: not @has_goals,
      numeric: true,
      has_data: false,
    ),
  ]
  live table = data_table.table(@rows, row => "{row.rank}", @columns)

  <section class="leads">
    <hgroup>
      <h2>"Where to look"</h2>
      <p>
        "A failure's share is how much of the risk would go if it never happened."
        if @has_goals {
          " Reaching the chance beside it would meet the target, with no other change."
        }
      </p>
    </hgroup>
    <data_table.Table table={@table} label="Where to look">
      view cell(row, field) {
        lead = leads.get(row.rank) else return
        match field {
          "failure" => <span class="member">
            <Letter slot={lead.slot}/> {tree.name_of(lead.slot)}
          </span>
          "share" => if lead.share > 0.0 { {figures.share(lead.share)} } else { "0%" }
          else => if lead.goal is some(:reach(goal)) {
            {chance.one_in(goal)}
          } else {
            <span class="muted">"Not enough alone"</span>
          }
        }
      }
    </data_table.Table>
  </section>
}
