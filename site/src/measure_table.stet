// An assessment's measures, which anyone can tick to try a set.
import calls
import fields
import icons { Icon }
import extra/data_table
import ../../share/chance { Chance }
import ../../share/fault_tree { FaultTree }
import ../../share/figures
import ../../share/measure { Effect }
import ../../src/assessments { Overview }
import ../../src/planning { ListedMeasure }
import ../../src/results { FailureResult }
import ./failure_letter { Letter }
import ./measure_forms { EditMeasureDialog, NewMeasureDialog, RemoveButton }
import ./trial_figures { TrialFigures }

data Row { id: Text, name: Text, cost: Int, risk: F64 }

Row is fields.Fields

pub view MeasureTable(
  overview: Overview,
  failures: List<FailureResult>,
  listed: List<ListedMeasure>,
  target: Chance?,
) {
  var is_adding = false
  var edited_id: Text? = none
  live rows =
    listed.map(it => Row { id: it.id, name: it.measure.name, cost: it.measure.cost, risk: it.risk })
  live columns = [
    data_table.column("name", "Measure", sortable: false, cell_class: "wrap"),
    data_table.column("effects", "Chances after", cell_class: "wrap", has_data: false),
    data_table.column("cost", "Cost", sortable: false),
    data_table.column("risk", "Risk with it alone", sortable: false),
    data_table.Column {
      ..data_table.actions_column("Edit or remove", width: 150),
      hidden: not overview.may_chair,
    },
  ]
  live table = data_table.table(@rows, row => row.id, @columns, selectable: true)

  <section class="measures">
    <div class="row">
      <hgroup>
        <h2>"The measures"</h2>
        <p>"Their chances are the chair's assumptions, not the panel's estimates."</p>
      </hgroup>
      if overview.may_chair {
        <button class="end" on.click={@is_adding = true}>
          <Icon name={icons.plus}/>"Add a measure"
        </button>
      }
    </div>
    if listed.is_empty() {
      <p class="empty">"There are no measures yet."</p>
    } else {
      <label class="select-all narrow-only">
        <data_table.PageCheckbox table={@table}/>
        "Select all"
      </label>
      // Ticks aren't meant to last, so `data-never-store` stops Stet from storing them like typing.
      <data_table.Table table={@table} label="The measures" data-never-store="">
        view cell(row, field) {
          shown = listed.first_where(it => it.id == row.id) else return
          match field {
            "name" => <span class="measure-name">{row.name}</span>
            "effects" => <Effects tree={overview.tree} effects={shown.measure.effects}/>
            "cost" => { {row.cost.with_commas()} }
            "risk" => { {figures.one_in(row.risk)} }
            else => {
              <button
                class="ghost small"
                aria-label="Edit {row.name}"
                on.click={@edited_id = row.id}
              >
                "Edit"
              </button>
              <RemoveButton id={overview.id} listed={shown}/>
            }
          }
        }
      </data_table.Table>
      <TickedSet
        id={overview.id}
        ticked_ids={@table.selected_rows().map(it => it.id)}
        target={target}
      />
    }
  </section>
  if @is_adding {
    <NewMeasureDialog overview={overview} failures={failures} on.close={@is_adding = false}/>
  }
  if listed.first_where(it => it.id == @edited_id) is some(edited) {
    <EditMeasureDialog
      overview={overview}
      failures={failures}
      listed={edited}
      on.close={@edited_id = none}
    />
  }
}

view Effects(tree: FaultTree, effects: List<Effect>) {
  <span class="effects">
    for effect in effects.sorted_by(it => it.slot) {
      <span class="member">
        <Letter slot={effect.slot}/> "{tree.name_of(effect.slot)}: {effect.chance}"
      </span>
    }
  </span>
}

view TickedSet(id: Text, ticked_ids: List<Text>, target: Chance?) {
  live trial = Server.planning.try_out(id, ticked_ids)
  live shown = calls.keep_previous(@trial)

  <div class="stack ticked">
    <hgroup>
      <h3>"With {ticked_ids.size.with_noun("measure", "measures")} ticked"</h3>
      <p>"Tick measures to try a set. That saves nothing, and nobody else sees it."</p>
    </hgroup>
    <div role="status" aria-busy={@shown.is_stale and @trial.failure is none}>
      // The last set's figures mustn't be left to stand for this one's.
      if @trial.failure is some(failure) {
        <p class="alert danger">{failure.message}</p>
      } else if @shown.value is some(found) {
        <TrialFigures trial={found} target={target}/>
      }
    </div>
  </div>
}
