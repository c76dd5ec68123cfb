// What each engineer said of a failure, once that's been revealed.
import browser
import fields
import icons { Icon }
import extra/data_table
import ../../share/chance
import ../../share/figures
import ../../src/assessments { Overview }
import ../../src/results { FailureResult, OwnFigure, Results }
import ../../src/spreadsheet
import ./failure_letter { Letter }
import ./ruler { Ruler }

pub view AllEstimates(overview: Overview, results: Results) {
  <div class="row">
    <p class="muted">"Each dot is one engineer's estimate, and each tick is a factor of ten."</p>
    <button
      class="end"
      on.click={
        csv = await Server.spreadsheet.estimates(overview.id)
        Files.download(File([csv], "estimates-round-{overview.round}.csv"))
      }
    >
      <Icon name={icons.download}/>
      "Download as CSV"
    </button>
  </div>
  for failure in results.failures {
    <article class="card stack">
      <h2><Letter slot={failure.slot}/> {overview.tree.name_of(failure.slot)}</h2>
      note = overview.tree.note_of(failure.slot)
      if not note.is_blank() { <p class="prose muted">{note}</p> }
      <Opinions failure={failure}/>
    </article>
  }
  if results.figures is some(answer) { <OwnFigures rows={answer.own_figures}/> }
}

pub view Opinions(failure: FailureResult) {
  <div class="opinions">
    <div class="stack">
      if failure.spread is some(spread) {
        <p class="spread">
          <strong>"Median {chance.one_in(spread.median)}. "</strong>
          if spread.lowest == spread.highest {
            "Everyone agrees."
          } else {
            "The highest is {figures.times(F64(spread.highest) / F64(spread.lowest))} the lowest."
          }
        </p>
      } else {
        <p class="spread warning">"Too few estimates for a median."</p>
      }
      if not failure.opinions.is_empty() { <DotPlot failure={failure}/> }
    </div>
    <ul>
      for opinion in failure.opinions key opinion.engineer_id {
        <li>
          <strong>{chance.one_in(opinion.chance)}</strong>
          <span>
            {opinion.engineer}
            if not opinion.reasoning.is_blank() { <q class="prose muted">{opinion.reasoning}</q> }
          </span>
        </li>
      }
    </ul>
  </div>
}

view DotPlot(failure: FailureResult) {
  lowest = failure.opinions.first() else return
  decades = ruler.decades_to_show(chance.probability(lowest.chance))

  <Ruler decades={decades}>
    if failure.spread is some(spread) {
      <span
        class="middle"
        style.left="{ruler.position(chance.probability(spread.median), decades)}%"
      >
        <small>"Median"</small>
      </span>
    }
    for opinion in failure.opinions key opinion.engineer_id {
      <span
        class="dot"
        title={opinion.engineer}
        style.left="{ruler.position(chance.probability(opinion.chance), decades)}%"
      ></span>
    }
  </Ruler>
}

data OwnRow { id: Text, engineer: Text, risk: F64? }

OwnRow is fields.Fields

view OwnFigures(rows: List<OwnFigure>) {
  live listed = rows.map(it => OwnRow { id: it.engineer_id, engineer: it.engineer, risk: it.risk })
  live columns = [
    data_table.column("engineer", "Engineer"),
    data_table.column("risk", "Overall risk"),
  ]
  live table = data_table.table(@listed, row => row.id, @columns, default_sort: "-risk")

  <section class="own-figures">
    <hgroup>
      <h2>"Each engineer's own answer"</h2>
      <p>"The overall risk if just their estimates were used."</p>
    </hgroup>
    <data_table.Table table={@table} label="Each engineer's own answer">
      view cell(row, field) {
        if field == "engineer" {
          {row.engineer}
        } else if row.risk is some(risk) {
          {figures.one_in(risk)}
        } else {
          <span class="muted">"Didn't estimate everything"</span>
        }
      }
    </data_table.Table>
    if @table.page_count > 1 { <data_table.Footer table={@table}/> }
  </section>
}
