// What a closed assessment has found.
import ../../share/chance
import ../../share/fault_tree { Combination, FaultTree }
import ../../share/figures
import ../../src/assessments { Overview }
import ../../src/results { Results }
import ../../src/rounds { LastRound }
import ./combination_table { CombinationTable }
import ./disagreements { Disagreements }
import ./verdict { Blocked, Verdict }

pub view ResultsTab(
  overview: Overview,
  results: Results,
  last_round: LastRound?,
  on.show: Combination,
) {
  if results.figures is some(answer) {
    <Verdict overview={overview} answer={answer} last_round={last_round}/>
    <Disagreements overview={overview} answer={answer} failures={results.failures}/>
  } else {
    <Blocked overview={overview} results={results}/>
  }
  <CombinationTable
    tree={overview.tree}
    listed={results.combinations}
    risk={results.figures?.risk}
    on.show={on.show(value)}
  />
}

// The chance to write at each node of the diagram, by its id.
pub fn captions(tree: FaultTree, found: Results?) -> Map<Int, Text> {
  var written = Map<Int, Text>()
  closed = found else return written
  for gate_id, risk in closed.figures?.gate_risks else Map() {
    written[gate_id] = figures.one_in(risk)
  }

  for leaf in tree.top.leaves() {
    spread = closed.failures.first_where(it => it.slot == leaf.slot)?.spread
    written[leaf.id] = spread.map(it => chance.one_in(it.median)) else "Too few estimates"
  }

  written
}
