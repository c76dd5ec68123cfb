// What's said beside a risk, both in the results and for a set of measures.
import ../../share/chance { Chance }
import ../../share/figures

// An entry for a `<dl>` that has a dark background.
pub view Fact(label: Str, children: view()) { <div><dt>{label}</dt><dd>children()</dd></div> }

pub view TargetBadge(risk: F64, target: Chance) {
  if chance.is_within(risk, target) {
    <span class="badge success">"Met"</span>
  } else {
    <span class="badge danger">"Not met"</span>
  }
}

// Shows nothing if nobody estimated everything.
pub view OwnAnswers(risks: List<F64>) {
  if risks.min_by(it => it.ordered_bits()) is some(lowest)
      and risks.max_by(it => it.ordered_bits()) is some(highest) {
    <Fact label="Own answers of the {risks.size} who estimated everything">
      {figures.range(lowest, highest)}
    </Fact>
  }
}
