// What an engineer's saved estimates add up to. It's never judged against the target, which would
// invite tuning the numbers to that.
import ../../share/fault_tree { FaultTree, Slot }
import ../../share/figures
import ../../src/so_far { AnswerSoFar }
import ./failure_letter { Letter }

pub view AnswerCard(tree: FaultTree, answer: AnswerSoFar) {
  <div class="card stack so-far" role="status">
    <h2>"Your answer so far"</h2>
    match answer {
      :found(risk, filled) => {
        <p class="risk">{figures.one_in(risk)}</p>
        <p class="muted">"{figures.percent(risk)} in one closure, from your saved estimates"</p>
        if not filled.is_empty() {
          <p>
            "You haven't estimated these, so each is filled in with the panel's latest median from an earlier round:"
          </p>
          <Failures tree={tree} slots={filled} label="Filled in"/>
        }
      }
      :blocked(unfilled) => {
        <p>"There's no overall risk until you've estimated:"</p>
        <Failures tree={tree} slots={unfilled} label="Still to estimate"/>
      }
    }
  </div>
}

view Failures(tree: FaultTree, slots: List<Slot>, label: Str) {
  <ul class="members" aria-label={label}>
    for slot in slots {
      <li class="member"><Letter slot={slot}/> {tree.name_of(slot)}</li>
    }
  </ul>
}
