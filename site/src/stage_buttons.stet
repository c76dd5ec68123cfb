// What moves an assessment on to its next stage, and the badge that says where it is.
import calls
import icons { Icon }
import widgets/dialog
import ../../src/assessments { Overview, Stage }
import ../../src/stages

pub view StageBadge(stage: Stage) {
  match stage {
    :draft => <span class="badge">"Draft"</span>
    :open => <span class="badge warning">"Open"</span>
    :closed => <span class="badge primary">"Closed"</span>
  }
}

pub view OpenButton(overview: Overview) {
  live decision = calls.deciding_on(overview)

  action open() {
    skip if running

    detail = "The tree and the details can't be changed after this. You can still add to the panel."
    question = "Ask {overview.panel.size} engineers for their estimates?"
    if await dialog.confirm(question, detail: detail, accept: "Open it") {
      await Server.stages.open(@decision.seen)
    }
  }

  <button class="primary" disabled={not overview.to_do.is_empty()} on.click={open()}>
    <Icon name={icons.send}/>
    "Open for estimates"
  </button>
}
