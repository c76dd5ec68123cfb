// What moves an assessment on to its next stage, and the badge that says where it is.
import drafts
import icons { Icon }
import router
import ../../src/assessments { Overview, Stage }
import ../../src/estimates { Progress }
import ../../src/rounds
import ../../src/stages
import ./asking

pub view StageBadge(stage: Stage) {
  match stage {
    :draft => <span class="badge">"Draft"</span>
    :open => <span class="badge warning">"Open"</span>
    :closed => <span class="badge primary">"Closed"</span>
  }
}

pub view OpenButton(overview: Overview) {
  live decision = asking.about(overview)

  action open() {
    skip if running

    needs = "Each failure will need {overview.details.quorum} estimates."
    detail = "{needs} The tree and the details are then fixed, though the panel can still grow."
    has_unsaved = drafts.all.any(it => it.path == "/assessments/{overview.id}")
    question = if has_unsaved {
      "Open without your unsaved changes?"
    } else {
      "Ask {overview.panel.size} engineers for their estimates?"
    }

    if await @decision.confirm(
      question,
      detail: detail,
      accept: "Open it",
      is_destructive: has_unsaved,
    ) is some(seen) {
      await Server.stages.open(seen)
    }
  }

  <button class="primary" disabled={not overview.to_do.is_empty()} on.click={open()}>
    <Icon name={icons.send}/>
    "Open for estimates"
  </button>
}

pub view CloseButton(overview: Overview, progress: Progress) {
  live decision = asking.about(progress.short)

  action close() {
    skip if running

    is_blocked = not progress.short.is_empty()
    question = if is_blocked { "Close without a final figure?" } else { "Close for good?" }
    detail = closing_advice(overview, progress)
    if await @decision.confirm(
      question,
      detail: detail,
      accept: "Close it",
      is_destructive: is_blocked,
    ) is some(seen) {
      await Server.stages.close(overview.id, seen)
    }
  }

  <button class.primary={progress.short.is_empty()} on.click={close()}>
    <Icon name={icons.gavel}/>
    "Close and reveal"
  </button>
}

fn closing_advice(overview: Overview, progress: Progress) -> Text {
  total = overview.tree.failures.size
  unfinished = overview.panel.filter(it => progress.per_engineer.get(it.id) != total)
  short = progress.short.map(slot => overview.tree.name_of(slot))

  var advice = "The panel will see each other's estimates, and none can be changed."
  if not short.is_empty() { advice += " Too few so far: {short.join("; ")}." }
  if not unfinished.is_empty() {
    advice += " Not finished: {unfinished.map(it => it.name).join(", ")}."
  }

  advice
}

pub view NextRoundButton(overview: Overview) {
  <button
    on.click={
      next_id = await Server.rounds.start_next(overview.id)
      router.push("/assessments/{next_id}")
    }
  >
    <Icon name={icons.repeat}/>
    "Start round {overview.round + 1}"
  </button>
}
