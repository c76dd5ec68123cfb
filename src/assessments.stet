// Finding assessments, and what a chair does to one as a whole.
import calls { Edit, Seen }
import server/backend { Tx, User }
import ../share/chance
import ../share/details { Details }
import ../share/fault_tree { FaultTree }
import ./access
import ./account
import ./called_for { is_final_figure }
import ./results
import ./state { Assessment, State }

pub type Stage = state.Stage

pub data Summary {
  key id: Text,
  title: Text,
  chair: Text,
  stage: Stage,
  since: Moment,
  round: Int,
  failure_count: Int,
  panel_size: Int,
  estimate_count: Int,
  left_for_me: Int?,  // This is none for someone who isn't on the panel.
  risk: F64?,
}

pub data Engineer { key id: Text, name: Text }

// What everyone who may see an assessment knows of it.
pub data Overview {
  id: Text,
  details: Details,
  chair: Text,
  stage: Stage,
  since: Moment,
  round: Int,
  previous: Text?,  // The ids of the rounds on each side, if this person may see them.
  next: Text?,
  tree: FaultTree,
  panel: List<Engineer>,
  may_chair: Bool,
  is_on_panel: Bool,
  to_do: List<Text>,  // What keeps a draft from opening, in sentences.
}

export query list(user: User, db: State) -> List<Summary> {
  claim succeeds and result.map(it => it.id) == access.assessments(db, user).map(it => it.0)

  // The list shows the figure that the results do, and none before closing.
  claim succeeds and every it in result {
    db.assessments.row(it.id) is some(its)
      and access.is_in_audience(user, its)
      and if its.stage is :closed {
        is_final_figure(it.risk, db, it.id, its)
      } else {
        it.risk is none
      }
  }

  access.assessments(db, user).map(((id, saved)) => summary_of(db, user, id, saved))
}

fn summary_of(db: State, user: User, id: Str, saved: Assessment) -> Summary {
  proved require db.assessments.row(id) == saved, access.is_in_audience(user, saved)

  left = saved.tree.failures.size - db.estimate_count(id, user.id)
  Summary {
    id,
    title: saved.details.title,
    chair: account.name_of(db, saved.chair_id),
    stage: saved.stage,
    since: saved.since,
    round: saved.round,
    failure_count: saved.tree.failures.size,
    panel_size: saved.panel.size,
    estimate_count: db.estimates.count_under(id),
    left_for_me: if saved.panel.has(user.id) { left } else { none },
    risk: results.final_figure(db, user, id, saved),
  }
}

export query overview(user: User, db: State, id: Text) -> Overview {
  overview_of(db, user, id, access.assessment(db, user, id))
}

pub fn overview_of(db: State, user: User, id: Str, saved: Assessment) -> Overview {
  Overview {
    id,
    details: saved.details,
    chair: account.name_of(db, saved.chair_id),
    stage: saved.stage,
    since: saved.since,
    round: saved.round,
    previous: access.if_visible(db, user, saved.previous),
    next: access.if_visible(db, user, db.round_after(id)),
    tree: saved.tree,
    panel: saved.panel.map(it => Engineer { id: it, name: account.name_of(db, it) }),
    may_chair: access.may_chair(user, saved),
    is_on_panel: saved.panel.has(user.id),
    to_do: to_do(saved),
  }
}

fn to_do(saved: Assessment) -> List<Text> {
  var steps = saved.tree.empty_gates().map(gate => "Add a cause under “{gate.heading.name}”.")
  missing = saved.details.quorum - saved.panel.size
  if missing > 0 {
    steps.push("Put {missing.with_noun("more engineer", "more engineers")} on the panel.")
  }

  steps
}

// Returns the new draft's id.
export mutation start(edit db: State, edit tx: Tx, details: Details) -> Text {
  access.check_may_start(tx)
  check_target(details)
  id = tx.new_id()
  db.assessments.insert(id, Assessment { details, chair_id: tx.user_id, since: tx.now })
  id
}

export mutation set_details(
  edit db: State,
  edit tx: Tx,
  id: Text,
  change: Edit<Details>,
) -> Details {
  var draft = access.draft(db, tx, id)
  draft.details = change.over(draft.details)
  check_target(draft.details)
  db.assessments.put(id, draft)
  draft.details
}

fn check_target(details: Details) {
  if details.target is some(written) { chance.check_is_clear(written, "target") }
}

export mutation delete(user: User, edit db: State, edit tx: Tx, seen: Seen<Overview>) {
  id = seen.value.id
  seen.check_unchanged(overview_of(db, user, id, access.draft(db, tx, id)))
  db.assessments.remove(id)
}
