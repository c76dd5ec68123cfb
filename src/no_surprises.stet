// Proves that closing holds no surprise for an engineer who has estimated everything. Nothing calls
// this code.
import calls { Seen }
import server/backend { Tx, User }
import ../share/fault_tree { Slot }
import ./called_for { is_filed_by_owner, is_own_answer, saved_gaps }
import ./results
import ./secrecy { Verdict }
import ./so_far
import ./stages
import ./state { State }

// It asks for the user's answer so far, has anyone close the assessment, and looks at the results.
pub fn closing_keeps_answer(
  edit db: State,
  edit tx: Tx,
  user: User,
  id: Text,
  seen_short: Seen<List<Slot>>,
) -> Verdict {
  spec has_estimated_all = (old db).assessments.row(id) is some(its)
    and its.stage is :open
    and its.panel.has(user.id)
    and not its.tree.failures.is_empty()
    and saved_gaps(old db, id, its, user.id).is_empty()
  claim if succeeds and is_filed_by_owner(old db) and has_estimated_all { result }

  some(:found(risk, filled)) = so_far.of(user, db, id) else return proof_only(false)
  stages.close(edit db, edit tx, id, seen_short)
  proof if is_filed_by_owner(old db) and has_estimated_all {
    // Closing leaves the tree and the estimates alone, so it's still their own answer.
    prove db.assessments.row(id) is some(closed) and is_own_answer(risk, db, id, closed, user.id)
  }

  final = results.of(user, db, id)?.figures else return proof_only(true)
  own = final.own_figures.first_where(it => it.engineer_id == user.id)
  proof_only(filled.is_empty() and own?.risk == risk)
}
