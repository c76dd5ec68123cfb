// Starting an assessment, and finding one.
import server/backend { Tx, User }
import ../share/fault_tree { FaultTree }
import ./access
import ./account
import ./state { Assessment, State }

pub type Details = state.Details

pub data Summary { key id: Text, title: Text, chair: Text }

// What everyone who may see an assessment knows of it.
pub data Overview { id: Text, details: Details, chair: Text, may_chair: Bool, tree: FaultTree }

export query list(user: User, db: State) -> List<Summary> {
  access.assessments(db, user).map(((id, saved)) => Summary {
    id,
    title: saved.details.title,
    chair: account.name_of(db, saved.chair_id),
  })
}

export query overview(user: User, db: State, id: Text) -> Overview {
  saved = access.assessment(db, user, id)
  Overview {
    id,
    details: saved.details,
    chair: account.name_of(db, saved.chair_id),
    may_chair: access.may_chair(user, saved),
    tree: saved.tree,
  }
}

// Returns the new draft's id.
export mutation start(edit db: State, edit tx: Tx, details: Details) -> Text {
  access.check_may_start(tx)
  id = tx.new_id()
  db.assessments.insert(id, Assessment { details, chair_id: tx.user_id })
  id
}
