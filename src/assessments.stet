// Finding assessments, and what a chair does to one as a whole.
import calls { Edit, Seen }
import server/backend { Tx, User }
import ../share/details { Details }
import ../share/fault_tree { FaultTree }
import ./access
import ./account
import ./state { Assessment, State }

pub data Summary { key id: Text, title: Text, chair: Text }

pub data Engineer { key id: Text, name: Text }

// What everyone who may see an assessment knows of it.
pub data Overview {
  id: Text,
  details: Details,
  chair: Text,
  tree: FaultTree,
  panel: List<Engineer>,
  may_chair: Bool,
}

export query list(user: User, db: State) -> List<Summary> {
  access.assessments(db, user).map(((id, saved)) => Summary {
    id,
    title: saved.details.title,
    chair: account.name_of(db, saved.chair_id),
  })
}

export query overview(user: User, db: State, id: Text) -> Overview {
  overview_of(db, user, id, access.assessment(db, user, id))
}

fn overview_of(db: State, user: User, id: Str, saved: Assessment) -> Overview {
  Overview {
    id,
    details: saved.details,
    chair: account.name_of(db, saved.chair_id),
    tree: saved.tree,
    panel: saved.panel.map(it => Engineer { id: it, name: account.name_of(db, it) }),
    may_chair: access.may_chair(user, saved),
  }
}

// Returns the new draft's id.
export mutation start(edit db: State, edit tx: Tx, details: Details) -> Text {
  access.check_may_start(tx)
  id = tx.new_id()
  db.assessments.insert(id, Assessment { details, chair_id: tx.user_id })
  id
}

export mutation set_details(
  edit db: State,
  edit tx: Tx,
  id: Text,
  change: Edit<Details>,
) -> Details {
  var draft = access.draft(db, tx, id)
  draft.details = change.over(draft.details)
  db.assessments.put(id, draft)
  draft.details
}

export mutation delete(user: User, edit db: State, edit tx: Tx, seen: Seen<Overview>) {
  id = seen.value.id
  seen.check_unchanged(overview_of(db, user, id, access.draft(db, tx, id)))
  db.assessments.remove(id)
}
