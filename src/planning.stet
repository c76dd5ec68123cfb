// What the Measures tab shows. Like the results, it's worked out afresh each time.
import server/backend { User }
import ../share/measure { Measure }
import ./access
import ./state { State }

pub data ListedMeasure { key id: Text, measure: Measure }

pub data Outlook { measures: List<ListedMeasure> }

export query of(user: User, db: State, id: Text) -> Outlook {
  saved = access.measures(db, user, id)
  Outlook { measures: saved.map(it => ListedMeasure { id: it.id, measure: it.measure }) }
}
