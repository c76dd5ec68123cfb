// What a chair does to a closed assessment's measures. Each call claims that it changes nothing
// else, so neither the assessment nor its results can change.
import calls { Edit, Seen }
import server/backend { Tx, User }
import ../share/chance
import ../share/measure { Measure, max_measures }
import ./access
import ./names
import ./results { FailureResult }
import ./state { SavedMeasure, SavedMeasures, State }

spec fn differs_only_in_measures(now: State, was: State, id: Str) -> Bool {
  identical(now, State { ..was, measures: now.measures })
    and now.measures.differs_only_at(was.measures, id)
}

// Returns the new measure's id.
export mutation add(user: User, edit db: State, edit tx: Tx, id: Text, typed: Measure) -> Text {
  claim differs_only_in_measures(db, old db, id)

  var items = access.measures_to_change(db, tx, id)
  if items.size >= max_measures {
    fail calls.invalid("An assessment can have at most {max_measures} measures.")
  }

  check_name(items, typed.name, replacing: none)
  check_effects(typed, failures_of(db, user, id))
  measure_id = tx.new_id()
  items.push(SavedMeasure { id: measure_id, measure: typed })
  db.measures.put(id, SavedMeasures { items })
  measure_id
}

export mutation update(
  user: User,
  edit db: State,
  edit tx: Tx,
  id: Text,
  measure_id: Text,
  change: Edit<Measure>,
) -> Measure {
  claim differs_only_in_measures(db, old db, id)

  var items = access.measures_to_change(db, tx, id)
  position = items.find_where(it => it.id == measure_id)
    else fail calls.invalid("That measure has been removed.")
  typed = change.over(items[position].measure)
  check_name(items, typed.name, replacing: position)
  check_effects(typed, failures_of(db, user, id))
  items[position] = SavedMeasure { id: measure_id, measure: typed }
  db.measures.put(id, SavedMeasures { items })
  typed
}

export mutation remove(
  edit db: State,
  edit tx: Tx,
  id: Text,
  measure_id: Text,
  seen: Seen<Measure>,
) {
  claim differs_only_in_measures(db, old db, id)

  var items = access.measures_to_change(db, tx, id)
  position = items.find_where(it => it.id == measure_id) else return
  seen.check_unchanged(items[position].measure)
  _ = items.remove(position)
  db.measures.put(id, SavedMeasures { items })
}

fn failures_of(db: State, user: User, id: Str) -> List<FailureResult> {
  results.of(user, db, id)?.failures else panic("it has a final figure")
}

fn check_name(items: [SavedMeasure], name: Str, replacing: Int?) {
  if names.is_blank(name) {
    fail calls.invalid("Enter a name that shows.", field: "name")
  }

  twin = names.find_twin(name, items.map(it => it.measure.name), replacing) else return
  fail calls.invalid(
    "There's already a measure called “{items[twin].measure.name}”.",
    field: "name",
  )
}

fn check_effects(typed: Measure, failures: [FailureResult]) {
  if typed.effects.is_empty() { fail calls.invalid("Choose at least one failure.") }

  for at, effect in typed.effects {
    median = failures.first_where(it => it.slot == effect.slot)?.spread?.median
      else fail calls.invalid("That failure isn't in the tree.")
    if typed.effects[..at].any(it => it.slot == effect.slot) {
      fail calls.invalid("A measure can name each failure only once.")
    }

    field = "effects[{at}].chance"
    after = chance.read(effect.chance) else fail calls.invalid(
      "Write a chance such as 1 in 500, 0.2% or 0.002, no lower than 1 in a billion.",
      field: field,
    )
    chance.check_is_clear(effect.chance, field)
    if after >= median {
      shown = chance.one_in(median)
      fail calls.invalid("This has to be lower than the median, {shown}.", field: field)
    }
  }
}
