// These tests break each rule in `State.rules` on purpose. The mutations never do, so nothing else
// would notice if a rule were weakened or removed.

import ../share/fault_tree { Failure, Wording, a, any_of }

const terms: Details = Details { title: "Storm season" }
const chair_rank = Role.chair.rank()

// Returns whether the rules let `user_id` make this edit, starting from a State in which Cas has a
// draft.
fn is_allowed(user_id: Str, role: Int = 0, make_edit: fn(edit State)) -> Bool {
  var before = State {}
  before.assessments.insert("draft", Assessment { details: terms, chair_id: "cas" })
  var after = copy before, tx = saved_state.fake_tx(user_id, Moment.epoch(), role)
  make_edit(edit after)
  saved_state.run_rules(before, after, edit tx)
  tx.broken_rule is none  // It's an Error, whose text() is the rule's message, or else its name.
}

test "only a chair can set someone else's name" {
  expect is_allowed("ann", current => current.names.put("ann", "Ann"))
  expect not is_allowed("bo", current => current.names.put("ann", "Ann"))
  expect is_allowed("bo", Role.chair.rank(), current => current.names.put("ann", "Ann"))
}

test "a tree lists each of its failures once, and no others" {
  pump = Failure { slot: 0, wording: Wording { name: "Pump" } }
  failures: List<Failure> = each([], [pump], [pump, pump], [Failure { ..pump, slot: 1 }])
  changed = Assessment {
    details: terms,
    chair_id: "cas",
    tree: FaultTree { top: any_of([a]), failures },
  }

  expect is_allowed("cas", chair_rank, db => db.assessments.put("draft", changed))
    == (failures == [pump])
}

test "only its chair or an admin starts or changes an assessment" {
  by_cas = Assessment { details: terms, chair_id: "cas" }
  expect is_allowed("cas", chair_rank, db => db.assessments.put("new", by_cas))
  expect not is_allowed("cas", db => db.assessments.put("new", by_cas))
  expect not is_allowed("bo", chair_rank, db => db.assessments.put("new", by_cas))

  expect is_allowed("cas", chair_rank, db => db.assessments.remove("draft"))
  expect is_allowed("bo", Role.admin.rank(), db => db.assessments.remove("draft"))
  expect not is_allowed("bo", chair_rank, db => db.assessments.remove("draft"))
}
