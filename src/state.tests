// These tests break each rule in `State.rules` on purpose. The mutations never do, so nothing else
// would notice if a rule were weakened or removed.
import ../share/fault_tree { Failure, Wording, a, all_of, any_of }
import ../share/measure { Effect }

const chair_rank = Role.chair.rank()
const pump: Failure = Failure { slot: 0, wording: Wording { name: "Pump" } }

// Cas chairs it, and Ann, Bo and Cy are on its panel.
fn sample(stage: Stage) -> Assessment {
  Assessment {
    details: Details { title: "Storm season", quorum: 2 },
    chair_id: "cas",
    since: Moment.epoch(),
    stage,
    tree: FaultTree { top: any_of([a]), failures: [pump] },
    panel: ["ann", "bo", "cy"],
  }
}

fn estimate_by(owner: Str) -> Private<Submission> {
  Private(owner, Submission { estimate: Estimate { chance: "1%" } })
}

// Returns whether the rules let `user_id` make this edit, starting from a State that has an
// assessment at each stage, under that stage's name. Ann has estimated in the last two, and only Cy
// has a name. Another closed one, "figured", has Bo's estimate too, and so a final figure.
fn is_allowed(user_id: Str, role: Int = 0, make_edit: fn(edit State)) -> Bool {
  var before = State {}
  before.names.insert("cy", "Cy")
  for stage in Stage.all { before.assessments.insert(stage.name, sample(stage)) }
  before.estimates.insert(("open", "ann", 0), estimate_by("ann"))
  before.estimates.insert(("closed", "ann", 0), estimate_by("ann"))
  before.assessments.insert("figured", sample(:closed))
  for it in ["ann", "bo"] { before.estimates.insert(("figured", it, 0), estimate_by(it)) }
  var after = copy before, tx = saved_state.fake_tx(user_id, Moment.epoch(), role)
  make_edit(edit after)
  saved_state.run_rules(before, after, edit tx)
  tx.broken_rule is none
}

fn may_chair_change(stage: Stage, change: fn(edit Assessment)) -> Bool {
  is_allowed("cas", chair_rank, db => { _ = db.assessments.update(stage.name, change) })
}

test "only a chair names someone else, and only an admin changes that" {
  expect is_allowed("ann", db => db.names.put("ann", "Ann"))
  expect not is_allowed("bo", db => db.names.put("ann", "Ann"))
  expect is_allowed("bo", chair_rank, db => db.names.put("ann", "Ann"))

  role = each(Role.all)
  expect is_allowed("bo", role.rank(), db => db.names.put("cy", "Di")) == (role is :admin)
  expect is_allowed("bo", role.rank(), db => db.names.remove("cy")) == (role is :admin)
}

test "a tree lists each of its failures once, and no others" {
  failures: List<Failure> = each([], [pump], [pump, pump], [Failure { ..pump, slot: 1 }])
  expect may_chair_change(:draft, it => { it.tree.failures = failures }) == (failures == [pump])
}

test "only its chair or an admin starts or changes an assessment" {
  expect is_allowed("cas", chair_rank, db => db.assessments.put("new", sample(:draft)))
  expect not is_allowed("cas", db => db.assessments.put("new", sample(:draft)))
  expect not is_allowed("bo", chair_rank, db => db.assessments.put("new", sample(:draft)))

  expect is_allowed("cas", chair_rank, db => db.assessments.remove("draft"))
  expect is_allowed("bo", Role.admin.rank(), db => db.assessments.remove("draft"))
  expect not is_allowed("bo", chair_rank, db => db.assessments.remove("draft"))
}

test "an assessment goes from draft to open to closed, and only a draft is deleted" {
  (from, to) = (each(Stage.all), each(Stage.all))
  expect may_chair_change(from, it => { it.stage = to }) == (0 <= Int(to) - Int(from) <= 1)
  expect is_allowed("cas", chair_rank, db => db.assessments.put("new", sample(to)))
    == (to is :draft)
  expect is_allowed("cas", chair_rank, db => db.assessments.remove(from.name)) == (from is :draft)
}

test "the question is fixed once it's open, and everything is once it's closed" {
  stage = each(Stage.all)
  expect may_chair_change(stage, it => { it.details.quorum = 3 }) == (stage is :draft)
  expect may_chair_change(stage, it => { it.tree.top = all_of([a]) }) == (stage is :draft)
  expect may_chair_change(stage, it => it.panel.push("di")) == (stage is not :closed)
}

test "an open assessment keeps its chair, its place among the rounds and its date" {
  (stage, change) = (each(Stage.all), each("chair", "round", "date"))
  is_changed = is_allowed("admin", Role.admin.rank(), db => {
    _ = db.assessments.update(stage.name, it => match change {
      "chair" => it.chair_id = "bo"
      "round" => (it.round, it.previous) = (2, "closed")
      else => it.since += 1h
    })
  })

  expect is_changed == (stage is :draft)
}

test "a later round follows a closed one, and has the next number" {
  previous: Text? = each(none, "draft", "open", "closed", "gone")
  round = each(1, 2, 3)
  is_in_place = (previous, round) == (none, 1) or (previous == "closed" and round == 2)
  next = Assessment { ..sample(:draft), previous, round }
  expect is_allowed("cas", chair_rank, db => db.assessments.put(each("new", "draft"), next))
    == is_in_place
}

test "nobody is on a panel twice" {
  expect not may_chair_change(each(:draft, :open), it => it.panel.push("ann"))
}

test "an open assessment has a finished tree and a large enough panel" {
  expect not may_chair_change(:open, it => it.panel.truncate(1))
  expect not may_chair_change(:draft, it => {
    it.tree = FaultTree {}
    it.stage = :open
  })
}

test "nobody gives, changes or removes an estimate for someone else" {
  expect is_allowed("bo", db => db.estimates.put(("open", "bo", 0), estimate_by("bo")))
  expect is_allowed("ann", db => db.estimates.remove(("open", "ann", 0)))

  (engineer, owner) = each(("cy", "cy"), ("ann", "bo"), ("bo", "cy"))
  expect not is_allowed("bo", db => db.estimates.put(("open", engineer, 0), estimate_by(owner)))
  expect not is_allowed("cas", Role.admin.rank(), db => db.estimates.remove(("open", "ann", 0)))
}

test "only an open assessment's panel estimates, and only its failures" {
  (id, engineer, slot) = each(
    ("draft", "bo", 0),
    ("closed", "bo", 0),
    ("gone", "bo", 0),
    ("open", "di", 0),
    ("open", "bo", 1),
  )
  expect not is_allowed(
    engineer,
    db => db.estimates.put((id, engineer, slot), estimate_by(engineer)),
  )
  expect not is_allowed("ann", db => db.estimates.remove(("closed", "ann", 0)))
}

test "an engineer who has estimated stays on the panel" {
  expect may_chair_change(:open, it => { it.panel = ["ann", "cy"] })
  expect not may_chair_change(:open, it => { it.panel = ["bo", "cy"] })
}

fn may_add_measure(id: Str, user_id: Str, role: Role) -> Bool {
  spare = Measure { name: "Spare pump", cost: 5, effects: [Effect { slot: 0, chance: "0.1%" }] }
  row = SavedMeasures { items: [SavedMeasure { id: "spare", measure: spare }] }
  is_allowed(user_id, role.rank(), db => db.measures.put(id, row))
}

test "only its chair or an admin changes an assessment's measures" {
  role = each(Role.all)
  expect may_add_measure("figured", "cas", role) == (role is not :engineer)
  expect may_add_measure("figured", "ann", role) == (role is :admin)
}

test "there are no measures without a final figure" {
  id = each("draft", "open", "closed", "figured", "gone")
  expect may_add_measure(id, "cas", :admin) == (id == "figured")
}

test "enough estimates make a final figure only after closing" {
  stage = each(Stage.all)
  var db = State {}
  db.assessments.insert("storm", sample(stage))
  for it in ["ann", "bo"] { db.estimates.insert(("storm", it, 0), estimate_by(it)) }
  expect db.has_final_figure("storm") == (stage is :closed)
}
