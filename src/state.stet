// What the server saves, and the rules that it follows. Rows are held in memory, and each change is
// synced to a log on disk before the reply is sent.
import server/members
import server/private_rows { Private }
import server/saved_state
import server/store
import ../share/chance
import ../share/details { Details }
import ../share/estimate { Estimate }
import ../share/fault_tree { FaultTree, Slot }
import ../share/measure { Measure, max_measures }
import ./roles { Role }

// A form shows the message that follows each `where`.
pub type UserName = Text
  where not it.is_blank() and it.char_count() <= 100, "Enter a name of up to 100 characters."

pub type Stage = draft | open | closed

pub data Assessment {
  details: Details,
  chair_id: Text,
  stage: Stage = :draft,
  since: Moment,  // When it reached that stage.
  tree: FaultTree = FaultTree {},
  panel: List<Text> = [],  // The engineers' ids, in the order that they were added.
  round: Int = 1,
  previous: Text? = none,  // The id of the round before.
}

pub data AssessmentIndexes { previous: store.Index<Text> }

pub AssessmentIndexes is store.Indexes<Text, Assessment> {
  fn add_keys(edit self, _id: Text, saved: Assessment) {
    if saved.previous is some(previous) { @previous.add_unique(previous) }
  }
}

// An admin can stand in for any chair, so that an assessment isn't stuck when its chair leaves.
pub fn Assessment.is_chaired_by(self, user_id: Str, rank: Int) -> Bool {
  // The rules and the mutations both ask this, so only these claims would notice a slip in it.
  claim if rank < Role.chair.rank() { not result }
  claim if result and user_id != @chair_id { rank >= Role.admin.rank() }
  claim if rank >= Role.admin.rank() { result }
  claim if rank >= Role.chair.rank() and user_id == @chair_id { result }

  rank >= Role.admin.rank() or (rank >= Role.chair.rank() and user_id == @chair_id)
}

pub fn Assessment.is_visible_to(self, user_id: Str, rank: Int) -> Bool {
  @is_chaired_by(user_id, rank) or (@stage is not :draft and @panel.has(user_id))
}

pub fn Assessment.is_ready(self) -> Bool { @tree.is_finished() and @panel.size >= @details.quorum }

// An estimate or a median only carries over between rounds for which this is true.
pub fn Assessment.has_same_briefing(self, other: Assessment) -> Bool {
  @details.briefing == other.details.briefing
}

// The row around an estimate. A field that's added here isn't sent to the page.
pub data Submission { estimate: Estimate }

// The assessment's id, the engineer's id and the failure's slot. So an engineer has at most one
// estimate of each failure.
pub type EstimateKey = (Text, Text, Int)

pub data SavedMeasure { id: Text, measure: Measure }
  where measure.effects.all(effect => chance.read(effect.chance) is not none)

// One assessment's measures, in the order that they were added.
pub data SavedMeasures { items: List<SavedMeasure> = [] } where items.size <= max_measures

pub type State {
  // By user id. Show these to others, and not email addresses.
  pub names: store.Table<Text, UserName> = store.Table(),
  pub assessments: store.Table<Text, Assessment, store.InMemory, AssessmentIndexes> = store.Table(),

  // Each is owned by its engineer, and only `access.estimate` can look inside one.
  pub estimates: store.Table<EstimateKey, Private<Submission>> = store.Table(),

  // By the assessment's id. They're kept beside it, since a closed one never changes.
  pub measures: store.Table<Text, SavedMeasures> = store.Table(),
}

pub State is store.Tables

pub fn State.round_after(self, id: Str) -> Text? { @assessments.find(it => it.previous, id)?.0 }

pub fn State.estimate_count(self, id: Str, engineer_id: Str) -> Int {
  @estimates.count_under((id, engineer_id))
}

// How many of the panel have estimated a failure. This goes by the estimates' keys alone, so it
// reads nobody's chance.
pub fn State.tally(self, id: Str, saved: Assessment, slot: Slot) -> Int {
  saved.panel.count(it => @estimates.has((id, it, slot)))
}

pub fn State.has_final_figure(self, id: Str) -> Bool {
  saved = @assessments.get(id) else return false
  saved.stage is :closed
    and saved.tree.failures.all(it => @tally(id, saved, it.slot) >= saved.details.quorum)
}

pub fn State.measures_of(self, id: Str) -> List<SavedMeasure> { @measures.get(id)?.items else [] }

pub const database = saved_state.Database<State>.new()

// Users sign in with an email address that they've shown is theirs. Their session is in a cookie.
pub const store_options: saved_state.Options = saved_state.Options {
  members: members.Options {
    token_transport: :cookie,
    names: :confirmed_emails,
    // So that an admin who leaves can be removed by another. Any admin can then demote or disable
    // the rest, so say that in your README.
    top_role: Role.admin.rank(),
  },
}

pub State is saved_state.Stored {
  keeps_members = true
  keeps_jobs = true
  staff_role = Role.chair.rank()  // The lowest rank for an export that takes `Staff`.

  // This runs after every change, whichever mutation, job or sign-up made it. If a rule is broken,
  // nothing is saved. state.tests breaks each one on purpose.
  fn rules(before: State, after: State, edit tx: saved_state.Tx) {
    // A new table won't compile until it's listed here. Give it a rule, or write `name: _`.
    State { names, assessments, estimates, measures } = after

    may_name = names.all_changes(before.names, (member_id, was, _) => {
      member_id == tx.user_id
        or tx.role >= (if was is none { Role.chair } else { Role.admin }).rank()
    })

    tx.guard_rule("only a chair names someone else, and only an admin changes that", may_name)

    by_its_chair = assessments.all_changes(before.assessments, (_, was, now) => {
      is_theirs(was, tx.user_id, tx.role) and is_theirs(now, tx.user_id, tx.role)
    })

    kept_by_its_chair =
      tx.keeps_rule("only its chair or an admin starts or changes an assessment", by_its_chair)
    proved require kept_by_its_chair

    in_order = assessments.all_changes(before.assessments, (_, was, now) => {
      may_follow(was?.stage, now?.stage)
    })

    kept_in_order =
      tx.keeps_rule("an assessment only moves forward, and only a draft is deleted", in_order)
    proved require kept_in_order

    stays_fixed = assessments.all_changes(before.assessments, (_, was, now) => {
      keeps_what_is_fixed(was else return true, now else return true)
    })

    kept_stays_fixed =
      tx.keeps_rule("the question is fixed at opening, and everything at closing", stays_fixed)
    proved require kept_stays_fixed

    are_linked = assessments.all_changes(before.assessments, (_, was, now) => {
      saved = now else return true
      is_unmoved = was is some(it) and it.previous == saved.previous and it.round == saved.round
      is_unmoved or before.has_place_for(saved)
    })

    kept_are_linked =
      tx.keeps_rule("a later round follows a closed one, and has the next number", are_linked)
    proved require kept_are_linked

    only_own = estimates.all_changes(before.estimates, ((_, engineer_id, _), _, now) => {
      engineer_id == tx.user_id and (now is none or now?.owner == engineer_id)
    })

    kept_only_own =
      tx.keeps_rule("nobody gives, changes or removes an estimate for someone else", only_own)
    proved require kept_only_own

    were_asked = estimates.all_changes(before.estimates, ((id, engineer_id, slot), _, _) => {
      assessments.get(id) is some(saved)
        and saved.stage is :open
        and saved.panel.has(engineer_id)
        and saved.tree.failures.any(failure => failure.slot == slot)
    })

    kept_were_asked =
      tx.keeps_rule("only an open assessment's panel estimates, and only its failures", were_asked)
    proved require kept_were_asked

    none_dropped = assessments.all_changes(before.assessments, (id, was, now) => {
      (some(earlier), some(later)) = (was, now) else return true
      earlier.panel.all(it => later.panel.has(it) or after.estimate_count(id, it) == 0)
    })

    kept_none_dropped =
      tx.keeps_rule("an engineer who has estimated stays on the panel", none_dropped)
    proved require kept_none_dropped

    are_the_chairs = measures.all_changes(before.measures, (id, _, _) => {
      assessments.get(id) is some(saved) and saved.is_chaired_by(tx.user_id, tx.role)
    })

    kept_are_the_chairs =
      tx.keeps_rule("only its chair or an admin changes an assessment's measures", are_the_chairs)
    proved require kept_are_the_chairs

    have_figure = measures.all_changes(before.measures, (id, _, _) => after.has_final_figure(id))
    kept_have_figure = tx.keeps_rule("there are no measures without a final figure", have_figure)
    proved require kept_have_figure
  }

  fn invariants(before: State, after: State, edit checks: saved_state.Checks) {
    are_sound =
      after.assessments.all_new_values(before.assessments, it => it.tree, tree => tree.is_sound())
    checks.guard_rule("a tree lists each of its failures once, and no others", are_sound)

    are_ready = after.assessments.all_changes(before.assessments, (_, _, now) => {
      saved = now else return true
      saved.stage is :draft or saved.is_ready()
    })

    checks.guard_rule("all but a draft has a finished tree and a large enough panel", are_ready)

    // Otherwise one engineer's estimates would count twice, in the median and toward the quorum.
    are_distinct = after.assessments.all_new_values(
      before.assessments,
      it => it.panel,
      panel => Set.of(panel).size == panel.size,
    )

    checks.guard_rule("nobody is on a panel twice", are_distinct)
  }
}

fn is_theirs(row: Assessment?, user_id: Str, rank: Int) -> Bool {
  (row else return true).is_chaired_by(user_id, rank)
}

fn State.has_place_for(self, saved: Assessment) -> Bool {
  previous_id = saved.previous else return saved.round == 1
  @assessments.get(previous_id) is some(previous)
    and previous.stage is :closed
    and saved.round - 1 == previous.round
}

// A stage is none before an assessment is started, and after it's deleted.
fn may_follow(from: Stage?, to: Stage?) -> Bool {
  match (from, to) {
    (none, some(:draft))
      | (some(:draft), none)
      | (some(:draft), some(:open))
      | (some(:open), some(:closed)) => true
    else => from == to
  }
}

fn keeps_what_is_fixed(was: Assessment, now: Assessment) -> Bool {
  match was.stage {
    :draft => true

    // This lists what may change, so that a field that's added later is fixed too.
    :open => Assessment { ..now, panel: was.panel, stage: was.stage, since: was.since } == was
      and (now.stage != was.stage or now.since == was.since)
    :closed => now == was
  }
}
