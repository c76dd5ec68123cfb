// The helpers that scenes share. One that only a single file uses stays in that file.
//
// `Server.FILE.NAME(…)` makes the call that the page would. A client's `send` sends it and returns
// the result, or fails as it would on the page. `post_call` returns the whole reply.
import calls { Edit, Seen }
import test_tabs { BrowserTab, css }
import server/scenarios {
  Checkpoint, Reply, TestClient, anonymous, as_user, becomes_true, checkpoint, last_as_reply,
}
import ../share/chance { WrittenChance }
import ../share/details { Details }
import ../share/estimate { Estimate }
import ../share/fault_tree { FaultTree, Heading, Name, Slot, Wording }
import ../share/joining { anyone_may_join }
import ../share/measure { Cost, Effect, Measure, MeasureName }
import ./account
import ./assessments { Overview, Stage }
import ./estimates
import ./measures
import ./panels
import ./people
import ./planning { Outlook }
import ./reset
import ./roles { Role }
import ./rounds
import ./stages
import ./trees

// ## Accounts

// The settings in `play` add an admin, who is `signed_in("admin")`.
pub fn signed_in(name: Str) -> TestClient {
  signing_in = Server.account.sign_in("{name}@example.com", "a-password")
  as_user(name).with_login(anonymous().post_call(signing_in))
}

// Returns someone whom the admin has invited, and their account's id.
pub fn invited(name: Str, role: Role = :engineer) -> (TestClient, Text) {
  (admin, since) = (signed_in("admin"), checkpoint())
  admin.send(Server.people.invite(name, "{name}@example.com", role))
  anonymous().send(Server.reset.set_password(mailed_code(name, since), "a-password"))
  (signed_in(name), id_of(admin, name))
}

pub fn id_of(staff: TestClient, name: Str) -> Text {
  everyone = staff.send(Server.people.list())
  copy (everyone.first_where(it => it.email == "{name}@example.com") else panic("not listed")).id
}

pub fn joined(name: Str) -> TestClient {
  if not anyone_may_join { return invited(name).0 }
  since = checkpoint()
  _ = post_join(name, none)
  as_user(name).with_login(post_join(name, mailed_code(name, since)))
}

pub fn post_join(name: Str, code: Text?) -> Reply {
  anonymous().post_call(Server.account.join(name, "{name}@example.com", "a-password", code))
}

// Returns the code in the newest mail to them, which starts with that or with a link that ends in
// it.
pub fn mailed_code(name: Str, since: Checkpoint) -> Text {
  to_them: Text = "MAIL {name.lower_ascii()}@example.com"
  expect becomes_true(20s, () => not since.outgoing_calls(to_them).is_empty())
  line = copy last_as_reply(since.outgoing_calls(to_them)).body.lines()[0]
  Text(line.cut('#').1 else line)
}

pub fn join_by_form(tab: BrowserTab, name: Str) {
  if not anyone_may_join {
    _ = invited(name)
    return sign_in_by_form(tab, name, "a-password")
  }

  tab.click("Create an account")
  tab.type("Email", "{name}@example.com")
  tab.type("Name", name)
  tab.type("Password", "a-password")
  since = checkpoint()
  tab.click("Join")
  tab.type("Code", mailed_code(name, since))
  tab.click("Join")
}

pub fn sign_in_by_form(tab: BrowserTab, name: Str, password: Str) {
  tab.type("Email", "{name}@example.com")
  tab.type("Password", password)
  tab.click("Sign in")
}

// ## Trees and estimates

pub const storm_season: Details = Details { title: "Storm season" }

pub fn tree_of(person: TestClient, id: Str) -> FaultTree {
  person.send(Server.assessments.overview(id)).tree
}

pub fn add_named(chair: TestClient, id: Str, parent_id: Int, name: Name) -> Int {
  chair.send(Server.trees.add_failure(id, parent_id, Wording { name }))
}

pub fn change_top(chair: TestClient, id: Str, change: fn(edit Heading)) {
  before = tree_of(chair, id).top.heading
  var after = copy before
  change(edit after)
  _ = chair.send(Server.trees.set_heading(id, 0, Edit.of(before, after)))
}

pub fn make_top_all_of(chair: TestClient, id: Str) {
  change_top(chair, id, it => { it.condition = :all_of })
}

pub fn first_estimate(
  id: Str,
  slot: Slot,
  chance: WrittenChance,
  reasoning: Str = "",
) -> calls.ExportCall<Estimate?> {
  Server.estimates.save(id, slot, Edit.of(none, some(Estimate { chance, reasoning })))
}

// Estimates the failures from A onward.
pub fn give(engineer: TestClient, id: Str, chances: [WrittenChance]) {
  for slot, chance in chances { _ = engineer.send(first_estimate(id, slot, chance)) }
}

// ## A team

// `id` is their assessment's.
pub data Team {
  id: Text,
  chair: TestClient,
  ann: TestClient,
  bo: TestClient,
  cy: TestClient,
  engineer_ids: List<Text>,
}

pub fn Team.seen(self) -> Seen<Overview> { Seen.of(@chair.send(Server.assessments.overview(@id))) }
pub fn Team.address(self) -> Text { "/assessments/{@id}" }
pub fn Team.engineers(self) -> List<TestClient> { [copy @ann, copy @bo, copy @cy] }

// Ann, Bo and Cy each estimate the failures from A onward.
pub fn Team.all_give(self, chances: [WrittenChance]) {
  for engineer in @engineers() { give(engineer, @id, chances) }
}

pub fn Team.change_details(self, change: fn(edit Details)) {
  before = @seen().value.details
  var after = copy before
  change(edit after)
  _ = @chair.send(Server.assessments.set_details(@id, Edit.of(before, after)))
}

pub fn Team.reword(self, slot: Slot, wording: Wording) {
  before = tree_of(@chair, @id).failures[slot].wording
  _ = @chair.send(Server.trees.set_wording(@id, slot, Edit.of(before, wording)))
}

pub fn Team.open(self) { @chair.send(Server.stages.open(@seen())) }

pub fn Team.close(self) {
  short = @chair.send(Server.estimates.progress(@id)).short
  @chair.send(Server.stages.close(@id, Seen.of(short)))
}

// The same team, with the draft of the round after their closed one.
pub fn Team.next_draft(self) -> Team {
  Team { ..self, id: @chair.send(Server.rounds.start_next(@id)) }
}

// Opens that draft as it is.
pub fn Team.next_round(self) -> Team {
  next = @next_draft()
  next.open()
  next
}

// ## Teams to start from

// A chair's draft with an empty tree, and with Ann, Bo and Cy on its panel.
pub fn with_empty_draft(details: Details) -> Team {
  (chair, _) = invited("chair", :chair)
  id = chair.send(Server.assessments.start(details))
  ((ann, ann_id), (bo, bo_id), (cy, cy_id)) = (invited("ann"), invited("bo"), invited("cy"))
  engineer_ids: List<Text> = [ann_id, bo_id, cy_id]
  for engineer_id in engineer_ids { chair.send(Server.panels.add(id, engineer_id)) }
  Team { id, chair, ann, bo, cy, engineer_ids }
}

// In this draft, the barrier fails if both drives do. Power (A) stops either, and each has a pump
// of its own (B and C). Each failure needs three estimates, and the target is 1 in 5.
pub fn drafted() -> Team {
  team = with_empty_draft(Details { ..storm_season, target: "1 in 5" })
  (chair, id) = (team.chair, team.id)
  make_top_all_of(chair, id)
  main_drive = chair.send(Server.trees.add_gate(id, 0, Heading { name: "Main drive" }))
  _ = add_named(chair, id, main_drive, "Power")
  _ = add_named(chair, id, main_drive, "Main pump")
  reserve = chair.send(Server.trees.add_gate(id, 0, Heading { name: "Reserve drive" }))
  _ = chair.send(Server.trees.repeat_failure(id, reserve, Seen.of(tree_of(chair, id).failures[0])))
  _ = add_named(chair, id, reserve, "Reserve pump")
  team
}

pub fn opened() -> Team {
  team = drafted()
  team.open()
  team
}

// The medians are 10%, 20% and 50%, each from a different engineer, so the risk is
// 10% + 90% × 20% × 50% = 19%. This leaves out Cy's estimate of the last failure, which is 50%.
pub fn one_estimate_short() -> Team {
  team = opened()
  give(team.ann, team.id, ["10%", "80%", "40%"])
  give(team.bo, team.id, ["4%", "20%", "55%"])
  _ = team.cy.send(first_estimate(team.id, 0, "12%", "The cable is old."))
  _ = team.cy.send(first_estimate(team.id, 1, "10%"))
  team
}

pub fn fully_estimated() -> Team {
  team = one_estimate_short()
  _ = team.cy.send(first_estimate(team.id, 2, "50%"))
  team
}

pub fn with_results() -> Team {
  team = fully_estimated()
  team.close()
  team
}

// An open one has every estimate, and a closed one is one short.
pub fn without_figure(stage: Stage) -> Team {
  match stage {
    :draft => drafted()
    :open => fully_estimated()
    :closed => {
      team = one_estimate_short()
      team.close()
      team
    }
  }
}

// The team with the draft of a second round on any of Pump and Gate. The first was for a 3 m surge,
// and closed at 1% + 99% × 0.5%, which is 1 in 66.9.
pub fn after_the_surge() -> Team {
  first = with_empty_draft(Details { title: "Surge", briefing: "A 3 m surge" })
  for name in ["Pump", "Gate"] { _ = add_named(first.chair, first.id, 0, name) }
  first.open()
  first.all_give(["1 in 100", "1 in 200"])
  first.close()
  first.next_draft()
}

pub const debris: Slot = 0
pub const main_pump: Slot = 1
pub const flood: Slot = 2
pub const reserve_pump: Slot = 3

// It's open. Debris stops the barrier, and so does losing both pumps, as a flood would.
pub fn machine_room() -> Team {
  team = with_empty_draft(Details { title: "Machine room", target: "1 in 300" })
  (chair, id) = (team.chair, team.id)
  _ = add_named(chair, id, 0, "Debris")
  both = chair.send(Server.trees.add_gate(id, 0, Heading { name: "Drives", condition: :all_of }))
  main_drive = chair.send(Server.trees.add_gate(id, both, Heading { name: "Main drive" }))
  for name in ["Main pump", "Flood"] { _ = add_named(chair, id, main_drive, name) }
  reserve = chair.send(Server.trees.add_gate(id, both, Heading { name: "Reserve drive" }))
  _ = add_named(chair, id, reserve, "Reserve pump")
  _ = chair.send(
    Server.trees.repeat_failure(id, reserve, Seen.of(tree_of(chair, id).failures[flood]))
  )
  team.open()
  team
}

// The medians are 1 in 2,000, 20, 400 and 25, so it closes at 1 in 200, and misses its target of
// 1 in 300.
pub fn missed_target() -> Team {
  team = machine_room()
  id = team.id
  give(team.ann, id, ["1 in 2,000", "1 in 20", "1 in 10,000", "1 in 50"])
  give(team.bo, id, ["1 in 5,000", "1 in 10", "1 in 400", "1 in 25"])
  give(team.cy, id, ["1 in 250", "1 in 50", "1 in 100", "1 in 20"])
  team.close()
  team
}

// ## Measures

pub fn measure_of(name: MeasureName, cost: Cost, effects: [(Slot, Str)]) -> Measure {
  Measure { name, cost, effects: effects.map(((slot, after)) => Effect { slot, chance: after }) }
}

pub fn flood_door() -> Measure { measure_of("Flood door", 60, [(flood, "1 in 1,000")]) }

pub fn add_measure(team: Team, typed: Measure) -> Text {
  team.chair.send(Server.measures.add(team.id, typed))
}

// Returns their ids.
pub fn add_four(team: Team) -> List<Text> {
  [
    flood_door(),
    measure_of("Raise the room", 100, [(flood, "1 in 5,000")]),
    measure_of("Overhaul pumps", 50, [(main_pump, "1 in 25"), (reserve_pump, "1 in 40")]),
    measure_of("Debris boom", 45, [(debris, "1 in 20,000")]),
  ].map(it => add_measure(team, it))
}

pub fn outlook_of(team: Team) -> Outlook { team.ann.send(Server.planning.of(team.id)) }

pub fn saved_measures(team: Team) -> List<Measure> {
  outlook_of(team).measures.map(it => it.measure)
}

pub fn measures_tab(person: TestClient, team: Team) -> BrowserTab {
  tab = person.open_tab(team.address())
  tab.click("Measures")
  tab
}

// The names of the plan's measures, and then its figures.
pub fn plan_on(tab: BrowserTab) -> List<Text> { tab.texts(css(".plan :is(li, dd)")) }
