// Where an engineer gives their own estimates.
import editing { Draft }
import icons { Icon }
import ../../share/chance
import ../../share/fault_tree { FaultTree }
import ../../share/figures
import ../../src/estimates { SheetRow }
import ../../src/rounds { LastRound }
import ../../src/so_far { AnswerSoFar }
import ./answer_so_far { AnswerCard }
import ./asking
import ./failure_letter { Letter }
import ./kept_typing { KeepTyping }
import ./ruler { Ruler }

pub view EstimateSheet(
  id: Text,
  tree: FaultTree,
  rows: List<SheetRow>,
  answer: AnswerSoFar?,
  last_round: LastRound?,
) {
  live done = rows.count(row => row.estimate is not none)

  <div class="alert primary">
    <Icon name={icons.lock}/>
    <p>
      <strong class="done">"You've estimated {@done} of {rows.size}. "</strong>
      "Nobody else can see your estimates, not even the chair. At closing the panel, the chair and the admins see them, with your name."
    </p>
  </div>
  if last_round?.is_same_briefing == false {
    <div class="alert warning">
      <Icon name={icons.triangle_alert}/>
      <p>"The briefing has changed since last round, so estimate each failure afresh."</p>
    </div>
  }
  if answer is some(so_far) { <AnswerCard tree={tree} answer={so_far}/> }
  for row in rows {
    <EstimateCard id={id} tree={tree} row={row} last_round={last_round}/>
  }
}

view EstimateCard(id: Text, tree: FaultTree, row: SheetRow, last_round: LastRound?) {
  wording = row.failure.wording
  causes = tree.top.gates().filter(gate => gate.own_leaves().any(leaf => leaf.slot == row.slot))

  <article class="card estimate" aria-label={wording.name}>
    <div class="stack">
      <h2><Letter slot={row.slot}/> {wording.name}</h2>
      if not wording.note.is_blank() { <p class="prose">{wording.note}</p> }
      <small class="muted">"Under: {causes.map(gate => gate.heading.name).join(" · ")}"</small>
      if last_round is some(last) { <Reminder id={id} row={row} last_round={last}/> }
    </div>
    <EstimateForm id={id} row={row}/>
  </article>
}

view Reminder(id: Text, row: SheetRow, last_round: LastRound) {
  earlier = last_round.failures.first_where(it => it.slot == row.slot) else return

  <p class="last-round">
    if earlier.median is some(median) {
      "Last round the median was {chance.one_in(median)}."
    } else {
      "Last round this got too few estimates."
    }
    if earlier.own is some(own) { " You said {own.chance}." }
    if not last_round.is_same_briefing { " The briefing has changed since then." }
  </p>
  if last_round.is_same_briefing and earlier.own is not none and row.estimate is none {
    <div>
      <button
        class="small"
        aria-label="Keep my estimate of {row.failure.wording.name}"
        on.click={await Server.rounds.keep_estimate(id, row.slot)}
      >
        "Keep my estimate"
      </button>
    </div>
  }
}

view EstimateForm(id: Text, row: SheetRow) {
  var draft = Draft.of(row.estimate)
  live decision = asking.about(row.estimate)
  live is_saved = row.estimate is not none and @draft.value() == row.estimate
  name = row.failure.wording.name

  // Asks first, and returns false for a no.
  fn withdraw() -> Bool {
    seen = await @decision.confirm(
      "Withdraw your estimate of “{row.failure.wording.name}”?",
      detail: "Your chance and your reasoning will be erased.",
      accept: "Withdraw it",
      is_destructive: true,
    ) else return false
    await Server.estimates.withdraw(id, row.slot, seen)
    true
  }

  // `KeepTyping` stores these fields on the device, so `data-never-store` stops Stet from storing a
  // second copy.
  <form
    edits={edit @draft}
    key={row.slot}
    data-never-store=""
    on.submit={await Server.estimates.save(id, row.slot, form)}
  >
    <div class="chance-entry">
      <div>
        <label>
          "Chance in one closure"
          <input
            aria-label="Chance of {name}"
            placeholder="1 in N, or a percentage"
            autocomplete="off"
            value={edit @draft.chance}
          />
        </label>
      </div>
      <Reading typed={@draft.chance.text()}/>
    </div>
    <textarea
      aria-label="Reasoning for {name}"
      placeholder="Your reasoning (optional)"
      value={edit @draft.reasoning}
    ></textarea>
    <KeepTyping id={id} row={row} draft={edit @draft}/>
    <div class="row">
      <button class.primary={not @is_saved} aria-label="Save {name}">"Save"</button>
      <span role="status">
        if @is_saved {
          <span class="status success">"Saved"</span>
        } else if row.estimate is not none {
          <span class="status warning">"Changed, and not saved yet"</span>
        }
      </span>
      if row.estimate is not none {
        <button
          type="button"
          class="ghost small end"
          aria-label="Withdraw {name}"
          on.click={if await withdraw() { form.reset() }}
        >
          "Withdraw"
        </button>
      }
    </div>
  </form>
}

// Says the chance back in two other ways, so that a slipped zero gets noticed.
view Reading(typed: Str) {
  <div class="reading">
    if chance.read_typed(typed) is some(understood) {
      probability = chance.probability(understood)
      <output>"{figures.one_in(probability)}, or {figures.percent(probability)}"</output>
      <Ruler decades={9}>
        <span class="dot" style.left="{ruler.position(probability, 9)}%"></span>
      </Ruler>
    } else {
      <Ruler decades={9}></Ruler>
    }
  </div>
}
