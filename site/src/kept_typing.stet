// Keeps an estimate's unsaved typing on the device, for its author, until they sign out.
//
// Neither of Stet's own ways will do. A `drafts.Autosave` outlasts signing out, and what the page
// keeps by itself is dropped once its form is hidden behind another tab.
import editing { Draft }
import json { Json }
import router
import storage
import ../../share/estimate { Estimate }
import ../../share/fault_tree { Slot, max_failures }
import ../../src/estimates { SheetRow }

data Texts { chance: Text, reasoning: Text }

// `over` is what was saved when the typing began.
data Typing { failure_name: Text, texts: Texts, over: Texts }

Texts is Json
Typing is Json

// A browser tab has a copy of its own, so that two don't swap their typing. The shared copy is for
// when the tab has been closed. Signing out erases both.
helper kept_for(id: Text, slot: Slot) {
  live own = storage.slot<Typing?>("estimate {id} {slot}", none, area: :session)
  live shared = storage.slot<Typing?>("estimate {id} {slot}", none)
  pub live typing = if @own.value is none { @shared.value } else { @own.value }
  pub live has_failed = @own.has_failed and @own.value is not none

  pub fn keep(typed: Typing) {
    @own.set(typed)
    @shared.set(typed)
  }

  pub fn forget(typed: Typing) {
    if @shared.value == typed { @shared.set(none) }
    if @own.value == typed { @own.set(none) }
  }
}

// Goes in an estimate's form.
pub view KeepTyping(id: Text, row: SheetRow, edit draft: Draft<Estimate?>) {
  live kept = kept_for(id, row.slot)
  live saved = Texts {
    chance: row.estimate?.chance else "",
    reasoning: row.estimate?.reasoning else "",
  }

  live texts = Texts { chance: @draft.chance.text(), reasoning: @draft.reasoning.text() }
  var in_form: Typing? = none  // What was last kept from these fields.

  // Earlier typing that can't go back, as it would hide something newer.
  var stranded: Typing? = none
  var is_put_back = false

  task put_back {
    restart on row.slot

    earlier = copy (@kept.typing else return)
    await next_draw()  // The form starts its draft afresh as it appears.
    if earlier.texts == @saved {
      @kept.forget(earlier)
    } else if earlier.over == @saved and (@texts == @saved or @texts == earlier.texts) {
      editing.enter(edit @draft.chance, earlier.texts.chance)
      editing.enter(edit @draft.reasoning, earlier.texts.reasoning)
      @is_put_back = true
    } else {
      @stranded = earlier
    }
  }

  task keep {
    restart on @texts

    if @texts == @saved { return }
    over = @in_form?.over else @saved
    typed = Typing { failure_name: row.failure.wording.name, texts: @texts, over }
    @kept.keep(typed)
    @in_form = typed
  }

  task forget {
    run while @in_form is not none and @texts == @saved

    if @in_form is some(typed) { @kept.forget(typed) }
    (@in_form, @is_put_back) = (none, false)
  }

  task ask_if_not_kept {
    run while @kept.has_failed

    await router.ask_before_leaving("Leave without saving your estimates?")
  }

  if @is_put_back {
    <small role="status">"What you had typed here has been put back."</small>
  }
  if @stranded is some(typed) {
    <Quote
      typed={typed}
      on.dismiss={
        @kept.forget(typed)
        @stranded = none
      }
    />
  }
}

// Takes the forms' place for someone who can no longer estimate.
pub view LeftoverTyping(id: Text) {
  for slot in 0..max_failures { <Leftover id={id} slot={slot}/> }
}

view Leftover(id: Text, slot: Slot) {
  live kept = kept_for(id, slot)

  if @kept.typing is some(typed) { <Quote typed={typed} on.dismiss={@kept.forget(typed)}/> }
}

view Quote(typed: Typing, on.dismiss) {
  written = "{typed.texts.chance} {typed.texts.reasoning}"

  <div class="alert warning row" role="status">
    <p class="prose">
      "Your change to “{typed.failure_name}” may not have been saved. You had typed: “{written.trim()}”"
    </p>
    <button type="button" class="small end" on.click={on.dismiss()}>"Dismiss"</button>
  </div>
}
