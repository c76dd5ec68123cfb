// Keeps an estimate's unsaved typing on the device, for its author, until they sign out.
//
// Neither of Stet's own ways will do. A `drafts.Autosave` outlasts signing out, and what the page
// keeps by itself is dropped once its form is hidden behind another tab.
import editing { Draft }
import json { Json }
import router
import storage
import ../../share/estimate { Estimate }
import ../../share/fault_tree { Slot, max_failures }
import ../../src/estimates { SheetRow }

// What an estimate's two fields hold.
data Fields { chance: Text, reasoning: Text }

// Typing that hasn't been saved. `texts` is what was typed, and `over` is what was saved when the
// typing began. Devices have this stored as JSON, so its fields can't be renamed.
data Unsaved { failure_name: Text, texts: Fields, over: Fields }

Fields is Json
Unsaved is Json

// The device's copy of one failure's typing. A browser tab has its own, so that two don't swap
// their typing. The shared one is for when the tab has been closed. Signing out erases both.
helper device_copy(id: Text, slot: Slot) {
  live own = storage.slot<Unsaved?>("estimate {id} {slot}", none, area: :session)
  live shared = storage.slot<Unsaved?>("estimate {id} {slot}", none)
  pub live value = if @own.value is none { @shared.value } else { @own.value }
  pub live has_failed = @own.has_failed and @own.value is not none

  pub fn store(unsaved: Unsaved) {
    @own.set(unsaved)
    @shared.set(unsaved)
  }

  // This leaves any other typing that has been stored since.
  pub fn erase(unsaved: Unsaved) {
    if @shared.value == unsaved { @shared.set(none) }
    if @own.value == unsaved { @own.set(none) }
  }
}

// Goes in an estimate's form. Typing moves between the form and the device like this:
//
// 1. While the form differs from what's saved, `store_changes` copies it to the device.
// 2. Once they match again, `erase_when_settled` removes that copy. That follows a save, a
//    withdrawal, or rubbing the typing out.
// 3. If the person leaves before then, `bring_back` finds the copy when the form next appears. It
//    puts it in the form, which starts 1 again, or else quotes it until that's dismissed.
pub view KeepTyping(id: Text, row: SheetRow, edit draft: Draft<Estimate?>) {
  live device = device_copy(id, row.slot)
  live saved = Fields {
    chance: row.estimate?.chance else "",
    reasoning: row.estimate?.reasoning else "",
  }

  live in_form = Fields { chance: @draft.chance.text(), reasoning: @draft.reasoning.text() }
  var last_stored: Unsaved? = none  // What 1 has stored, for 2 to erase.
  var is_put_back = false           // From when 3 fills the form until 2.
  var quoted: Unsaved? = none       // What 3 couldn't put back. New typing may begin beside it.

  task bring_back {
    restart on row.slot

    earlier = copy (@device.value else return)
    await next_draw()  // The form starts its draft afresh as it appears.
    if earlier.texts == @saved {
      @device.erase(earlier)  // It was saved after all.
    } else if earlier.over == @saved and (@in_form == @saved or @in_form == earlier.texts) {
      editing.enter(edit @draft.chance, earlier.texts.chance)
      editing.enter(edit @draft.reasoning, earlier.texts.reasoning)
      @is_put_back = true
    } else {
      @quoted = earlier  // It would hide a newer estimate, or newer typing.
    }
  }

  task store_changes {
    restart on @in_form

    if @in_form == @saved { return }
    over = @last_stored?.over else @saved
    unsaved = Unsaved { failure_name: row.failure.wording.name, texts: @in_form, over }
    @device.store(unsaved)
    @last_stored = unsaved
  }

  task erase_when_settled {
    run while @last_stored is not none and @in_form == @saved

    if @last_stored is some(unsaved) { @device.erase(unsaved) }
    (@last_stored, @is_put_back) = (none, false)
  }

  task ask_if_not_stored {
    run while @device.has_failed

    await router.ask_before_leaving("Leave without saving your estimates?")
  }

  if @is_put_back {
    <small role="status">"What you had typed here has been put back."</small>
  }
  if @quoted is some(unsaved) {
    <Quote
      unsaved={unsaved}
      on.dismiss={
        @device.erase(unsaved)
        @quoted = none
      }
    />
  }
}

// Takes the forms' place for someone who can no longer estimate, and quotes what the device has.
pub view LeftoverTyping(id: Text) {
  for slot in 0..max_failures { <Leftover id={id} slot={slot}/> }
}

view Leftover(id: Text, slot: Slot) {
  live device = device_copy(id, slot)

  if @device.value is some(unsaved) {
    <Quote unsaved={unsaved} on.dismiss={@device.erase(unsaved)}/>
  }
}

view Quote(unsaved: Unsaved, on.dismiss) {
  written = "{unsaved.texts.chance} {unsaved.texts.reasoning}"

  <div class="alert warning row" role="status">
    <p class="prose">
      "Your change to “{unsaved.failure_name}” may not have been saved. You had typed: “{written.trim()}”"
    </p>
    <button type="button" class="small end" on.click={on.dismiss()}>"Dismiss"</button>
  </div>
}
