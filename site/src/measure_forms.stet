// How a chair adds, edits and removes a measure.
import editing { Draft }
import ../../share/chance
import ../../share/fault_tree { FaultTree, Slot }
import ../../share/measure { Effect, Measure }
import ../../src/assessments { Overview }
import ../../src/measures
import ../../src/planning { ListedMeasure }
import ../../src/results { FailureResult }
import ./asking
import ./form_dialog { DialogForm, FormDialog }
import ./layout { Field }

pub view NewMeasureDialog(overview: Overview, failures: List<FailureResult>, on.close) {
  var draft = Draft<Measure>.blank()

  <FormDialog label="New measure" on.close={on.close()}>
    <h2>"New measure"</h2>
    <DialogForm
      submit_label="Add measure"
      on.cancel={on.close()}
      edits={edit @draft}
      key={overview.id}
      on.submit={
        _ = await Server.measures.add(overview.id, form)
        form.reset()
        await on.close()
      }
    >
      <MeasureFields tree={overview.tree} failures={failures} draft={edit @draft}/>
    </DialogForm>
  </FormDialog>
}

pub view EditMeasureDialog(
  overview: Overview,
  failures: List<FailureResult>,
  listed: ListedMeasure,
  on.close,
) {
  var draft = Draft.of(listed.measure)

  <FormDialog label="Edit the measure" on.close={on.close()}>
    <h2>"Edit the measure"</h2>
    <DialogForm
      submit_label="Save changes"
      on.cancel={on.close()}
      edits={edit @draft}
      key={listed.id}
      on.submit={
        await Server.measures.update(overview.id, listed.id, form)
        await on.close()
      }
    >
      <MeasureFields tree={overview.tree} failures={failures} draft={edit @draft}/>
    </DialogForm>
  </FormDialog>
}

view MeasureFields(tree: FaultTree, failures: List<FailureResult>, edit draft: Draft<Measure>) {
  fn choose(slot: Slot, is_chosen: Bool) {
    @draft.effects.retain(it => it.slot.value() != slot)
    if is_chosen { @draft.effects.push(Draft.of(Effect { slot, chance: "" })) }
  }

  <Field label="Name" value={edit @draft.name} required autocomplete="off"/>
  <Field
    label="Cost"
    hint="A whole number, in the same unit as the other measures."
    inputmode="numeric"
    value={edit @draft.cost}
    required
    autocomplete="off"
  />
  <fieldset class="chosen-failures">
    <legend>"Failures that it makes less likely"</legend>
    for failure in failures {
      name = tree.name_of(failure.slot)
      position = @draft.effects.find_where(it => it.slot.value() == failure.slot)
      <label>
        <input
          type="checkbox"
          checked={position is not none}
          on.change={choose(failure.slot, checked)}
        />
        {name}
      </label>
      if position is some(at) and failure.spread is some(spread) {
        <Field
          label="Chance of {name} after the work"
          hint="Its median is {chance.one_in(spread.median)}."
          placeholder="1 in N, or a percentage"
          value={edit @draft.effects[at].chance}
          autocomplete="off"
        />
      }
    }
  </fieldset>
}

pub view RemoveButton(id: Text, listed: ListedMeasure) {
  live decision = asking.about(listed.measure)

  <button
    class="ghost small"
    aria-label="Remove {listed.measure.name}"
    on.click={
      if await @decision.confirm(
        "Remove the measure “{listed.measure.name}”?",
        accept: "Remove it",
        is_destructive: true,
      ) is some(seen) {
        await Server.measures.remove(id, listed.id, seen)
      }
    }
  >
    "Remove"
  </button>
}
