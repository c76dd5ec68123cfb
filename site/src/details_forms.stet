// The forms for an assessment's title and terms.
import drafts
import editing { Draft }
import router
import widgets/toasts
import ../../share/details { Details }
import ../../src/assessments { Overview }
import ./asking
import ./layout { Field, Shell }

view NewAssessmentScreen() at "/assessments/new" in Shell {
  var draft = Draft<Details>.blank()

  <title>"New assessment"</title>
  <hgroup>
    <h1>"New assessment"</h1>
    <p>"It starts as a draft, which the panel doesn't see until you open it."</p>
  </hgroup>
  <form
    class="card details"
    edits={edit @draft}
    key={1}
    on.submit={
      id = await Server.assessments.start(form)
      form.reset()
      router.push("/assessments/{id}")
    }
  >
    <DetailsFields draft={edit @draft}/>
    <footer>
      <button type="button" on.click={router.push("/")}>"Cancel"</button>
      <button class="primary">"Create draft"</button>
    </footer>
  </form>
}

pub view DetailsEditor(overview: Overview) {
  var draft = Draft.of(overview.details)
  live decision = asking.about(overview)

  action delete() {
    skip if running

    question = "Delete the draft “{overview.details.title}”?"
    seen = await @decision.confirm(question, accept: "Delete", is_destructive: true) else return
    await Server.assessments.delete(seen)
    router.replace("/")
  }

  <form
    class="card"
    edits={edit @draft}
    key={overview.id}
    on.submit={
      await Server.assessments.set_details(overview.id, form)
      toasts.show("The details are saved.", kind: :success)
    }
  >
    <h2>"Details"</h2>
    <DetailsFields draft={edit @draft}/>
    <drafts.Autosave name="details"/>
    <footer>
      <button type="button" class="ghost" on.click={delete()}>"Delete draft"</button>
      <button>"Save details"</button>
    </footer>
  </form>
}

view DetailsFields(edit draft: Draft<Details>) {
  <Field label="Title" value={edit @draft.title} required autocomplete="off"/>
  <div>
    <label>"What engineers should assume" <textarea value={edit @draft.briefing}></textarea></label>
    <small class="hint">"Such as the storm, the season and the state of maintenance."</small>
  </div>
  <Field
    label="Estimates needed for each failure"
    hint="A failure that gets fewer blocks the final figure."
    inputmode="numeric"
    value={edit @draft.quorum}
    required
  />
  <Field
    label="Target (optional)"
    hint="The highest risk that you'd accept, such as 1 in 100. The results are judged against it."
    value={edit @draft.target}
    autocomplete="off"
  />
}
