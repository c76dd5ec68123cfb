// The forms for an assessment's title and terms.
import editing { Draft }
import router
import ../../src/assessments { Details }
import ./layout { Field, Shell }

view NewAssessmentScreen() at "/assessments/new" in Shell {
  var draft = Draft<Details>.blank()

  <title>"New assessment"</title>
  <hgroup>
    <h1>"New assessment"</h1>
    <p>"It starts as a draft, which the panel doesn't see until you open it."</p>
  </hgroup>
  <form
    class="card details"
    edits={edit @draft}
    key={1}
    on.submit={
      id = await Server.assessments.start(form)
      form.reset()
      router.push("/assessments/{id}")
    }
  >
    <DetailsFields draft={edit @draft}/>
    <footer>
      <button type="button" on.click={router.push("/")}>"Cancel"</button>
      <button class="primary">"Create draft"</button>
    </footer>
  </form>
}

view DetailsFields(edit draft: Draft<Details>) {
  <Field label="Title" value={edit @draft.title} required autocomplete="off"/>
  <div>
    <label>"What engineers should assume" <textarea value={edit @draft.briefing}></textarea></label>
    <small class="hint">"Such as the storm, the season and the state of maintenance."</small>
  </div>
  <Field
    label="Estimates needed for each failure"
    hint="A failure that gets fewer blocks the final figure."
    inputmode="numeric"
    value={edit @draft.quorum}
    required
  />
}
