// Where a surveyor corrects a visit of their own.
import editing { Draft }
import router
import ../../../src/corrections
import ../../../src/visits
import ../layout { Shell }
import ./visit_fields { PlaceField, RecorderField, WhenFields, WorkFields }

view CorrectionScreen(id: Text) at "/visits/{id}/correct" in Shell {
  live report = await Server.corrections.report_to_correct(id)
  live choices = await Server.visits.choices()
  var draft = Draft.of(@report)

  <title>"Correct a visit"</title>
  <main class="flow narrow">
    <hgroup>
      <h1>"Correct a visit"</h1>
      <p>"What it said before stays in its history."</p>
    </hgroup>
    <form
      class="visit-form"
      edits={edit @draft}
      key={id}
      on.submit={
        await Server.corrections.correct(id, form)
        router.push("/visits/{id}")
      }
    >
      <div class="pair">
        <RecorderField id={edit @draft.recorder_id} choices={@choices}/>
        <PlaceField value={edit @draft.turbine_id} choices={@choices}/>
      </div>
      <WhenFields day={edit @draft.day} clock={edit @draft.time} choices={@choices}/>
      <WorkFields
        mic_test={edit @draft.mic_test}
        battery_id={edit @draft.battery_id}
        card_id={edit @draft.card_id}
        is_taken_away={edit @draft.is_taken_away}
        notes={edit @draft.notes}
        is_at_turbine={@draft.turbine_id.value() is not none}
        choices={@choices}
      />
      <footer>
        <button type="button" on.click={router.push("/visits/{id}")}>"Cancel"</button>
        <button class="primary">"Save correction"</button>
      </footer>
    </form>
  </main>
}
