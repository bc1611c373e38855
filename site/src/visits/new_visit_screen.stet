// The form that a surveyor fills in at a turbine. Its place is decided in new_visit_place.stet, and
// its day and time in new_visit_time.stet.
import drafts
import editing { Draft }
import icons { Icon }
import router
import widgets/toasts
import ../../../src/forecast { Status }
import ../../../src/visit_form { FilledIn }
import ../../../src/visits { Choices }
import ../layout { Shell }
import ../recorders/status { StatusFacts }
import ./farm_clock { farm_clock }
import ./new_visit_place { give_place, new_visit_place, preset_place }
import ./new_visit_time { TimeFields, begin, preset_time }
import ./visit_fields { PlaceField, RecorderField, WorkFields }

// The ids are of the recorder and the turbine that the form begins with, if any.
pub view LogVisitLink(recorder_id: Str = "", turbine_id: Str = "") {
  <a class="button primary" href="/visits/new?recorder={recorder_id}&turbine={turbine_id}">
    <Icon name={icons.plus}/>
    "Log a visit"
  </a>
}

view NewVisitScreen(recorder: Text = "", turbine: Text = "") at "/visits/new" in Shell {
  live choices = await Server.visits.choices()

  <title>"Log a visit"</title>
  <main class="flow narrow">
    <h1>"Log a visit"</h1>
    if @choices.recorders.is_empty() {
      <p class="empty">"The lead hasn't added any recorders yet."</p>
    } else {
      <NewVisitForm
        key="{recorder} {turbine}"
        choices={@choices}
        recorder_id={recorder}
        turbine_id={turbine}
      />
    }
  </main>
}

view NewVisitForm(choices: Choices, recorder_id: Str, turbine_id: Str) {
  var draft = Draft<FilledIn>.blank().preset((edit new) => {
    preset_time(edit new, choices)
    if status_of(choices, recorder_id) is some(status) { new.recorder_id.set(status.id) }
    preset_place(edit new, choices, turbine_id)
  })

  live chosen = status_of(choices, @draft.recorder_id.text())
  live place = new_visit_place(@draft, @chosen)
  live clock = farm_clock(choices)

  <form
    class="visit-form"
    edits={edit @draft}
    key="new"
    on.input={begin(edit @draft, @clock)}
    on.submit={
      sent = copy @place.placing
      _ = await Server.visit_form.send(sent.turbine_id, form) catch e {
        @place.note_failure(sent, e)
        fail e
      }
      toasts.show("Your visit has been logged.", kind: :success)
      router.push("/recorders/{sent.recorder_id}")
    }
  >
    // A visit may have to wait for a signal. This keeps its day and time along with its answers.
    <drafts.Autosave name="visit"/>
    <div class="pair">
      <RecorderField id={edit @draft.recorder_id} choices={choices}/>
      <PlaceField
        value={@place.placing.turbine_id else ""}
        on.input={give_place(edit @draft, value)}
        form-part={edit @draft.turbine_id}
        choices={choices}
      />
    </div>
    if @chosen is some(status) { <StatusFacts status={status}/> }
    <TimeFields draft={edit @draft} choices={choices}/>
    <WorkFields
      mic_test={edit @draft.mic_test}
      battery_id={edit @draft.battery_id}
      card_id={edit @draft.card_id}
      is_taken_away={edit @draft.is_taken_away}
      notes={edit @draft.notes}
      is_at_turbine={@place.placing.turbine_id is not none}
      choices={choices}
    />
    <footer><button class="primary">"Log visit"</button></footer>
  </form>
}

fn status_of(choices: Choices, recorder_id: Str) -> Status? {
  choices.recorders.first_where(status => status.id == recorder_id)
}
