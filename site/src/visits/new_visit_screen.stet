// The form that a surveyor fills in at a turbine.
import drafts
import editing { Draft }
import icons { Icon }
import router
import widgets/toasts
import ../../../src/forecast { Status }
import ../../../src/records { Report }
import ../../../src/visits { Choices }
import ../layout { Shell }
import ../recorders/status { StatusFacts }
import ./visit_fields { VisitFields }

// The ids are of the recorder and the turbine that the form begins with, if any.
pub view LogVisitLink(recorder_id: Str = "", turbine_id: Str = "") {
  <a class="button primary" href="/visits/new?recorder={recorder_id}&turbine={turbine_id}">
    <Icon name={icons.plus}/>
    "Log a visit"
  </a>
}

view NewVisitScreen(recorder: Text = "", turbine: Text = "") at "/visits/new" in Shell {
  live choices = await Server.visits.choices()

  <title>"Log a visit"</title>
  <main class="flow narrow">
    <h1>"Log a visit"</h1>
    if @choices.recorders.is_empty() {
      <p class="empty">"The lead hasn't added any recorders yet."</p>
    } else {
      <NewVisitForm
        key="{recorder} {turbine}"
        choices={@choices}
        recorder_id={recorder}
        turbine_id={turbine}
      />
    }
  </main>
}

view NewVisitForm(choices: Choices, recorder_id: Str, turbine_id: Str) {
  var draft = Draft<Report>.blank().preset((edit new) => {
    new.day.set(choices.today)
    new.time.set(choices.time_now)
    if status_of(choices, recorder_id) is some(status) { new.recorder_id.set(status.id) }
    new.turbine_id.set(
      choices.turbines.first_where(it => it.id == turbine_id)?.id
        else status_of(choices, recorder_id)?.turbine_id
    )
  })

  // What the form itself has put in "Where", which is "" for base. It's none once the surveyor has
  // given a place, in that field or by coming from a turbine's screen.
  var suggested: Text? = if turbine_id.is_empty() {
    status_of(choices, recorder_id)?.turbine_id else ""
  } else {
    none
  }

  live chosen = status_of(choices, @draft.recorder_id.text())

  // A place that the surveyor gave has to reach the server, which refuses it if the recorder is
  // still standing somewhere else.
  fn suggest_place() {
    if @suggested != @draft.turbine_id.text() { return }
    @draft.turbine_id.set(@chosen?.turbine_id)
    @suggested = @chosen?.turbine_id else ""
  }

  <form
    class="visit-form"
    edits={edit @draft}
    key="new"
    on.submit={
      visited_id = Text(@draft.recorder_id.text())
      _ = await Server.visits.log(form)
      toasts.show("Your visit has been logged.", kind: :success)
      router.push("/recorders/{visited_id}")
    }
  >
    // A visit may have to wait for a signal. This keeps its day and time along with its answers.
    <drafts.Autosave name="visit"/>
    <VisitFields
      report={edit @draft}
      choices={choices}
      on.choose_recorder={suggest_place()}
      on.choose_place={@suggested = none}
    >
      if @chosen is some(status) { <StatusFacts status={status}/> }
    </VisitFields>
    <footer><button class="primary">"Log visit"</button></footer>
  </form>
}

fn status_of(choices: Choices, recorder_id: Str) -> Status? {
  choices.recorders.first_where(status => status.id == recorder_id)
}
