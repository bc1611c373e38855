// The form that a surveyor fills in at a turbine.
import editing { Draft }
import icons { Icon }
import router
import widgets/toasts
import ../../../src/forecast { Status }
import ../../../src/records { Report }
import ../../../src/visits { Choices }
import ../layout { Shell }
import ../recorders/status { StatusFacts }
import ./visit_fields { VisitFields }

pub view LogVisitLink(recorder_id: Str = "") {
  <a
    class="button primary"
    href={if recorder_id.is_empty() { "/visits/new" } else { "/visits/new?recorder={recorder_id}" }}
  >
    <Icon name={icons.plus}/>
    "Log a visit"
  </a>
}

view NewVisitScreen(recorder: Text = "") at "/visits/new" in Shell {
  live choices = await Server.visits.choices()

  <title>"Log a visit"</title>
  <main class="flow narrow">
    <h1>"Log a visit"</h1>
    if @choices.recorders.is_empty() {
      <p class="empty">"The lead hasn't added any recorders yet."</p>
    } else {
      <NewVisitForm choices={@choices} first_choice={recorder}/>
    }
  </main>
}

// `first_choice` is the id of the recorder that the form begins with, if there's one.
view NewVisitForm(choices: Choices, first_choice: Str) {
  var draft = Draft<Report>.blank().preset((edit new) => {
    new.day.set(choices.today)
    new.time.set(choices.time_now)
    if status_of(choices, first_choice) is some(status) {
      new.recorder_id.set(status.id)
      new.turbine_id.set(status.turbine_id)
    }
  })

  live chosen = status_of(choices, @draft.recorder_id.text())

  <form
    edits={edit @draft}
    key={first_choice}
    on.submit={
      recorder_id = Text(@draft.recorder_id.text())
      _ = await Server.visits.log(form)
      toasts.show("Your visit has been logged.", kind: :success)
      router.push("/recorders/{recorder_id}")
    }
  >
    if @chosen is some(status) { <StatusFacts status={status}/> }
    <VisitFields
      report={edit @draft}
      choices={choices}
      on.choose_recorder={@draft.turbine_id.set(@chosen?.turbine_id)}
    />
    <footer><button class="primary">"Log visit"</button></footer>
  </form>
}

fn status_of(choices: Choices, recorder_id: Str) -> Status? {
  choices.recorders.first_where(status => status.id == recorder_id)
}
