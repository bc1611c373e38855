// The form for what a recorder's card really held.
import editing { Draft }
import icons { Icon }
import widgets/dialog
import widgets/toasts
import ../../../share/cause { Cause }
import ../../../src/findings
import ../../../src/records { Loss }
import ../layout { Field }

pub view RecordFindingButton(recorder_id: Text, name: Str) {
  var is_open = false

  <button on.click={@is_open = true}><Icon name={icons.file_search}/>"Record a finding"</button>
  if @is_open {
    <FindingDialog recorder_id={recorder_id} name={name} on.close={@is_open = false}/>
  }
}

view FindingDialog(recorder_id: Text, name: Str, on.close) {
  var draft = Draft<Loss>.blank()
  live is_something_else = @draft.cause.value() is some(:other)

  <dialog.Dialog aria-label="Record a finding about {name}" on.close={on.close()}>
    <form
      edits={edit @draft}
      key={recorder_id}
      on.submit={
        _ = await Server.findings.record(recorder_id, form)
        toasts.show("Your finding has been recorded.", kind: :success)
        on.close()
      }
    >
      <h2>"Record a finding about {name}"</h2>
      <p>"It can't be corrected later, but you or a lead can strike it out."</p>
      <fieldset class="tiles">
        <legend>"Cause"</legend>
        for cause in Cause.all {
          <label>
            // A last night that's been typed would be sent, even once its field has gone.
            <input
              type="radio"
              name="cause"
              value={cause.name}
              checked={edit @draft.cause}
              on.change={@draft.last_night.set(none)}
              required
            />
            {cause.title}
          </label>
        }
      </fieldset>
      <div class="pair">
        <Field label="First night missed" type="date" value={edit @draft.first_night} required/>
        if @is_something_else {
          <Field label="Last night missed" type="date" value={edit @draft.last_night}/>
        }
      </div>
      <small class="muted">
        "A night has the date of its evening."
        if @is_something_else {
          " With no last night, the recorder is out of action until its next visit on a later day."
        }
      </small>
      <div>
        <label>
          "Note"
          <textarea rows="2" value={edit @draft.note} required={@is_something_else}></textarea>
        </label>
      </div>
      <footer>
        <button type="button" on.click={on.close()}>"Cancel"</button>
        <button class="primary">"Record finding"</button>
      </footer>
    </form>
  </dialog.Dialog>
}
