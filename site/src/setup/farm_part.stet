import editing { Draft }
import widgets/toasts
import ../../../src/farm
import ../../../src/records { Farm }
import ../layout { Field }

pub view FarmPart(saved: Farm, time_zones: List<Text>) {
  var draft = Draft.of(saved)

  <form
    class="card farm"
    edits={edit @draft}
    key="farm"
    on.submit={
      await Server.farm.update(form)
      toasts.show("Saved.", kind: :success)
    }
  >
    <Field label="Name" value={edit @draft.name} required/>
    <label>
      "Time zone"
      <select value={edit @draft.time_zone}>
        for name in time_zones { <option value={name}>{name}</option> }
      </select>
      <small>"This decides which night is tonight, wherever the reader is."</small>
    </label>
    <div class="pair">
      <Field label="Dusk" type="time" value={edit @draft.dusk} required/>
      <Field label="Dawn" type="time" value={edit @draft.dawn} required/>
    </div>
    <small class="muted">
      "A recorder that's visited between these can't cover that night. They serve the whole year, and changing them works out past nights again."
    </small>
    <footer><button class="primary">"Save"</button></footer>
  </form>
}
