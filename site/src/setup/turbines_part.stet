import calls
import editing { Draft }
import widgets/dialog
import ../../../src/turbines { ListedTurbine }
import ../layout { Field }
import ./parts { Part, Row, SaveOrCancel }

pub view TurbinesPart(all: List<ListedTurbine>) {
  <Part is_empty={all.is_empty()} empty="Add the turbines that the survey has to cover.">
    view rows() {
      for listed in all { <TurbineRow listed={listed}/> }
    }
    view adding() {
      <h2>"Add turbines"</h2>
      <form
        on.submit={
          await Server.turbines.add(form)
          form.reset()
        }
      >
        <Field label="Names" name="names" placeholder="T1, T2, T3" required autocomplete="off"/>
        <small class="muted">"To add several, put commas between them."</small>
        <button class="primary">"Add turbines"</button>
      </form>
    }
  </Part>
}

view TurbineRow(listed: ListedTurbine) {
  live decision = calls.deciding_on(listed)
  var is_editing = false

  <Row
    name={listed.turbine.name}
    detail={listed.turbine.notes}
    on.edit={@is_editing = true}
    on.remove={await Server.turbines.remove(@decision.seen)}
  >
    if @is_editing {
      <TurbineEditor listed={listed} on.close={@is_editing = false}/>
    }
  </Row>
}

view TurbineEditor(listed: ListedTurbine, on.close) {
  var draft = Draft.of(listed.turbine)

  <dialog.Dialog aria-label="Edit turbine" on.close={on.close()}>
    <form
      edits={edit @draft}
      key={listed.id}
      on.submit={
        await Server.turbines.update(listed.id, form)
        on.close()
      }
    >
      <h2>"Edit turbine"</h2>
      <Field label="Name" value={edit @draft.name} required/>
      <Field label="Grid reference, access or habitat" value={edit @draft.notes}/>
      <SaveOrCancel on.cancel={on.close()}/>
    </form>
  </dialog.Dialog>
}
