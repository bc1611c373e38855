import calls
import editing { Draft }
import widgets/dialog
import ../../../src/recorders { ListedRecorder }
import ../layout { Field }
import ./parts { Part, Row, SaveOrCancel }

pub view RecordersPart(all: List<ListedRecorder>) {
  <Part
    is_empty={all.is_empty()}
    empty="Add your recorders, by the names that are on their labels."
  >
    view rows() {
      for listed in all { <RecorderRow listed={listed}/> }
    }
    view adding() {
      <h2>"Add recorders"</h2>
      <form
        on.submit={
          await Server.recorders.add(form)
          form.reset()
        }
      >
        <Field label="Names" name="names" placeholder="R1, R2, R3" required autocomplete="off"/>
        <small class="muted">"To add several, put commas between them."</small>
        <button class="primary">"Add recorders"</button>
      </form>
    }
  </Part>
}

view RecorderRow(listed: ListedRecorder) {
  live decision = calls.deciding_on(listed)
  var is_editing = false

  <Row
    name={listed.recorder.name}
    detail={listed.recorder.notes}
    on.edit={@is_editing = true}
    on.remove={await Server.recorders.remove(@decision.seen)}
  >
    if @is_editing {
      <RecorderEditor listed={listed} on.close={@is_editing = false}/>
    }
  </Row>
}

view RecorderEditor(listed: ListedRecorder, on.close) {
  var draft = Draft.of(listed.recorder)

  <dialog.Dialog aria-label="Edit recorder" on.close={on.close()}>
    <form
      edits={edit @draft}
      key={listed.id}
      on.submit={
        await Server.recorders.update(listed.id, form)
        on.close()
      }
    >
      <h2>"Edit recorder"</h2>
      <Field label="Name" value={edit @draft.name} required/>
      <Field label="Model or serial number" value={edit @draft.notes}/>
      <SaveOrCancel on.cancel={on.close()}/>
    </form>
  </dialog.Dialog>
}
