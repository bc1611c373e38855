// The turbines and the recorders. Each is just a name and some notes, and they're added several at
// a time.
import calls { Seen }
import editing { Draft }
import widgets/dialog
import ../../../src/name_list { Named }
import ../../../src/recorders { ListedRecorder }
import ../../../src/turbines { ListedTurbine }
import ../layout { Field }
import ./parts { Part, Row, SaveOrCancel }

table Kind | examples: Str | notes_label: Str {
  turbine  | "T1, T2, T3"  | "Grid reference, access or habitat"
  recorder | "R1, R2, R3"  | "Model or serial number"
}

table Kind.empty(self) -> Str {
  :turbine  => "Add the turbines that the survey has to cover."
  :recorder => "Add your recorders, by the names that are on their labels."
}

pub view TurbinesPart(all: List<ListedTurbine>) {
  <NamedPart kind={:turbine} is_empty={all.is_empty()}>
    for listed in all {
      <NamedRow
        kind={:turbine}
        listed={listed}
        id={listed.id}
        saved={Named { name: listed.turbine.name, notes: listed.turbine.notes }}
        on.remove={await Server.turbines.remove(value)}
      />
    }
  </NamedPart>
}

pub view RecordersPart(all: List<ListedRecorder>) {
  <NamedPart kind={:recorder} is_empty={all.is_empty()}>
    for listed in all {
      <NamedRow
        kind={:recorder}
        listed={listed}
        id={listed.id}
        saved={Named { name: listed.recorder.name, notes: listed.recorder.notes }}
        on.remove={await Server.recorders.remove(value)}
      />
    }
  </NamedPart>
}

view NamedPart(kind: Kind, is_empty: Bool, children: view()) {
  <Part is_empty={is_empty} empty={kind.empty()}>
    view rows() { children() }
    view adding() {
      <h2>"Add {kind.name}s"</h2>
      <form
        on.submit={
          match kind {
            :turbine => await Server.turbines.add(form)
            :recorder => await Server.recorders.add(form)
          }

          form.reset()
        }
      >
        <Field label="Names" name="names" placeholder={kind.examples} required autocomplete="off"/>
        <small class="muted">"To add several, put commas between them."</small>
        <button class="primary">"Add {kind.name}s"</button>
      </form>
    }
  </Part>
}

view NamedRow<T: Copy + Owned + Equal>(
  kind: Kind,
  listed: T,
  id: Str,
  saved: Named,
  on.remove: Seen<T>,
) {
  <Row listed={listed} name={saved.name} detail={saved.notes} on.remove={await on.remove(value)}>
    view editor(it) {
      <NamedEditor kind={kind} id={id} saved={saved} on.close={it.close()}/>
    }
  </Row>
}

view NamedEditor(kind: Kind, id: Str, saved: Named, on.close) {
  var draft = Draft.of(saved)

  <dialog.Dialog aria-label="Edit {kind.name}" on.close={on.close()}>
    <form
      edits={edit @draft}
      key={id}
      on.submit={
        match kind {
          :turbine => await Server.turbines.update(id, form)
          :recorder => await Server.recorders.update(id, form)
        }

        on.close()
      }
    >
      <h2>"Edit {kind.name}"</h2>
      <Field label="Name" value={edit @draft.name} required/>
      <Field label={kind.notes_label} value={edit @draft.notes}/>
      <SaveOrCancel on.cancel={on.close()}/>
    </form>
  </dialog.Dialog>
}
