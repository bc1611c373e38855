// The lead's list of recorders.
import calls { Edit, Seen }
import extra/text_order
import server/backend { Staff, Tx }
import ./access
import ./name_list { NameList, Named }
import ./records { Recorder }
import ./setup_names
import ./state { State }

pub data ListedRecorder { key id: Text, recorder: Recorder }

pub fn in_order(db: State) -> List<ListedRecorder> {
  claim result.size == db.recorders.size()
  claim every (id, recorder) in db.recorders.entries() {
    result.has(ListedRecorder { id, recorder })
  }

  var all = db.recorders.all().to_list().map(((id, recorder)) => ListedRecorder { id, recorder })
  text_order.sort_by(edit all, listed => listed.recorder.name)
  all
}

export query list(_: Staff, db: State) -> List<ListedRecorder> { in_order(db) }

export mutation add(_: Staff, edit db: State, edit tx: Tx, names: NameList) {
  for name in name_list.split(names) { save(edit db, tx.new_id(), Recorder { name }) }
}

export mutation update(_: Staff, edit db: State, id: Text, change: Edit<Named>) -> Named {
  saved = access.recorder(db, id)
  named = change.over(Named { name: saved.name, notes: saved.notes })
  save(edit db, id, Recorder { name: named.name, notes: named.notes })
  named
}

// allow(mass-assignment): what was seen is only compared.
export mutation remove(_: Staff, edit db: State, seen: Seen<ListedRecorder>) {
  id = seen.value.id
  seen.check_unchanged(ListedRecorder { id, recorder: access.recorder(db, id) })
  access.check_unused(seen.value.recorder.name, db.visits.count_by(it => it.recorder, id))
  if db.findings.count_by(it => it.recorder, id) > 0 {
    fail calls.invalid("A finding names {seen.value.recorder.name}, so it can't be removed.")
  }

  db.recorders.remove(id)
  db.removed.insert(id, seen.value.recorder.name)
}

pub fn save(edit db: State, id: Str, recorder: Recorder) {
  setup_names.check_free(db, :recorder, id, recorder.name)
  db.recorders.put(id, recorder)
}
