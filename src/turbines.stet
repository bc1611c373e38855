// The lead's list of turbines.
import calls { Edit, Seen }
import extra/text_order
import server/backend { Staff, Tx }
import ./access
import ./name_list { NameList, Named }
import ./records { Turbine }
import ./setup_names
import ./state { State }

pub data ListedTurbine { key id: Text, turbine: Turbine }

pub fn in_order(db: State) -> List<ListedTurbine> {
  claim result.size == db.turbines.size()
  claim every (id, turbine) in db.turbines.entries() { result.has(ListedTurbine { id, turbine }) }

  var all = db.turbines.all().to_list().map(((id, turbine)) => ListedTurbine { id, turbine })
  text_order.sort_by(edit all, listed => listed.turbine.name)
  all
}

export query list(_: Staff, db: State) -> List<ListedTurbine> { in_order(db) }

export mutation add(_: Staff, edit db: State, edit tx: Tx, names: NameList) {
  for name in name_list.split(names) { save(edit db, tx.new_id(), Turbine { name }) }
}

export mutation update(_: Staff, edit db: State, id: Text, change: Edit<Named>) -> Named {
  saved = access.turbine(db, id)
  named = change.over(Named { name: saved.name, notes: saved.notes })
  save(edit db, id, Turbine { name: named.name, notes: named.notes })
  named
}

// allow(mass-assignment): what was seen is only compared.
export mutation remove(_: Staff, edit db: State, seen: Seen<ListedTurbine>) {
  id = seen.value.id
  seen.check_unchanged(ListedTurbine { id, turbine: access.turbine(db, id) })
  access.check_unused(seen.value.turbine.name, db.visits.count_by(it => it.turbine, id))
  db.turbines.remove(id)
  db.removed.insert(id, seen.value.turbine.name)
}

pub fn save(edit db: State, id: Str, turbine: Turbine) {
  setup_names.check_free(db, :turbine, id, turbine.name)
  db.turbines.put(id, turbine)
}
