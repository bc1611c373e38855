// What the screens call the things that a visit names. One that's only in a visit's earlier wording
// may since have been removed from the setup.
import ./state { State }

pub fn place(db: State, turbine_id: Text?) -> Text {
  id = turbine_id else return "Base"
  db.turbines.get(id)?.name else removed(db, id, "A turbine")
}

pub fn recorder(db: State, id: Str) -> Text {
  db.recorders.get(id)?.name else removed(db, id, "A recorder")
}

// This is blank if none was fitted.
pub fn supply(db: State, supply_id: Text?) -> Text {
  id = supply_id else return ""
  db.supplies.get(id)?.name else removed(db, id, "supply")
}

// Earlier releases didn't keep the names of what was removed, so those are only known by their
// kind.
fn removed(db: State, id: Str, kind: Str) -> Text { "{db.removed.get(id) else kind} (removed)" }
