// Nothing in the setup is given a name that another of its kind has.
import calls
import ../share/supply_kind { SupplyKind }
import ./indexes { supply_key }
import ./names { key_of }
import ./state { State }

pub type Kind = season | turbine | recorder | supply(SupplyKind)

fn Kind.noun(self) -> Text {
  match self {
    :season => "season"
    :turbine => "turbine"
    :recorder => "recorder"
    :supply(kind) => "type of {kind.noun}"
  }
}

// Call this before the row with this id is saved. A name that's left alone is never refused, since
// an older survey may have it twice.
pub fn check_free(db: State, kind: Kind, id: Str, name: Str) {
  if saved_name(db, kind, id) == name { return }
  if ids_called(db, kind, name).any(other => other != id) {
    fail calls.invalid("There's already a {kind.noun()} called {name}.")
  }
}

fn saved_name(db: State, kind: Kind, id: Str) -> Text? {
  match kind {
    :season => db.seasons.get(id)?.name
    :turbine => db.turbines.get(id)?.name
    :recorder => db.recorders.get(id)?.name
    :supply(_) => db.supplies.get(id)?.name
  }
}

fn ids_called(db: State, kind: Kind, name: Str) -> List<Text> {
  match kind {
    :season => db.seasons.all_with_key(it => it.name, key_of(name)).keys()
    :turbine => db.turbines.all_with_key(it => it.name, key_of(name)).keys()
    :recorder => db.recorders.all_with_key(it => it.name, key_of(name)).keys()
    :supply(of) => db.supplies.all_with_key(it => it.kind_and_name, supply_key(of, name)).keys()
  }
}
