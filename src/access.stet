// Who may do what. Everyone who is signed in may read the whole survey, and the exports that set it
// up take `Staff`, which only a lead can be. A mutation gets the row that it changes from here.
import calls
import ./records { Recorder, Season, Supply, Turbine }
import ./state { State }

pub fn season(db: State, id: Str) -> Season {
  db.seasons.get(id) else fail calls.not_found("That season has been removed.")
}

pub fn turbine(db: State, id: Str) -> Turbine {
  db.turbines.get(id) else fail calls.not_found("That turbine has been removed.")
}

pub fn recorder(db: State, id: Str) -> Recorder {
  db.recorders.get(id) else fail calls.not_found("That recorder has been removed.")
}

pub fn supply(db: State, id: Str) -> Supply {
  db.supplies.get(id) else fail calls.not_found("That type of battery or card has been removed.")
}

// The log is the survey's evidence, so whatever it names has to stay.
pub fn check_unused(name: Str, visit_count: Int) {
  if visit_count > 0 {
    fail calls.invalid("{name} is in the visit log, so it can't be removed.")
  }
}
