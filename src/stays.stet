// Moving a stay, which is one recorder's run of visits at a turbine, to the right turbine.
import time
import server/backend { User }
import ./access
import ./logbook
import ./records { Visit }
import ./state { State }

// A visit gains a correction whenever it changes, so this tells even of a change that was undone.
pub data Revision { visit_id: Text, correction_count: Int }

// `refusal` is why this person can't move it to any turbine, if they can't.
pub data Stay {
  recorder: Text,
  turbine: Text,
  first_day: time.Date,
  last_day: time.Date,
  visits: List<Revision>,
  refusal: Text?,
}

// `id` is that of any visit in the stay.
export query to_move(user: User, db: State, id: Text) -> Stay {
  stay = access.stay(db, user, id)
  (first, last) = (stay[0].1.report, stay[stay.size - 1].1.report)
  Stay {
    recorder: access.recorder(db, first.recorder_id).name,
    turbine: logbook.place_name(db, first.turbine_id),
    first_day: first.day,
    last_day: last.day,
    visits: revisions(stay),
    refusal: access.move_refusal(db, user, stay),
  }
}

fn revisions(stay: [(Text, Visit)]) -> List<Revision> {
  stay.map(((visit_id, visit)) => Revision { visit_id, correction_count: visit.corrections.size })
}
