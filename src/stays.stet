// Moving a stay, which is one recorder's run of visits at a turbine, to the right turbine.
part stays_spec

import calls { Seen }
import time
import server/backend { Tx, User }
import ./access
import ./logbook
import ./records { Correction, Report, Visit }
import ./shown_names
import ./state { State }
import ./visits

// A visit gains a correction whenever it changes, so this tells even of a change that was undone.
pub data Revision { visit_id: Text, correction_count: Int }

// `refusal` is why this person can't move it to any turbine, if they can't.
pub data Stay {
  recorder: Text,
  turbine: Text,
  first_day: time.Date,
  last_day: time.Date,
  visits: List<Revision>,
  refusal: Text?,
}

// `id` is that of any visit in the stay.
export query to_move(user: User, db: State, id: Text) -> Stay {
  stay = access.stay(db, user, id)
  (first, last) = (stay[0].1.report, stay[stay.size - 1].1.report)
  Stay {
    recorder: access.recorder(db, first.recorder_id).name,
    turbine: shown_names.place(db, first.turbine_id),
    first_day: first.day,
    last_day: last.day,
    visits: revisions(stay),
    refusal: access.move_refusal(db, user, stay),
  }
}

// `seen` is the stay's visits as they were shown, so nobody moves one that they didn't know of.
export mutation move(
  user: User,
  edit db: State,
  edit tx: Tx,
  id: Text,
  seen: Seen<List<Revision>>,
  turbine_id: Text,
) {
  // The whole stay moves, and nothing else changes.
  claim if succeeds { is_move(old db, db, id, turbine_id, tx.now) }

  // The visit that it was asked from ends up at another turbine, which is in the setup.
  claim if succeeds {
    db.turbines.has(turbine_id)
      and db.visits.row(id)?.report.turbine_id == turbine_id
      and (old db).visits.row(id)?.report.turbine_id != turbine_id
  }

  stay = access.stay(db, user, id)
  if access.move_refusal(db, user, stay) is some(reason) { fail calls.forbidden(reason) }
  seen.check_unchanged(
    revisions(stay),
    message: "This stay has changed since it was shown, so it wasn't moved. Check it, and try again.",
  )

  name = access.turbine(db, turbine_id).name
  if stay[0].1.report.turbine_id == turbine_id {
    fail calls.invalid("This stay is already at {name}.", field: "turbine_id")
  }

  for done, (visit_id, visit) in stay {
    invariant every (moved_id, was) in stay[..done] {
      db.visits.row(moved_id) is some(now) and is_moved(was, now, turbine_id, tx.now)
    }

    invariant every other_id: Text {
      logbook.share_a_stay(old db, id, other_id)
        or db.visits.row(other_id) == (old db).visits.row(other_id)
    }

    report = Report { ..visit.report, turbine_id }
    visits.check_in_setup(db, report)
    corrections = visit.corrections + [Correction { at: tx.now, earlier: visit.report }]
    db.visits.put(visit_id, Visit { ..visit, report, corrections })
  }

  visits.check_one_place(db, stay[0].1.report.recorder_id)
}

fn revisions(stay: [(Text, Visit)]) -> List<Revision> {
  stay.map(((visit_id, visit)) => Revision { visit_id, correction_count: visit.corrections.size })
}
