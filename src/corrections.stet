// Putting a visit right, without erasing what it said.
import calls { Edit, Seen }
import server/backend { Tx, User }
import ./access
import ./records { Correction, Reason, Report, Strike }
import ./state { State }
import ./visits

// The form asks for this, so it only opens for someone who may save it.
export query report_to_correct(user: User, db: State, id: Text) -> Report {
  access.visit(db, user, id, :correct).report
}

export mutation correct(
  user: User,
  edit db: State,
  edit tx: Tx,
  id: Text,
  change: Edit<Report>,
) -> Report {
  var visit = access.visit(db, user, id, :correct)
  earlier = copy visit.report
  report = change.over(earlier)
  if report == earlier { return report }

  // A change of time zone may have left the visit ahead of the clock.
  if report.day != earlier.day or report.time != earlier.time {
    visits.check_has_come(db, tx.now, report)
  }

  visits.check_in_setup(db, report)
  visit.corrections.push(Correction { at: tx.now, earlier })
  visit.report = report
  db.visits.put(id, visit)
  visits.check_one_place(db, report.recorder_id)
  visits.check_one_place(db, earlier.recorder_id)
  report
}

// `seen` is the visit as it was shown, so nobody strikes out a correction that they haven't read.
export mutation strike_out(
  user: User,
  edit db: State,
  edit tx: Tx,
  id: Text,
  seen: Seen<Report>,
  reason: Reason,
) {
  var visit = access.visit(db, user, id, :strike_out)
  seen.check_unchanged(visit.report)
  visit.strike = Strike { by_id: tx.user_id, at: tx.now, reason }
  db.visits.put(id, visit)
  visits.check_one_place(db, visit.report.recorder_id)
}
