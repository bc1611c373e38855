// Putting a visit right, without erasing what it said.
import calls { Edit }
import server/backend { Tx, User }
import ./access
import ./records { Correction, Report }
import ./state { State }
import ./visits

// The form asks for this, so it only opens for someone who may save it.
export query report_to_correct(user: User, db: State, id: Text) -> Report {
  access.visit(db, user, id, :correct).report
}

export mutation correct(
  user: User,
  edit db: State,
  edit tx: Tx,
  id: Text,
  change: Edit<Report>,
) -> Report {
  var visit = access.visit(db, user, id, :correct)
  earlier = copy visit.report
  report = change.over(earlier)
  if report == earlier { return report }

  visits.check_report(db, tx.now, report)
  visit.corrections.push(Correction { at: tx.now, earlier })
  visit.report = report
  db.visits.put(id, visit)
  visits.check_one_place(db, report.recorder_id)
  visits.check_one_place(db, earlier.recorder_id)
  report
}
