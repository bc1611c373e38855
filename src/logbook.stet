// Reads the saved visits in the order that they happened.
import ./records { Report, Visit }
import ./state { State }
import ./whereabouts { Clash }

// One recorder's visits, with their ids. Those at the same minute come as they were logged.
pub fn visits_to(db: State, recorder_id: Str) -> List<(Text, Visit)> {
  as_logged = db.visits.all_with_key(it => it.recorder, recorder_id).to_list()
  as_logged.sorted_by(((_, visit)) => (visit.report.day, visit.report.time))
}

pub fn reports_on(db: State, recorder_id: Str) -> List<Report> {
  visits_to(db, recorder_id).map(((_, visit)) => visit.report)
}

pub fn clash(db: State, recorder_id: Str) -> Clash? {
  whereabouts.first_clash(reports_on(db, recorder_id))
}
