// What a move has to do. The claims in stays.stet hold the mutation to this.
part of stays

spec fn is_moved(was: Visit, visit: Visit, turbine_id: Text, now: Moment) -> Bool {
  visit.report == Report { ..was.report, turbine_id }
    and visit.corrections == was.corrections + [Correction { at: now, earlier: was.report }]
    and visit == Visit { ..was, report: visit.report, corrections: visit.corrections }
}

spec fn is_move(before: State, after: State, id: Str, turbine_id: Text, now: Moment) -> Bool {
  identical(after, State { ..before, visits: after.visits }) and every other_id: Text {
    if logbook.share_a_stay(before, id, other_id) {
      before.visits.row(other_id) is some(was)
        and after.visits.row(other_id) is some(visit)
        and is_moved(was, visit, turbine_id, now)
    } else {
      after.visits.row(other_id) == before.visits.row(other_id)
    }
  }
}
