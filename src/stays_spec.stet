// What a move has to do. The claims in stays.stet hold the mutation to this.
part of stays

spec fn is_moved(was: Visit, visit: Visit, turbine_id: Text, now: Moment) -> Bool {
  visit.report == Report { ..was.report, turbine_id }
    and visit.corrections == was.corrections + [Correction { at: now, earlier: was.report }]
    and visit == Visit { ..was, report: visit.report, corrections: visit.corrections }
}

spec fn is_move(before: State, after: State, id: Str, turbine_id: Text, now: Moment) -> Bool {
  identical(after, State { ..before, visits: after.visits }) and every other_id: Text {
    if logbook.share_a_stay(before, id, other_id) {
      before.visits.row(other_id) is some(was)
        and after.visits.row(other_id) is some(visit)
        and is_moved(was, visit, turbine_id, now)
    } else {
      after.visits.row(other_id) == before.visits.row(other_id)
    }
  }
}

// After a move, each night of every recorder has the result and the reason that it had before.
pub proof fn keeps_every_night(
  before: State,
  after: State,
  id: Str,
  turbine_id: Text,
  now: Moment,
  recorder_id: Str,
  night: time.DayNumber,
) {
  require is_move(before, after, id, turbine_id, now)
  claim if logbook.log_of(before, recorder_id) returns was
      and logbook.log_of(after, recorder_id) returns log {
    log.outcome(night) == was.outcome(night)
  }

  logbook.keeps_its_night(before, after, recorder_id, night)
}
