// Logging a visit from its form, which may have waited on the surveyor's device.
import time
import server/backend { Tx, User }
import ../share/mic_test { MicTest }
import ./records { Notes, Report, SurveyDate }
import ./state { State }
import ./visits

// All that's kept of a visit that hasn't been sent. A device keeps each field by its name, and an
// earlier release kept a plain Report. So a Report's fields aren't nested, and the defaults of the
// others say that the surveyor gave everything.
pub data FilledIn {
  recorder_id: Text,
  day: SurveyDate,
  time: time.TimeOfDay,
  turbine_id: Text?,
  is_taken_away: Bool,
  battery_id: Text?,
  card_id: Text?,
  mic_test: MicTest,
  notes: Notes = "",

  // The surveyor has given no place, so `turbine_id` says nothing.
  follows_recorder: Bool = false,
}

// `place` is what "Where" showed. This takes the whole form, and not a Report that's made from it,
// since only then is it sure to be saved once through a reload.
export mutation send(
  user: User,
  edit db: State,
  edit tx: Tx,
  place: Text?,
  visit: FilledIn,
) -> Text {
  visits.log(user, edit db, edit tx, Report {
    recorder_id: visit.recorder_id,
    day: visit.day,
    time: visit.time,
    turbine_id: place,
    is_taken_away: visit.is_taken_away,
    battery_id: visit.battery_id,
    card_id: visit.card_id,
    mic_test: visit.mic_test,
    notes: visit.notes,
  })
}
