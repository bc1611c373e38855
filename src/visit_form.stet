// Logging a visit from its form, which may have waited on the surveyor's device.
import calls
import time
import server/backend { Now, Tx, User }
import ../share/mic_test { MicTest }
import ../share/time_source { TimeSource }
import ./farm
import ./records { Notes, Report, SurveyDate }
import ./state { State }
import ./visits

// All that's kept of a visit that hasn't been sent. A device keeps each field by its name, so
// renaming or nesting one would lose it from the visits that are waiting. An earlier release kept
// a plain Report, so the defaults of the other fields say that the surveyor gave everything.
pub data FilledIn {
  recorder_id: Text,
  day: SurveyDate,
  time: time.TimeOfDay,
  turbine_id: Text?,
  is_taken_away: Bool,
  battery_id: Text?,
  card_id: Text?,
  mic_test: MicTest,
  notes: Notes = "",

  // The surveyor has given no place, so `turbine_id` says nothing.
  follows_recorder: Bool = false,

  // Nothing has been entered, so the visit hasn't been begun.
  is_untouched: Bool = false,

  // These three are a TimeSource.
  is_day_from_clock: Bool = false,
  is_time_from_clock: Bool = false,
  known_in: Text? = none,

  // The surveyor has ticked "The day and time are right".
  is_confirmed: Bool = false,
}

// An `offset` is how far the wind farm's clock is ahead of UTC.
pub data ClockChange { at: Moment, offset: time.Seconds }
pub data Reading { at: Moment, time_zone: Text, offset: time.Seconds, next_change: ClockChange? }

export query clock(_: User, db: State, now: Now) -> Reading {
  zone = farm.zone_of(db.farm)
  Reading {
    at: now,
    time_zone: db.farm.time_zone,
    offset: 1s * zone.offset_at(now).seconds,
    next_change: zone.next_change(now)
      .map(at => ClockChange { at, offset: 1s * zone.offset_at(at).seconds }),
  }
}

// `place` is what "Where" showed. This takes the whole form, and not a Report that's made from it,
// since only then is it sure to be saved once through a reload.
export mutation send(
  user: User,
  edit db: State,
  edit tx: Tx,
  place: Text?,
  visit: FilledIn,
) -> Text {
  source = TimeSource.of(visit.is_day_from_clock, visit.is_time_from_clock, visit.known_in)
  if source.needs_confirming(db.farm.time_zone) and not visit.is_confirmed {
    fail calls.invalid("Check the day and the time, and confirm that they're right.")
  }

  visits.log(user, edit db, edit tx, Report {
    recorder_id: visit.recorder_id,
    day: visit.day,
    time: visit.time,
    turbine_id: place,
    is_taken_away: visit.is_taken_away,
    battery_id: visit.battery_id,
    card_id: visit.card_id,
    mic_test: visit.mic_test,
    notes: visit.notes,
  })
}
