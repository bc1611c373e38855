// Logging a visit from its form, which may have waited on the surveyor's device.
import calls
import time
import server/backend { Now, Tx, User }
import ../share/begun
import ../share/mic_test { MicTest }
import ./farm
import ./records { Notes, Report, SurveyDate }
import ./state { State }
import ./visits

// All that's kept of a visit that hasn't been sent. A device keeps each field by its name, and an
// earlier release kept a plain Report. So a Report's fields aren't nested, and the defaults of the
// others say that the surveyor gave everything.
pub data FilledIn {
  recorder_id: Text,
  day: SurveyDate,
  time: time.TimeOfDay,
  turbine_id: Text?,
  is_taken_away: Bool,
  battery_id: Text?,
  card_id: Text?,
  mic_test: MicTest,
  notes: Notes = "",

  // The surveyor has given no place, so `turbine_id` says nothing.
  follows_recorder: Bool = false,

  // The first entry in any field begins the visit. The form then fills in the day and the time from
  // its clock, unless the surveyor gave them. `known_in` is as for `begun.needs_confirming`.
  is_untouched: Bool = false,
  is_day_from_clock: Bool = false,
  is_time_from_clock: Bool = false,
  known_in: Text? = none,
  is_confirmed: Bool = false,
}

// An `offset` is how far the wind farm's clock is ahead of UTC.
pub data ClockChange { at: Moment, offset: time.Seconds }
pub data Reading { at: Moment, time_zone: Text, offset: time.Seconds, next_change: ClockChange? }

export query clock(_: User, db: State, now: Now) -> Reading {
  zone = farm.zone_of(db.farm)
  Reading {
    at: now,
    time_zone: db.farm.time_zone,
    offset: 1s * zone.offset_at(now).seconds,
    next_change: zone.next_change(now)
      .map(at => ClockChange { at, offset: 1s * zone.offset_at(at).seconds }),
  }
}

// `place` is what "Where" showed. This takes the whole form, and not a Report that's made from it,
// since only then is it sure to be saved once through a reload.
export mutation send(
  user: User,
  edit db: State,
  edit tx: Tx,
  place: Text?,
  visit: FilledIn,
) -> Text {
  is_from_clock = visit.is_day_from_clock or visit.is_time_from_clock
  if begun.needs_confirming(is_from_clock, visit.known_in, db.farm.time_zone)
      and not visit.is_confirmed {
    fail calls.invalid("Check the day and the time, and confirm that they're right.")
  }

  visits.log(user, edit db, edit tx, Report {
    recorder_id: visit.recorder_id,
    day: visit.day,
    time: visit.time,
    turbine_id: place,
    is_taken_away: visit.is_taken_away,
    battery_id: visit.battery_id,
    card_id: visit.card_id,
    mic_test: visit.mic_test,
    notes: visit.notes,
  })
}
