// Where a new visit's day and time came from, and whether the surveyor has to confirm them. The
// form asks them to, and the server refuses the visit until they have.

pub type TimeSource =
  | surveyor                // They gave both the day and the time.
  | clock(time_zone: Text)  // The form gave one or both, and was sure of the time in this zone.
  | guess                   // The form gave one or both, and couldn't be sure.

// An unsent visit keeps its source as these three fields. `known_in` is the wind farm's time zone
// as the form knew it when the visit was begun, or none if the form wasn't sure of the time.
pub fn TimeSource.of(
  is_day_from_clock: Bool,
  is_time_from_clock: Bool,
  known_in: Text?,
) -> TimeSource {
  if not is_day_from_clock and not is_time_from_clock { return :surveyor }
  if known_in is some(time_zone) { :clock(time_zone) } else { :guess }
}

// `time_zone` is the wind farm's now, which a lead may have changed since the visit was begun.
pub fn TimeSource.needs_confirming(self, time_zone: Str) -> Bool {
  match self {
    :surveyor => false
    :clock(told_in) => told_in != time_zone
    :guess => true
  }
}
