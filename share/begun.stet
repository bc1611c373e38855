// Whether a surveyor has to confirm a new visit's day and time. `is_from_clock` says that the form
// filled in at least one of them, and `known_in` is the time zone in which it could tell the time,
// if it could.
pub fn needs_confirming(is_from_clock: Bool, known_in: Text?, time_zone: Str) -> Bool {
  is_from_clock and known_in != time_zone
}
