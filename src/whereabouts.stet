// A recorder that's left at a turbine stands there until a visit takes it away. A visit to it
// anywhere else before then would put it in two places at once.
import ./records { Report }

// The turbine where this visit left the recorder, if it left it at one.
pub fn left_at(report: Report) -> Text? {
  claim result == (if report.is_taken_away { none } else { report.turbine_id })

  if report.is_taken_away { return none }
  report.turbine_id
}

// One visit left the recorder at a turbine, and the next found it somewhere else.
pub data Clash { left: Report, found: Report }

// `reports` are one recorder's, in the order that they happened.
pub fn first_clash(reports: [Report]) -> Clash? {
  claim (result is none) == every i in 1..reports.size { can_follow(reports[i - 1], reports[i]) }

  for i in 1..reports.size {
    (left, found) = (reports[i - 1], reports[i])
    if left_at(left) is some(turbine_id) and found.turbine_id != turbine_id {
      return Clash { left, found }
    }
  }

  none
}

spec fn can_follow(earlier: Report, later: Report) -> Bool {
  earlier.turbine_id is none or earlier.is_taken_away or later.turbine_id == earlier.turbine_id
}

// The first and the last visit of the stay that has the one at `at`. One at base is in no stay.
pub fn stay_around(reports: [Report], at: Size) -> (Size, Size)? {
  require at < reports.size
  claim (result is none) == (reports[at].turbine_id is none)
  claim if result is some((first, last)) {
    first <= at <= last < reports.size
      and (every i in first..=last { reports[i].turbine_id == reports[at].turbine_id })
      and (every i in first..last { not reports[i].is_taken_away })
      and (first == 0 or not carries_on(reports[first - 1], reports[first]))
      and (last + 1 == reports.size or not carries_on(reports[last], reports[last + 1]))
  }

  turbine_id = try reports[at].turbine_id
  var first = at, last = at
  while first > 0 and left_at(reports[first - 1]) == turbine_id { first -= 1 }
  while not reports[last].is_taken_away and reports.get(last + 1)?.turbine_id == turbine_id {
    last += 1
  }

  (first, last)
}

spec fn carries_on(earlier: Report, later: Report) -> Bool {
  not earlier.is_taken_away and later.turbine_id == earlier.turbine_id
}

// However many visits come between, a recorder that was left at one turbine had been taken away
// from it before it was seen anywhere else.
pub proof fn is_never_in_two_places(reports: [Report], left: Int, found: Int) {
  require first_clash(reports) is none and 0 <= left < found < reports.size
  require reports[left].turbine_id is not none
  require reports[found].turbine_id != reports[left].turbine_id
  decreases found - left
  claim any i in left..found {
    reports[i].is_taken_away and reports[i].turbine_id == reports[left].turbine_id
  }

  if not reports[left].is_taken_away { is_never_in_two_places(reports, left + 1, found) }
}
