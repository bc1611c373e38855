// How the saved visits are to be read. The claims in logbook.stet hold the code to this.
part of logbook

spec fn counts_for(visit: Visit, recorder_id: Str) -> Bool {
  visit.report.recorder_id == recorder_id and visit.strike is none
}

spec fn are_saved(db: State, recorder_id: Str, visits: [(Text, Visit)]) -> Bool {
  every (id, visit) in visits {
    db.visits.row(id) == visit and visit.report.recorder_id == recorder_id
  }
}

// Ids go up as visits are logged, so they settle a tie. No visit can come twice.
spec fn comes_before(first: (Text, Visit), second: (Text, Visit)) -> Bool {
  (a, b) = (first.1.report, second.1.report)
  if a.day != b.day { return a.day < b.day }
  if a.time.hour != b.time.hour { return a.time.hour < b.time.hour }
  if a.time.minute != b.time.minute { return a.time.minute < b.time.minute }
  first.0 < second.0
}

spec fn are_in_order(visits: [(Text, Visit)]) -> Bool {
  every j in 0..visits.size {
    every i in 0..j { comes_before(visits[i], visits[j]) }
  }
}

spec fn says_the_same(db: State, entry: Entry, report: Report) -> Bool {
  entry.day == report.day.day_number()
    and (entry.daylight == :after_dusk) == is_during(db.farm, report, entry.day)
    and (entry.daylight == :before_dawn) == is_during(db.farm, report, entry.day - 1)
    and entry.left_at == (if report.is_taken_away { none } else { report.turbine_id })
    and is_life_of(db, report.battery_id, entry.battery)
    and is_life_of(db, report.card_id, entry.card)
    and entry.mic_test == report.mic_test
}

spec fn is_life_of(db: State, supply_id: Text?, life: Size?) -> Bool {
  id = supply_id else return life is none
  life is some(nights) and db.supplies.row(id) is some(supply) and supply.nights == nights
}

// The store's rule is that there's no clash. This is what that means for any two saved visits: a
// recorder was taken away from a turbine before it was seen anywhere else.
pub proof fn is_collected_between(db: State, left: (Text, Visit), found: (Text, Visit)) {
  spec recorder_id = left.1.report.recorder_id
  spec turbine_id = left.1.report.turbine_id

  require clash(db, recorder_id) is none and are_saved(db, recorder_id, [left, found])
  require left.1.strike is none and found.1.strike is none and comes_before(left, found)
  require turbine_id is not none and found.1.report.turbine_id != turbine_id

  claim any between in visits_that_count(db, recorder_id) {
    between.1.report.is_taken_away
      and between.1.report.turbine_id == turbine_id
      and not comes_before(between, left)
      and comes_before(between, found)
  }

  visits = visits_that_count(db, recorder_id)
  if visits.find(left) is some(i) and visits.find(found) is some(j) {
    whereabouts.is_never_in_two_places(reports_on(db, recorder_id), i, j)
  }
}

// The visit was made after that night's dusk, and before its dawn.
spec fn is_during(farm: Farm, report: Report, night: Int) -> Bool {
  minutes = ((report.day.day_number() - night) * 24 + report.time.hour) * 60 + report.time.minute
  farm.dusk.hour * 60 + farm.dusk.minute < minutes < (24 + farm.dawn.hour) * 60 + farm.dawn.minute
}

// A recorder never covers a night during which it was visited, and no test is awaited for it.
pub proof fn never_covers_a_visited_night(
  db: State,
  id: Text,
  visit: Visit,
  night: time.DayNumber,
) {
  require db.visits.row(id) == visit and visit.strike is none
  require is_during(db.farm, visit.report, night)
  claim log_of(db, visit.report.recorder_id).outcome(night) is not :covered | :untested
}

// Nothing else disturbs a night: not a visit by day, to another recorder, or that's struck out.
pub proof fn is_only_disturbed_by_a_visit(db: State, recorder_id: Text, night: time.DayNumber) {
  require log_of(db, recorder_id).is_disturbed(night)
  claim any id: Text {
    db.visits.row(id) is some(visit)
      and counts_for(visit, recorder_id)
      and is_during(db.farm, visit.report, night)
  }
}

// ## Stays

// Both visits count, they're to one recorder at one turbine, and from the earlier up to the later
// nobody took it away or saw it anywhere else.
pub spec fn share_a_stay(db: State, one_id: Str, other_id: Str) -> Bool {
  (some(one), some(other)) = (db.visits.row(one_id), db.visits.row(other_id)) else return false
  (recorder_id, turbine_id) = (one.report.recorder_id, one.report.turbine_id)
  counts_for(one, recorder_id)
    and counts_for(other, recorder_id)
    and turbine_id is not none
    and other.report.turbine_id == turbine_id
    and every id: Text {
      if db.visits.row(id) is some(visit)
          and counts_for(visit, recorder_id)
          and comes_before((id, visit), (one_id, one))
            != comes_before((id, visit), (other_id, other)) {
        not visit.report.is_taken_away and visit.report.turbine_id == turbine_id
      }
    }
}

pub spec fn is_stay_with(db: State, visit_id: Str, visits: [(Text, Visit)]) -> Bool {
  are_in_order(visits)
    and (every (id, visit) in visits {
      db.visits.row(id) == visit and share_a_stay(db, visit_id, id)
    })
    and every id: Text {
      if db.visits.row(id) is some(visit) and share_a_stay(db, visit_id, id) {
        visits.has((id, visit))
      }
    }
}

spec fn are_all_that_count(db: State, recorder_id: Str, visits: [(Text, Visit)]) -> Bool {
  are_saved(db, recorder_id, visits)
    and are_in_order(visits)
    and (every (_, visit) in visits { visit.strike is none })
    and every id: Text {
      if db.visits.row(id) is some(visit) and counts_for(visit, recorder_id) {
        visits.has((id, visit))
      }
    }
}

// What it is to share a stay, in a list of the recorder's visits.
proof fn shares_by_position(db: State, recorder_id: Str, visits: [(Text, Visit)], i: Int, j: Int) {
  spec turbine_id = visits[i].1.report.turbine_id

  require are_all_that_count(db, recorder_id, visits)
  require 0 <= i < visits.size and 0 <= j < visits.size

  claim share_a_stay(db, visits[i].0, visits[j].0)
    == (turbine_id is not none
      and visits[j].1.report.turbine_id == turbine_id
      and every k in min(i, j)..max(i, j) {
        not visits[k].1.report.is_taken_away and visits[k].1.report.turbine_id == turbine_id
      })

  prove every k in 0..visits.size {
    comes_before(visits[k], visits[i]) == (k < i) and comes_before(visits[k], visits[j]) == (k < j)
  }
}

// Visits may name other turbines, and that's all that differs in how the log is read.
pub spec fn differ_only_in_turbines(before: State, after: State) -> Bool {
  identical(after, State { ..before, visits: after.visits }) and every id: Text {
    match (before.visits.row(id), after.visits.row(id)) {
      (some(was), some(visit)) => is_same_but_for_turbine(was, visit)
      (none, none) => true
      else => false
    }
  }
}

spec fn is_same_but_for_turbine(was: Visit, visit: Visit) -> Bool {
  visit.strike == was.strike
    and visit.report == Report { ..was.report, turbine_id: visit.report.turbine_id }
    and (visit.report.turbine_id is none) == (was.report.turbine_id is none)
}

spec fn is_same_visit(was: (Text, Visit), visit: (Text, Visit)) -> Bool {
  was.0 == visit.0 and is_same_but_for_turbine(was.1, visit.1)
}

// The same visits can only be put in order in one way.
proof fn line_up(earlier: [(Text, Visit)], later: [(Text, Visit)], count: Int) {
  require are_in_order(earlier) and are_in_order(later) and 0 <= count
  require every was in earlier {
    any visit in later { is_same_visit(was, visit) }
  }

  require every visit in later {
    any was in earlier { is_same_visit(was, visit) }
  }

  decreases count
  claim min(count, earlier.size) == min(count, later.size)
  claim every i in 0..min(count, earlier.size) { is_same_visit(earlier[i], later[i]) }

  if count > 0 { line_up(earlier, later, count - 1) }
}

pub proof fn keeps_its_night(before: State, after: State, recorder_id: Str, night: time.DayNumber) {
  require differ_only_in_turbines(before, after)
  claim if log_of(before, recorder_id) returns was and log_of(after, recorder_id) returns log {
    log.outcome(night) == was.outcome(night)
  }

  earlier = visits_that_count(before, recorder_id)
  later = visits_that_count(after, recorder_id)
  line_up(earlier, later, earlier.size + later.size)
  if log_of(before, recorder_id) returns was and log_of(after, recorder_id) returns log {
    coverage.any_turbine_gives_the_same_night(was, log, night)
  }
}

// ## Findings

spec fn stands_for(finding: Finding, recorder_id: Str) -> Bool {
  finding.recorder_id == recorder_id and finding.strike is none
}

spec fn is_gap_of(gap: Gap, finding: Finding) -> Bool {
  gap.cause == finding.loss.cause
    and gap.first == finding.loss.first_night.day_number()
    and gap.last == finding.loss.last_night?.day_number()
}

// Every standing finding about that recorder is there, and nothing else is.
spec fn are_its_findings(db: State, recorder_id: Str, gaps: [Gap]) -> Bool {
  (every gap in gaps {
    any id: Text {
      db.findings.row(id) is some(finding)
        and stands_for(finding, recorder_id)
        and is_gap_of(gap, finding)
    }
  })
    and every id: Text {
      if db.findings.row(id) is some(finding) and stands_for(finding, recorder_id) {
        any gap in gaps { is_gap_of(gap, finding) }
      }
    }
}

// Whatever the visits say, a recorder never covers a night that a standing finding gives by its
// dates.
pub proof fn never_covers_a_missed_night(db: State, id: Text, finding: Finding, night: time.Date) {
  require db.findings.row(id) == finding and finding.strike is none
  require finding.loss.first_night
    <= night
    <= (finding.loss.last_night else finding.loss.first_night)
  claim if log_of(db, finding.recorder_id) returns log {
    log.outcome(night.day_number()).verdict is :lost | :empty
  }
}
