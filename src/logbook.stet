// Reads the saved visits in the order that they happened, and the findings that stand.
part logbook_spec

import time
import ../share/daylight
import ./coverage { Entry, Gap, Log }
import ./records { Farm, Finding, Report, Visit }
import ./state { State }
import ./whereabouts { Clash }

// Puts visits in order. The form gives no seconds, so any that a caller adds are ignored.
pub fn minute_number(day: time.Date, at: time.TimeOfDay) -> Int {
  (day.day_number() * 24 + at.hour) * 60 + at.minute
}

// One recorder's visits, with their ids. Those at the same minute come as they were logged.
pub fn visits_to(db: State, recorder_id: Str) -> List<(Text, Visit)> {
  claim are_saved(db, recorder_id, result) and are_in_order(result)
  claim every id: Text {
    if db.visits.row(id) is some(visit) and visit.report.recorder_id == recorder_id {
      result.has((id, visit))
    }
  }

  as_logged = db.visits.all_with_key(it => it.recorder, recorder_id).to_list()
  as_logged.sorted_by(((_, visit)) => minute_number(visit.report.day, visit.report.time))
}

// Leaves out the visits that have been struck out.
fn visits_that_count(db: State, recorder_id: Str) -> List<(Text, Visit)> {
  claim are_saved(db, recorder_id, result) and are_in_order(result)
  claim every (_, visit) in result { visit.strike is none }
  claim every id: Text {
    if db.visits.row(id) is some(visit) and counts_for(visit, recorder_id) {
      result.has((id, visit))
    }
  }

  visits_to(db, recorder_id).filter(((_, visit)) => visit.strike is none)
}

fn reports_on(db: State, recorder_id: Str) -> List<Report> {
  visits_that_count(db, recorder_id).map(((_, visit)) => visit.report)
}

pub fn clash(db: State, recorder_id: Str) -> Clash? {
  whereabouts.first_clash(reports_on(db, recorder_id))
}

// The visits of the stay that this one belongs to, in order. It's empty if there's no such stay.
pub fn stay_with(db: State, visit_id: Str) -> List<(Text, Visit)> {
  claim is_stay_with(db, visit_id, result)

  recorder_id = db.visits.get(visit_id)?.report.recorder_id else return []
  visits = visits_that_count(db, recorder_id)
  at = visits.find_where(((id, _)) => id == visit_id) else return []
  (first, last) =
    whereabouts.stay_around(visits.map(((_, visit)) => visit.report), at) else return []
  prove every i in 0..visits.size {
    share_a_stay(db, visit_id, visits[i].0) == (first <= i <= last)
  } by {
    shares_by_position(db, recorder_id, visits, at, i)
  }

  visits[first..=last]
}

// One recorder's findings, with their ids.
pub fn findings_on(db: State, recorder_id: Str) -> List<(Text, Finding)> {
  claim every (id, finding) in result {
    db.findings.row(id) == finding and finding.recorder_id == recorder_id
  }

  claim every id: Text {
    if db.findings.row(id) is some(finding) and finding.recorder_id == recorder_id {
      result.has((id, finding))
    }
  }

  db.findings.all_with_key(it => it.recorder, recorder_id).to_list()
}

// Leaves out the findings that have been struck out.
fn gaps_of(db: State, recorder_id: Str) -> List<Gap> {
  claim are_its_findings(db, recorder_id, result)

  standing = findings_on(db, recorder_id).filter(((_, finding)) => finding.strike is none)
  standing.map(((_, finding)) => Gap {
    cause: finding.loss.cause,
    first: finding.loss.first_night.day_number(),
    last: finding.loss.last_night.map(night => night.day_number()),
  })
}

pub fn log_of(db: State, recorder_id: Str) -> Log {
  spec visits = visits_that_count(db, recorder_id)
  claim result.entries.size == visits.size
  claim every i in 0..visits.size { says_the_same(db, result.entries[i], visits[i].1.report) }
  claim are_its_findings(db, recorder_id, result.gaps)

  entries = reports_on(db, recorder_id).map(report => Entry {
    day: report.day.day_number(),
    daylight: daylight.at(report.time, db.farm.dusk, db.farm.dawn),
    left_at: whereabouts.left_at(report),
    battery: report.battery_id.map(id => life_of(db, id)),
    card: report.card_id.map(id => life_of(db, id)),
    mic_test: report.mic_test,
  })

  Log(entries, gaps_of(db, recorder_id))
}

pub fn was_at_a_turbine(db: State, recorder_id: Str, night: time.Date) -> Bool {
  log_of(db, recorder_id).turbine_on(night.day_number()) is not none
}

pub fn all_logs(db: State) -> List<Log> {
  spec recorders = db.recorders.entries()
  claim result.size == recorders.size
  claim every i in 0..recorders.size { result[i] == log_of(db, recorders[i].0) }

  db.recorders.all().keys().map(id => log_of(db, id))
}

// Batteries or a card that ran out early, after this many nights at a turbine.
pub data EarlyEnd { supply_id: Text, nights: Int }

pub fn early_ends(db: State, recorder_id: Str) -> List<EarlyEnd> {
  log = log_of(db, recorder_id)
  var ends = List<EarlyEnd>()
  for i, report in reports_on(db, recorder_id) {
    if report.battery_id is some(supply_id) and log.lasted_if_early(:battery, i) is some(nights) {
      ends.push(EarlyEnd { supply_id, nights })
    }

    if report.card_id is some(supply_id) and log.lasted_if_early(:card, i) is some(nights) {
      ends.push(EarlyEnd { supply_id, nights })
    }
  }

  ends
}

fn life_of(db: State, supply_id: Str) -> Size {
  db.supplies.get(supply_id)?.nights else panic("what a visit names isn't removed")
}
