// A finding stays with its recorder when visits are corrected or struck out, so it can be left
// about a night on which that recorder stood at no turbine. The calendar warns of those.
import time
import server/backend { User }
import ./findings { latest_first }
import ./logbook
import ./records { Finding }
import ./state { State }

// `id` is the finding's.
pub data Stray { key id: Text, recorder_id: Text, recorder: Text, first_night: time.Date }

export query all(_: User, db: State) -> List<Stray> {
  claim succeeds and every stray in result { is_true(db, stray) }
  claim succeeds
    and every (id, recorder) in db.recorders.entries() { has_each(db, id, recorder.name, result) }

  var found = List<Stray>()
  recorders = db.recorders.all().to_list()
  for at, (id, recorder) in recorders {
    invariant every stray in found { is_true(db, stray) }
    invariant every (done, it) in recorders[..at] { has_each(db, done, it.name, found) }

    found.append(of_recorder(db, id, recorder.name))
  }

  latest_first(found, it => (it.first_night, it.id[..]))
}

fn of_recorder(db: State, recorder_id: Str, name: Str) -> List<Stray> {
  claim every stray in result { is_true(db, stray) }
  claim has_each(db, recorder_id, name, result)

  log = logbook.log_of(db, recorder_id)
  findings = logbook.findings_on(db, recorder_id)
  var found = List<Stray>()
  for at, (id, finding) in findings {
    invariant every stray in found { is_true(db, stray) }
    invariant every (done, it) in findings[..at] {
      if is_stray(db, it) {
        found.has(Stray { id: done, recorder_id, recorder: name, first_night: it.loss.first_night })
      }
    }

    first_night = finding.loss.first_night
    if finding.strike is none and log.turbine_on(first_night.day_number()) is none {
      found.push(Stray { id, recorder_id, recorder: name, first_night })
    }
  }

  found
}

spec fn is_stray(db: State, finding: Finding) -> Bool {
  finding.strike is none
    and not logbook.was_at_a_turbine(db, finding.recorder_id, finding.loss.first_night)
}

spec fn is_true(db: State, stray: Stray) -> Bool {
  db.findings.row(stray.id) is some(finding)
    and is_stray(db, finding)
    and stray.recorder_id == finding.recorder_id
    and stray.first_night == finding.loss.first_night
}

spec fn has_each(db: State, recorder_id: Str, name: Str, strays: [Stray]) -> Bool {
  every id: Text {
    if db.findings.row(id) is some(finding)
        and finding.recorder_id == recorder_id
        and is_stray(db, finding) {
      strays.has(Stray { id, recorder_id, recorder: name, first_night: finding.loss.first_night })
    }
  }
}
