// What the cards really held: recording a finding, striking it out, and listing them.
import calls
import fields
import time
import zone
import server/backend { Tx, User }
import ../share/daylight { time_of }
import ./access
import ./account
import ./farm
import ./history { PastStrike }
import ./logbook
import ./records { Finding, Loss, Reason, Strike }
import ./shown_names
import ./state { State }

// allow(mass-assignment): a finding's author gives every field of its loss.
export mutation record(
  _: User,
  edit db: State,
  edit tx: Tx,
  recorder_id: Text,
  loss: Loss,
) -> Text {
  name = access.recorder(db, recorder_id).name
  check_is_past(db, tx.now, loss)
  id = tx.new_id()
  db.findings.insert(id, Finding { recorder_id, author_id: tx.user_id, recorded_at: tx.now, loss })

  // This looks at the log as the store's rule will. A failure takes the change back.
  if not logbook.was_at_a_turbine(db, recorder_id, loss.first_night) {
    night = zone.format("%-d %b %Y", loss.first_night.at(time_of(0, 0)))
    fail calls.invalid(
      "{name} wasn't at a turbine on the night of {night}. Check the date, or log its visits first.",
      field: "first_night",
    )
  }

  id
}

fn check_is_past(db: State, now: Moment, loss: Loss) {
  today = farm.today(db, now)
  if loss.first_night >= today {
    fail calls.invalid(
      "The first night has to be before today at the wind farm.",
      field: "first_night",
    )
  }

  if loss.last_night is some(last) and last >= today {
    fail calls.invalid(
      "The last night has to be before today at the wind farm.",
      field: "last_night",
    )
  }
}

// A finding is never corrected, so it can't have changed since it was shown.
export mutation strike_out(user: User, edit db: State, edit tx: Tx, id: Text, reason: Reason) {
  var finding = access.finding_to_strike_out(db, user, id)
  finding.strike = Strike { by_id: tx.user_id, at: tx.now, reason }
  db.findings.put(id, finding)
}

// `turbine_id` and `place` are where the visits now put the recorder on the first night.
pub data ListedFinding {
  key id: Text,
  recorder: Text,
  turbine_id: Text?,
  place: Text,
  loss: Loss,
  author: Text,
  recorded_at: Moment,
  strike: PastStrike?,
  may_strike_out: Bool,
}

pub ListedFinding is fields.Fields

export query on_recorder(user: User, db: State, id: Text) -> List<ListedFinding> {
  _ = access.recorder(db, id)
  in_order(of_recorder(db, user, id))
}

export query at_turbine(user: User, db: State, id: Text) -> List<ListedFinding> {
  all = db.recorders.all().keys().flat_map(recorder_id => of_recorder(db, user, recorder_id))
  in_order(all.filter(finding => finding.turbine_id == id))
}

fn in_order(findings: [ListedFinding]) -> List<ListedFinding> {
  latest_first(findings, it => (it.loss.first_night, it.id[..]))
}

// The order of every list of findings: the latest first night comes first, and of two with the
// same, the one that was recorded later. `night_and_id` gives those of an item.
pub fn latest_first<T: Copy>(items: [T], night_and_id: fn(T) -> (time.Date, Str)) -> List<T> {
  items.sorted_by(night_and_id).reversed()
}

fn of_recorder(db: State, user: User, recorder_id: Str) -> List<ListedFinding> {
  (name, log) = (access.recorder(db, recorder_id).name, logbook.log_of(db, recorder_id))
  logbook.findings_on(db, recorder_id).map(((id, finding)) => {
    turbine_id: Text? = log.turbine_on(finding.loss.first_night.day_number())
    ListedFinding {
      id,
      recorder: name,
      turbine_id,
      place: shown_names.place(db, turbine_id),
      loss: finding.loss,
      author: account.name_of(db, finding.author_id),
      recorded_at: finding.recorded_at,
      strike: finding.strike.map(it => history.past_strike(db, it)),
      may_strike_out: access.finding_refusal(user, finding) is none,
    }
  })
}
