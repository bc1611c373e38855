// The visit log, as people read it.
import fields
import time
import server/backend { User }
import ../share/mic_test { MicTest }
import ../share/work { Work }
import ./access
import ./account
import ./logbook
import ./records { Report, Strike, Visit }
import ./shown_names
import ./state { State }
import ./whereabouts

// A report, with names in place of its ids. `battery` and `card` are blank if none was fitted.
pub data Wording {
  day: time.Date,
  time: time.TimeOfDay,
  recorder: Text,
  place: Text,
  is_left_recording: Bool,
  battery: Text,
  card: Text,
  mic_test: MicTest,
  notes: Text,
}

pub data LoggedVisit {
  key id: Text,
  recorder_id: Text,
  turbine_id: Text?,
  surveyor: Text,
  work: Work,
  said: Wording,
  is_corrected: Bool,
  is_struck_out: Bool,
}

pub LoggedVisit is fields.Fields

pub data PastCorrection { at: Moment, earlier: Wording, later: Wording }

pub data PastStrike { by: Text, at: Moment, reason: Text }

pub data Story {
  visit: LoggedVisit,
  report: Report,
  logged_at: Moment,
  corrections: List<PastCorrection>,
  strike: PastStrike?,
  may_correct: Bool,
  may_strike_out: Bool,
}

export query one(user: User, db: State, id: Text) -> Story {
  saved = access.visit(db, user, id, :read)
  Story {
    visit: of_recorder(db, saved.report.recorder_id).first_where(visit => visit.id == id)
      else panic("a visit is among its recorder's"),
    report: saved.report,
    logged_at: saved.logged_at,
    corrections: past_corrections(db, saved),
    strike: saved.strike.map(it => past_strike(db, it)),
    may_correct: access.visit_refusal(user, saved, :correct) is none,
    may_strike_out: access.visit_refusal(user, saved, :strike_out) is none,
  }
}

export query all(_: User, db: State) -> List<LoggedVisit> { whole_log(db) }

export query to_turbine(_: User, db: State, id: Text) -> List<LoggedVisit> {
  whole_log(db).filter(visit => visit.turbine_id == id)
}

export query to_recorder(_: User, db: State, id: Text) -> List<LoggedVisit> {
  _ = access.recorder(db, id)
  newest_first(of_recorder(db, id))
}

fn whole_log(db: State) -> List<LoggedVisit> {
  newest_first(db.recorders.all().keys().flat_map(id => of_recorder(db, id)))
}

fn newest_first(visits: [LoggedVisit]) -> List<LoggedVisit> {
  visits
    .sorted_by(visit => (logbook.minute_number(visit.said.day, visit.said.time), visit.id[..]))
    .reversed()
}

fn of_recorder(db: State, recorder_id: Str) -> List<LoggedVisit> {
  var logged = List<LoggedVisit>(), was_out = false
  for (id, visit) in logbook.visits_to(db, recorder_id) {
    logged.push(LoggedVisit {
      id,
      recorder_id,
      turbine_id: visit.report.turbine_id,
      surveyor: account.name_of(db, visit.surveyor_id),
      work: work_done(visit.report.turbine_id is not none, visit.report.is_taken_away, was_out),
      said: wording(db, visit.report),
      is_corrected: not visit.corrections.is_empty(),
      is_struck_out: visit.strike is not none,
    })

    if visit.strike is none { was_out = whereabouts.left_at(visit.report) is not none }
  }

  logged
}

table work_done(is_at_turbine: Bool, is_taken_away: Bool, was_out: Bool) -> Work {
  false | _     | _     => :checked
  true  | true  | _     => :collected
  true  | false | true  => :serviced
  true  | false | false => :set_out
}

pub fn past_strike(db: State, strike: Strike) -> PastStrike {
  PastStrike { by: account.name_of(db, strike.by_id), at: strike.at, reason: strike.reason }
}

fn past_corrections(db: State, visit: Visit) -> List<PastCorrection> {
  List.filled_by(visit.corrections.size, i => PastCorrection {
    at: visit.corrections[i].at,
    earlier: wording(db, visit.corrections[i].earlier),
    later: wording(db, visit.corrections.get(i + 1)?.earlier else visit.report),
  })
}

fn wording(db: State, report: Report) -> Wording {
  Wording {
    day: report.day,
    time: report.time,
    recorder: shown_names.recorder(db, report.recorder_id),
    place: shown_names.place(db, report.turbine_id),
    is_left_recording: whereabouts.left_at(report) is not none,
    battery: shown_names.supply(db, report.battery_id),
    card: shown_names.supply(db, report.card_id),
    mic_test: report.mic_test,
    notes: report.notes,
  }
}
