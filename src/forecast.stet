// Where each recorder is now, and when it will stop.
part forecast_spec

import fields
import time { DayNumber }
import server/backend { Now, User }
import ../share/supply_kind { SupplyKind }
import ./access
import ./coverage { Log }
import ./farm
import ./logbook
import ./recorders { ListedRecorder }
import ./shown_names
import ./state { State }

// `left` counts tonight. Both are 0 if none has been fitted.
pub data Gauge { left: Int, life: Int }

// `night` is the first that's lost unless someone visits by that day, and may have passed. `spent`
// is what will have run out by then, or by tonight if that's later, and `out_of_action_since` is
// there if it's out of action then.
pub data Stop {
  night: time.Date,
  nights_away: Int,
  spent: List<SupplyKind>,
  out_of_action_since: time.Date? = none,
}

// A recorder that's at base has no `turbine_id` and no `stop`.
pub data Status {
  key id: Text,
  name: Text,
  notes: Text,
  turbine_id: Text?,
  place: Text,
  battery: Gauge,
  card: Gauge,
  has_dead_mic: Bool,
  last_visit: time.Date?,
  stop: Stop?,
}

pub Status is fields.Fields

// Those that stop soonest come first, and those at base last.
export query soonest_first(_: User, db: State, now: Now) -> List<Status> {
  claim succeeds and is_permutation(result, all_on(db, farm.today(db, now)))
  claim succeeds and every it in result { is_true_status(db, farm.today(db, now), it) }
  claim succeeds and every j in 0..result.size {
    every i in 0..j { not stops_sooner(result[j], result[i]) }
  }

  all_on(db, farm.today(db, now)).sorted_by(it => (it.stop is none, it.stop?.nights_away else 0))
}

export query one(_: User, db: State, now: Now, id: Text) -> Status {
  claim if succeeds {
    result.id == id and is_true_status(db, farm.today(db, now), result)
  }

  status(db, ListedRecorder { id, recorder: access.recorder(db, id) }, farm.today(db, now))
}

// In the order of their names.
pub fn all_on(db: State, today: time.Date) -> List<Status> {
  claim every it in result { is_true_status(db, today, it) }
  claim result.size == db.recorders.size()
  claim every (id, _) in db.recorders.entries() {
    any it in result { it.id == id }
  }

  recorders.in_order(db).map(listed => status(db, listed, today))
}

fn status(db: State, listed: ListedRecorder, today: time.Date) -> Status {
  claim result.id == listed.id and is_true_status(db, today, result)

  (log, tonight) = (logbook.log_of(db, listed.id), today.day_number())
  start = log.forecast_start(tonight)
  turbine_id: Text? = log.turbine_on(start)
  Status {
    id: listed.id,
    name: listed.recorder.name,
    notes: listed.recorder.notes,
    turbine_id,
    place: shown_names.place(db, turbine_id),
    battery: gauge(log, :battery, start),
    card: gauge(log, :card, start),
    has_dead_mic: log.has_dead_mic(start),
    last_visit: log.entries.last().map(entry => time.Date.from_day_number(entry.day)),
    stop: stop(log, tonight),
  }
}

fn gauge(log: Log, kind: SupplyKind, night: DayNumber) -> Gauge {
  life = log.entries.filter_map(entry => entry.fitted(kind)).last() else 0
  Gauge { left: max(0, log.life_left(kind, night)), life }
}

fn stop(log: Log, tonight: DayNumber) -> Stop? {
  claim (result is none) == (log.entries.last()?.left_at is none)
  claim if result is some(it) { is_true_stop(log, tonight, it) }

  // Someone who waits until that day has lost no night by waiting.
  claim every night: DayNumber {
    if result is some(it) and log.forecast_start(tonight) <= night < it.night.day_number() {
      log.outcome(night) == (if log.is_disturbed(night) { :disturbed } else { :untested })
    }
  }

  // Nobody is sent to a recorder without being told what it needs.
  claim if result is some(it) {
    not it.spent.is_empty()
      or it.out_of_action_since is not none
      or log.has_dead_mic(log.forecast_start(tonight))
  }

  start = log.forecast_start(tonight)
  turbine_id: Text = try log.turbine_on(start)
  var night: DayNumber = start + log.nights_to_go(start)
  spent = SupplyKind.all.filter(kind => log.life_left(kind, night) <= 0)
  out_of_action_since =
    log.out_of_action_since(night).map(first => time.Date.from_day_number(first))
  proof coverage.stops_when_forecast(log, tonight, night)
  prove every later: DayNumber {
    if later >= start {
      (log.outcome(later).verdict == :lost) == (later >= night)
        or (later > night and coverage.may_come_back(log, start, later))
    }
  } by {
    coverage.stops_when_forecast(log, tonight, later)
  }

  while is_lost_at(log, turbine_id, night - 1) {
    invariant night <= start + log.nights_to_go(start)
    invariant every later: DayNumber {
      if later >= night {
        loses_night(log, turbine_id, later)
          or (later > start + log.nights_to_go(start) and coverage.may_come_back(log, start, later))
      }
    }

    night -= 1
  }

  Stop {
    night: time.Date.from_day_number(night),
    nights_away: night - tonight,
    spent,
    out_of_action_since,
  }
}

fn is_lost_at(log: Log, turbine_id: Text?, night: DayNumber) -> Bool {
  log.turbine_on(night) == turbine_id and log.outcome(night).verdict == :lost
}
