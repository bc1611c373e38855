// Where each recorder is now, and when it will stop.
import fields
import time
import server/backend { Now, User }
import ../share/supply_kind { SupplyKind }
import ./access
import ./coverage { Log }
import ./farm
import ./logbook
import ./recorders { ListedRecorder }
import ./state { State }

// `left` counts tonight. Both are 0 if none has been fitted.
pub data Gauge { left: Int, life: Int }

// `night` is the first that's lost unless someone visits by that day, and may have passed. `spent`
// is what will have run out by then, or by tonight if that's later.
pub data Stop { night: time.Date, nights_away: Int, spent: List<SupplyKind> }

// A recorder that's at base has no `turbine_id` and no `stop`.
pub data Status {
  key id: Text,
  name: Text,
  notes: Text,
  turbine_id: Text?,
  place: Text,
  battery: Gauge,
  card: Gauge,
  has_dead_mic: Bool,
  last_visit: time.Date?,
  stop: Stop?,
}

pub Status is fields.Fields

// Those that stop soonest come first, and those at base last.
export query soonest_first(_: User, db: State, now: Now) -> List<Status> {
  all_on(db, farm.today(db, now)).sorted_by(it => (it.stop is none, it.stop?.nights_away else 0))
}

export query one(_: User, db: State, now: Now, id: Text) -> Status {
  status(db, ListedRecorder { id, recorder: access.recorder(db, id) }, farm.today(db, now))
}

// In the order of their names.
pub fn all_on(db: State, today: time.Date) -> List<Status> {
  recorders.in_order(db).map(listed => status(db, listed, today))
}

fn status(db: State, listed: ListedRecorder, today: time.Date) -> Status {
  (log, tonight) = (logbook.log_of(db, listed.id), today.day_number())
  turbine_id: Text? = log.turbine_on(tonight)
  Status {
    id: listed.id,
    name: listed.recorder.name,
    notes: listed.recorder.notes,
    turbine_id,
    place: logbook.place_name(db, turbine_id),
    battery: gauge(log, :battery, tonight),
    card: gauge(log, :card, tonight),
    has_dead_mic: log.has_dead_mic(tonight),
    last_visit: log.entries.last().map(entry => time.Date.from_day_number(entry.day)),
    stop: if turbine_id is none { none } else { stop(log, tonight) },
  }
}

fn gauge(log: Log, kind: SupplyKind, tonight: time.DayNumber) -> Gauge {
  life = log.entries.filter_map(entry => entry.fitted(kind)).last() else 0
  Gauge { left: max(0, log.life_left(kind, tonight)), life }
}

fn stop(log: Log, tonight: time.DayNumber) -> Stop {
  var night = tonight + log.nights_to_go(tonight)
  spent = SupplyKind.all.filter(kind => log.life_left(kind, night) <= 0)
  while is_lost_at(log, log.turbine_on(tonight), night - 1) { night -= 1 }
  Stop { night: time.Date.from_day_number(night), nights_away: night - tonight, spent }
}

fn is_lost_at(log: Log, turbine_id: Text?, night: time.DayNumber) -> Bool {
  log.turbine_on(night) == turbine_id and log.outcome(night).verdict == :lost
}
