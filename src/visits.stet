// Logging a visit.
import calls
import time
import zone
import server/backend { Now, Tx, User }
import ../share/daylight { Dawn, Dusk }
import ../share/supply_kind { SupplyKind }
import ./access
import ./farm
import ./forecast { Status }
import ./logbook
import ./records { Report, Visit }
import ./state { State }
import ./supplies { ListedSupply }
import ./turbines { ListedTurbine }

// What a visit's form offers. The date and the times are the wind farm's.
pub data Choices {
  today: time.Date,
  time_now: time.TimeOfDay,
  time_zone: Text,
  dusk: Dusk,
  dawn: Dawn,
  recorders: List<Status>,
  turbines: List<ListedTurbine>,
  supplies: List<ListedSupply>,
}

export query choices(_: User, db: State, now: Now) -> Choices {
  local = farm.local_time(db.farm, now)
  Choices {
    today: local.date,
    time_now: time.TimeOfDay { ..local.time, second: 0, ms: 0 },
    time_zone: db.farm.time_zone,
    dusk: db.farm.dusk,
    dawn: db.farm.dawn,
    recorders: forecast.all_on(db, local.date),
    turbines: turbines.in_order(db),
    supplies: supplies.in_order(db),
  }
}

export mutation log(_: User, edit db: State, edit tx: Tx, report: Report) -> Text {
  check_has_come(db, tx.now, report)
  check_in_setup(db, report)
  id = tx.new_id()
  db.visits.insert(id, Visit { surveyor_id: tx.user_id, logged_at: tx.now, report })
  check_one_place(db, report.recorder_id)
  id
}

// Otherwise a microphone test that's only planned could cover the nights before it.
pub fn check_has_come(db: State, now: Moment, report: Report) {
  local = farm.local_time(db.farm, now)
  if report.day > local.date {
    fail calls.invalid("That day hasn't come yet. Log a visit once you've made it.", field: "day")
  }

  if report.day == local.date and report.time > local.time {
    clock = zone.format("%H:%M", local.date.at(local.time))
    fail calls.invalid(
      "That time hasn't come yet. It's {clock} at the wind farm ({db.farm.time_zone}).",
      field: "time",
    )
  }
}

pub fn check_in_setup(db: State, report: Report) {
  _ = access.recorder(db, report.recorder_id)
  if report.turbine_id is some(id) { _ = access.turbine(db, id) }
  if report.battery_id is some(id) { check_kind(db, id, :battery) }
  if report.card_id is some(id) { check_kind(db, id, :card) }
}

fn check_kind(db: State, supply_id: Str, kind: SupplyKind) {
  supply = access.supply(db, supply_id)
  if supply.kind != kind {
    fail calls.invalid("{supply.name} isn't a type of {kind.noun}.")
  }
}

// This looks at the log as the change has left it. A failure takes the change back.
pub fn check_one_place(db: State, recorder_id: Str) {
  clash = logbook.clash(db, recorder_id) else return
  name = access.recorder(db, recorder_id).name
  fail calls.invalid(
    "{name} can't be in two places at once. It was left {where_and_when(db, clash.left)}, and no visit takes it away before it's {where_and_when(db, clash.found)}. Log its collection first, or check the recorder, the date and the time."
  )
}

fn where_and_when(db: State, report: Report) -> Text {
  place = if report.turbine_id is some(id) { access.turbine(db, id).name } else { "base" }
  "at {place} on {zone.format("%-d %b %Y at %H:%M", report.day.at(report.time))}"
}
