// The wind farm's name, its time zone, its dusk and dawn, and what's left to set up.
import calls { Edit }
import time
import tzdata
import zone { LocalTime, Zone }
import server/backend { Staff, User }
import ../share/setup_step { SetupStep }
import ./access
import ./records { Farm }
import ./state { State }

pub fn zone_of(farm: Farm) -> Zone {
  tzdata.load(farm.time_zone) else panic("only a known time zone is saved")
}

pub fn local_time(farm: Farm, now: Moment) -> LocalTime { zone_of(farm).to_local(now) }

pub fn today(db: State, now: Moment) -> time.Date { local_time(db.farm, now).date }

export query details(_: Staff, db: State) -> Farm { db.farm }

export query time_zones(_: Staff) -> List<Text> { tzdata.names() }

// allow(mass-assignment): a lead may set every field.
export mutation update(_: Staff, edit db: State, change: Edit<Farm>) -> Farm {
  farm = change.over(db.farm)
  if tzdata.load(farm.time_zone) is none {
    fail calls.invalid("Choose a time zone from the list.", field: "time_zone")
  }

  db.farm = farm
  farm
}

// A surveyor has none to do.
export query steps_left(user: User, db: State) -> List<SetupStep> {
  if not access.is_lead(user) { return [] }
  SetupStep.all.filter(step => not is_done(db, step))
}

fn is_done(db: State, step: SetupStep) -> Bool {
  match step {
    :farm => has_own_name_or_zone(db.farm)
    :seasons => db.seasons.size() > 0
    :turbines => db.turbines.size() > 0
    :recorders => db.recorders.size() > 0
    :batteries => db.supplies.all().any(row => row.value().kind == :battery)
    :cards => db.supplies.all().any(row => row.value().kind == :card)
  }
}

// Nothing records that a lead has been through this step, so it counts as done once the name or the
// time zone isn't what a new wind farm has. Either will do, since UTC may be the right zone. The
// step doesn't ask for dusk or dawn, so those don't count.
fn has_own_name_or_zone(farm: Farm) -> Bool {
  new = Farm {}
  farm.name != new.name or farm.time_zone != new.time_zone
}
