// The wind farm's name, and the time zone that says which night is tonight.
import calls { Edit }
import time
import tzdata
import zone { LocalTime }
import server/backend { Staff }
import ./records { Farm }
import ./state { State }

pub fn local_time(farm: Farm, now: Moment) -> LocalTime {
  (tzdata.load(farm.time_zone) else panic("only a known time zone is saved")).to_local(now)
}

pub fn today(db: State, now: Moment) -> time.Date { local_time(db.farm, now).date }

export query details(_: Staff, db: State) -> Farm { db.farm }

export query time_zones(_: Staff) -> List<Text> { tzdata.names() }

// allow(mass-assignment): a lead may set every field.
export mutation update(_: Staff, edit db: State, change: Edit<Farm>) -> Farm {
  farm = change.over(db.farm)
  if tzdata.load(farm.time_zone) is none {
    fail calls.invalid("Choose a time zone from the list.", field: "time_zone")
  }

  db.farm = farm
  farm
}
