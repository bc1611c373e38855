// A small survey for the scenes to share. A scene begins on Monday 2027-03-01, at 09:00 UTC.
import calls { Edit }
import time
import server/scenarios { TestClient }
import ../share/daylight { Dawn, Dusk }
import ../share/mic_test { MicTest }
import ./account { signed_in }
import ./farm
import ./people { invited }
import ./records { Farm, Report, Season }
import ./recorders
import ./seasons
import ./supplies { SupplyDetails }
import ./turbines
import ./visits

// `ids` has everything in the setup, by its name.
pub data Survey { lead: TestClient, ann: TestClient, bo: TestClient, ids: Map<Text, Text> }

// Reads a month and a day in 2027, such as "02-20".
pub fn date(month_and_day: Str) -> time.Date {
  time.Date.parse("2027-{month_and_day}") else panic("that isn't a date")
}

// The season has 9 nights behind it and 10 to come, and every turbine needs 8.
pub fn set_up() -> Survey {
  lead = signed_in("admin")
  season = Season {
    name: "Thaw",
    first_night: date("02-20"),
    last_night: date("03-10"),
    nights_needed: 8,
  }

  lead.send(Server.seasons.add(season))
  lead.send(Server.turbines.add("T1, T2, T3"))
  lead.send(Server.recorders.add("R1, R2, R3"))
  lead.send(Server.supplies.add(:battery, SupplyDetails { name: "Alkaline", nights: 6 }))
  lead.send(Server.supplies.add(:battery, SupplyDetails { name: "Lithium", nights: 20 }))
  lead.send(Server.supplies.add(:card, SupplyDetails { name: "Small", nights: 4 }))
  lead.send(Server.supplies.add(:card, SupplyDetails { name: "Large", nights: 12 }))
  Survey { ids: ids_by_name(lead), ann: invited("Ann").0, bo: invited("Bo").0, lead }
}

pub fn ids_by_name(lead: TestClient) -> Map<Text, Text> {
  var ids = Map<Text, Text>()
  for it in lead.send(Server.seasons.list()) { ids[it.season.name] = it.id }
  for it in lead.send(Server.turbines.list()) { ids[it.turbine.name] = it.id }
  for it in lead.send(Server.recorders.list()) { ids[it.recorder.name] = it.id }
  for it in lead.send(Server.supplies.list()) { ids[it.details.name] = it.id }
  ids
}

pub fn Survey.id(self, name: Str) -> Text { @ids.get(name) else panic("that isn't in the setup") }

// A visit that leaves the recorder at the turbine. It's at noon, except on the scene's first day,
// when noon hasn't come.
pub fn Survey.leaving(
  self,
  recorder: Str,
  turbine: Str,
  day: Str,
  battery: Str? = none,
  card: Str? = none,
  mic_test: MicTest = :not_tested,
) -> Report {
  Report {
    recorder_id: @id(recorder),
    day: date(day),
    time: at_hour(if day == "03-01" { 8 } else { 12 }),
    turbine_id: @id(turbine),
    is_taken_away: false,
    battery_id: battery.map(name => @id(name)),
    card_id: card.map(name => @id(name)),
    mic_test,
  }
}

pub fn Survey.collecting(
  self,
  recorder: Str,
  turbine: Str,
  day: Str,
  mic_test: MicTest = :not_tested,
) -> Report {
  Report { ..@leaving(recorder, turbine, day, mic_test: mic_test), is_taken_away: true }
}

pub fn at_hour(hour: Int) -> time.TimeOfDay {
  time.TimeOfDay.of(hour, 0, 0) else panic("that isn't an hour")
}

// Reads a time such as "23:55".
pub fn clock(text: Str) -> time.TimeOfDay {
  time.TimeOfDay.parse(text) else panic("that isn't a time")
}

pub fn Survey.set_time_zone(self, time_zone: Str) {
  saved = @lead.send(Server.farm.details())
  _ = @lead.send(Server.farm.update(Edit.of(saved, Farm { ..saved, time_zone })))
}

pub fn Survey.set_dark(self, dusk: Dusk, dawn: Dawn) {
  saved = @lead.send(Server.farm.details())
  _ = @lead.send(Server.farm.update(Edit.of(saved, Farm { ..saved, dusk, dawn })))
}

// Logs the visits in turn, and returns their ids.
pub fn log_all(surveyor: TestClient, reports: [Report]) -> List<Text> {
  reports.map(report => surveyor.send(Server.visits.log(report)))
}
