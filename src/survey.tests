// A small survey for the scenes to share. A scene begins on Monday 2027-03-01, at 09:00 UTC.
import calls { Edit, Seen }
import test_tabs { BrowserTab }
import time
import server/scenarios { TestClient }
import ../share/daylight { Dawn, Dusk }
import ../share/mic_test { MicTest }
import ./account { signed_in }
import ./farm
import ./history
import ./name_list { Named }
import ./people { invited }
import ./records { Farm, Name, Report, Season }
import ./recorders
import ./seasons
import ./supplies { SupplyDetails }
import ./turbines
import ./visits

// `ids` has everything in the setup, by its name.
pub data Survey { lead: TestClient, ann: TestClient, bo: TestClient, ids: Map<Text, Text> }

// Reads a month and a day in 2027, such as "02-20".
pub fn date(month_and_day: Str) -> time.Date {
  time.Date.parse("2027-{month_and_day}") else panic("that isn't a date")
}

// The season has 9 nights behind it and 10 to come, and every turbine needs 8.
pub fn set_up() -> Survey {
  lead = signed_in("admin")
  season = Season {
    name: "Thaw",
    first_night: date("02-20"),
    last_night: date("03-10"),
    nights_needed: 8,
  }

  lead.send(Server.seasons.add(season))
  lead.send(Server.turbines.add("T1, T2, T3"))
  lead.send(Server.recorders.add("R1, R2, R3"))
  lead.send(Server.supplies.add(:battery, SupplyDetails { name: "Alkaline", nights: 6 }))
  lead.send(Server.supplies.add(:battery, SupplyDetails { name: "Lithium", nights: 20 }))
  lead.send(Server.supplies.add(:card, SupplyDetails { name: "Small", nights: 4 }))
  lead.send(Server.supplies.add(:card, SupplyDetails { name: "Large", nights: 12 }))
  Survey { ids: ids_by_name(lead), ann: invited("Ann").0, bo: invited("Bo").0, lead }
}

pub fn ids_by_name(lead: TestClient) -> Map<Text, Text> {
  var ids = Map<Text, Text>()
  for it in lead.send(Server.seasons.list()) { ids[it.season.name] = it.id }
  for it in lead.send(Server.turbines.list()) { ids[it.turbine.name] = it.id }
  for it in lead.send(Server.recorders.list()) { ids[it.recorder.name] = it.id }
  for it in lead.send(Server.supplies.list()) { ids[it.details.name] = it.id }
  ids
}

pub fn Survey.id(self, name: Str) -> Text { @ids.get(name) else panic("that isn't in the setup") }

// A visit that leaves the recorder at the turbine. It's at noon, except on the scene's first day,
// when noon hasn't come.
pub fn Survey.leaving(
  self,
  recorder: Str,
  turbine: Str,
  day: Str,
  battery: Str? = none,
  card: Str? = none,
  mic_test: MicTest = :not_tested,
) -> Report {
  Report {
    recorder_id: @id(recorder),
    day: date(day),
    time: at_hour(if day == "03-01" { 8 } else { 12 }),
    turbine_id: @id(turbine),
    is_taken_away: false,
    battery_id: battery.map(name => @id(name)),
    card_id: card.map(name => @id(name)),
    mic_test,
  }
}

pub fn Survey.collecting(
  self,
  recorder: Str,
  turbine: Str,
  day: Str,
  mic_test: MicTest = :not_tested,
) -> Report {
  Report { ..@leaving(recorder, turbine, day, mic_test: mic_test), is_taken_away: true }
}

pub fn at_hour(hour: Int) -> time.TimeOfDay {
  time.TimeOfDay.of(hour, 0, 0) else panic("that isn't an hour")
}

// Reads a time such as "23:55".
pub fn clock(text: Str) -> time.TimeOfDay {
  time.TimeOfDay.parse(text) else panic("that isn't a time")
}

pub fn Survey.set_time_zone(self, time_zone: Str) {
  saved = @lead.send(Server.farm.details())
  _ = @lead.send(Server.farm.update(Edit.of(saved, Farm { ..saved, time_zone })))
}

pub fn Survey.set_dark(self, dusk: Dusk, dawn: Dawn) {
  saved = @lead.send(Server.farm.details())
  _ = @lead.send(Server.farm.update(Edit.of(saved, Farm { ..saved, dusk, dawn })))
}

pub fn Survey.rename_turbine(self, was: Name, name: Name) {
  _ = @lead.send(Server.turbines.update(@id(was), Edit.of(Named { name: was }, Named { name })))
}

pub fn Survey.remove_turbine(self, name: Str) {
  listed = @lead.send(Server.turbines.list()).first_where(it => it.turbine.name == name)
    else panic("that isn't in the setup")
  @lead.send(Server.turbines.remove(Seen.of(listed)))
}

// Every turbine that each of these visits has named, as in "T1, T2".
pub fn Survey.places(self, ids: [Text]) -> List<Text> {
  ids.map(id => {
    story = @bo.send(Server.history.one(id))
    (story.corrections.map(it => it.earlier.place) + [story.visit.said.place]).join(", ")
  })
}

pub fn Survey.visit_form(self, surveyor: TestClient, recorder: Str) -> BrowserTab {
  surveyor.open_tab("/visits/new?recorder={@id(recorder)}")
}

// Logs the visits in turn, and returns their ids.
pub fn log_all(surveyor: TestClient, reports: [Report]) -> List<Text> {
  reports.map(report => surveyor.send(Server.visits.log(report)))
}

// ## Surveys that are under way

// R1 stands at T1, R2 stands at T2, and R3 is at base.
pub fn two_out() -> Survey {
  survey = set_up()
  _ = log_all(survey.ann, [
    survey.leaving("R1", "T1", "02-20"), survey.leaving("R2", "T2", "02-20"),
  ])
  survey
}

// T1 is serviced in good time, T2's card fills and its microphone fails, and T3 has a late start.
pub fn busy_survey() -> Survey {
  survey = set_up()
  _ = log_all(survey.ann, [
    survey.leaving("R1", "T1", "02-18", battery: "Lithium", card: "Large"),
    survey.leaving("R1", "T1", "02-28", mic_test: :passed),
    survey.leaving("R3", "T3", "02-27", battery: "Lithium", card: "Large"),
  ])

  _ = log_all(survey.bo, [
    survey.leaving("R2", "T2", "02-21", battery: "Lithium", card: "Small"),
    survey.leaving("R2", "T2", "02-27", card: "Small", mic_test: :replaced),
  ])

  survey
}
