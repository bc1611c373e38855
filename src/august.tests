// A survey whose season is over, for scenes about what became of its nights. Days are given by
// their number in August 2026.
import time
import ../share/cause { Cause }
import ./answers { letters }
import ./findings { ListedFinding }
import ./nights { TurbineNights }
import ./records { Loss, NightCount, Notes, Report, Season }
import ./seasons
import ./supplies { SupplyDetails }
import ./survey { Survey, clock, ids_by_name, log_all, set_up }

pub fn august(day: Int) -> time.Date {
  time.Date.of(2026, 8, day) else panic("that isn't in August")
}

// Adds the season "August", from the 1st to the 10th, and two more cards.
pub fn last_august(nights_needed: NightCount = 6) -> Survey {
  var survey = set_up()
  season = Season { name: "August", first_night: august(1), last_night: august(10), nights_needed }
  survey.lead.send(Server.seasons.add(season))
  survey.lead.send(Server.supplies.add(:card, SupplyDetails { name: "Huge", nights: 20 }))
  survey.lead.send(Server.supplies.add(:card, SupplyDetails { name: "Tiny", nights: 3 }))
  survey.ids = ids_by_name(survey.lead)
  survey
}

// ## Visits

// A visit that changes nothing, and whose test passes.
pub fn visit(
  survey: Survey,
  day: Int,
  turbine: Str = "T1",
  recorder: Str = "R1",
  at: Str = "12:00",
) -> Report {
  report = survey.leaving(recorder, turbine, "02-20", mic_test: :passed)
  Report { ..report, day: august(day), time: clock(at) }
}

// Fits batteries and a card that last 20 nights.
pub fn setting_out(
  survey: Survey,
  day: Int = 1,
  turbine: Str = "T1",
  recorder: Str = "R1",
  at: Str = "12:00",
) -> Report {
  report = visit(survey, day, turbine, recorder, at)
  Report { ..report, battery_id: survey.id("Lithium"), card_id: survey.id("Huge") }
}

pub fn collection(
  survey: Survey,
  day: Int,
  turbine: Str = "T1",
  recorder: Str = "R1",
  at: Str = "12:00",
) -> Report {
  Report { ..visit(survey, day, turbine, recorder, at), is_taken_away: true }
}

pub fn at_base(survey: Survey, day: Int) -> Report {
  Report { ..visit(survey, day), turbine_id: none }
}

// ## Findings

pub fn ran_out(cause: Cause, day: Int) -> Loss { Loss { cause, first_night: august(day) } }

pub fn mishap(note: Notes, first: Int, last: Int? = none) -> Loss {
  Loss { cause: :other, first_night: august(first), last_night: last.map(day => august(day)), note }
}

// Bo records a finding about R1.
pub fn find(survey: Survey, loss: Loss) -> Text {
  survey.bo.send(Server.findings.record(survey.id("R1"), loss))
}

pub fn about_r1(survey: Survey) -> List<ListedFinding> {
  survey.ann.send(Server.findings.on_recorder(survey.id("R1")))
}

// ## Ways that the season went

// R1 stood at T1 for the whole season.
pub fn ten_nights_covered() -> Survey {
  survey = last_august()
  _ = log_all(survey.ann, [setting_out(survey), collection(survey, 11)])
  survey
}

// R1 stood at T1 from the 1st to the 11th, and was visited on the 5th.
pub fn log_three_visits(survey: Survey) -> List<Text> {
  log_all(survey.ann, [setting_out(survey), visit(survey, 5), collection(survey, 11)])
}

// R1 spends the 5th at base on its way to T2, where it gets fresh batteries on the 8th.
pub fn moved_to_t2() -> Survey {
  survey = last_august()
  _ = log_all(survey.ann, [
    setting_out(survey),
    collection(survey, 5),
    visit(survey, 6, "T2"),
    Report { ..visit(survey, 8, "T2"), battery_id: survey.id("Lithium") },
    collection(survey, 11, "T2"),
  ])

  survey
}

// R1 has a 3-night card, is visited on the 2nd in the dark, and is flooded from then to the 5th.
pub fn flooded() -> Survey {
  survey = last_august()
  _ = log_all(survey.ann, [
    Report { ..setting_out(survey), card_id: survey.id("Tiny") },
    visit(survey, 2, at: "22:00"),
    collection(survey, 11),
  ])

  _ = find(survey, mishap("Flooded", 2, 5))
  survey
}

// ## Reading it back

pub fn august_nights(survey: Survey, turbine: Str) -> TurbineNights {
  survey.bo.send(Server.nights.at_turbine(survey.id(turbine), survey.id("August"))).nights
}

// A letter for each night of the season.
pub fn august_at(survey: Survey, turbine: Str) -> Text {
  letters(august_nights(survey, turbine).outcomes)
}
