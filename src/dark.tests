// Visits between dusk and dawn. The season is 1 to 10 August 2026, and needs 4 nights.
import test_tabs { BrowserTab, css }
import time
import server/scenarios
import ./coverage { letter }
import ./main { play }
import ./nights { TurbineNights }
import ./records { Report, Season }
import ./seasons
import ./supplies { SupplyDetails }
import ./survey { Survey, clock, ids_by_name, log_all, set_up }

with scenarios, test_tabs

fn august(day: Int) -> time.Date {
  time.Date.of(2026, 8, day) else panic("that isn't in August")
}

fn august_survey() -> Survey {
  var survey = set_up()
  season = Season {
    name: "August",
    first_night: august(1),
    last_night: august(10),
    nights_needed: 4,
  }

  survey.lead.send(Server.seasons.add(season))
  survey.lead.send(Server.supplies.add(:card, SupplyDetails { name: "Tiny", nights: 2 }))
  survey.lead.send(Server.supplies.add(:card, SupplyDetails { name: "Huge", nights: 20 }))
  survey.ids = ids_by_name(survey.lead)
  survey
}

// The microphone passes at every visit.
fn visit(survey: Survey, recorder: Str, turbine: Str, day: Int, at: Str) -> Report {
  report = survey.leaving(recorder, turbine, "01-01", mic_test: :passed)
  Report { ..report, day: august(day), time: clock(at) }
}

fn set_out(survey: Survey, recorder: Str, turbine: Str, day: Int, at: Str) -> Report {
  report = visit(survey, recorder, turbine, day, at)
  Report { ..report, battery_id: survey.id("Lithium"), card_id: survey.id("Huge") }
}

fn collect(survey: Survey, recorder: Str, turbine: Str, day: Int, at: Str) -> Report {
  Report { ..visit(survey, recorder, turbine, day, at), is_taken_away: true }
}

fn nights_at(survey: Survey, turbine: Str) -> TurbineNights {
  survey.bo.send(Server.nights.at_turbine(survey.id(turbine), survey.id("August"))).nights
}

fn letters(survey: Survey, turbine: Str) -> Text {
  nights_at(survey, turbine).outcomes.map(it => Text(letter(it))).join("")
}

fn open_calendar(survey: Survey) -> BrowserTab {
  survey.bo.open_tab("/?season={survey.id("August")}")
}

test "ten minutes around midnight don't cover a night" {
  play(() => {
    survey = august_survey()
    _ = log_all(survey.ann, [
      set_out(survey, "R1", "T1", 3, "23:55"),
      collect(survey, "R1", "T1", 4, "00:05"),
    ])

    tab = open_calendar(survey)
    expect tab.texts(css(".score"))[0] == "0 of 4"
    expect tab.attribute(css(".strip .night-disturbed"), "aria-label")
      == "Aug 3 · 1 night doubtful: the recorder was visited in the dark"

    tab.click("Download CSV")
    expect tab.downloads()[0].text().replace("\"", "").lines()[3]
      == "T1,2026-08-03,Doubtful,the recorder was visited in the dark"
  })
}

test "a recorder that's moved in the small hours covers that night at neither turbine" {
  play(() => {
    survey = august_survey()
    _ = log_all(survey.ann, [
      set_out(survey, "R2", "T2", 1, "12:00"),
      collect(survey, "R2", "T2", 5, "00:30"),
      visit(survey, "R2", "T3", 5, "01:00"),
      collect(survey, "R2", "T3", 7, "12:00"),
    ])

    expect nights_at(survey, "T2").outlook == :short
    expect letters(survey, "T2") == "CCCd......"
    expect letters(survey, "T3") == "....CC...."
  })
}
