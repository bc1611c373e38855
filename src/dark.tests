// Visits between dusk and dawn. The season is 1 to 10 August 2026, and needs 4 nights.
import calls { Edit, Seen }
import test_tabs { BrowserTab, css }
import time
import server/scenarios { kill, move_clock, start, wait }
import ./corrections
import ./coverage { letter }
import ./main { play }
import ./nights { TurbineNights }
import ./records { Report, Season }
import ./seasons
import ./supplies { SupplyDetails }
import ./survey { Survey, clock, date, ids_by_name, log_all, set_up }
import ./visits

with scenarios, test_tabs

fn august(day: Int) -> time.Date {
  time.Date.of(2026, 8, day) else panic("that isn't in August")
}

fn august_survey() -> Survey {
  var survey = set_up()
  season = Season {
    name: "August",
    first_night: august(1),
    last_night: august(10),
    nights_needed: 4,
  }

  survey.lead.send(Server.seasons.add(season))
  survey.lead.send(Server.supplies.add(:card, SupplyDetails { name: "Tiny", nights: 2 }))
  survey.lead.send(Server.supplies.add(:card, SupplyDetails { name: "Huge", nights: 20 }))
  survey.ids = ids_by_name(survey.lead)
  survey
}

// The microphone passes at every visit.
fn visit(survey: Survey, recorder: Str, turbine: Str, day: Int, at: Str) -> Report {
  report = survey.leaving(recorder, turbine, "01-01", mic_test: :passed)
  Report { ..report, day: august(day), time: clock(at) }
}

fn set_out(survey: Survey, recorder: Str, turbine: Str, day: Int, at: Str) -> Report {
  report = visit(survey, recorder, turbine, day, at)
  Report { ..report, battery_id: survey.id("Lithium"), card_id: survey.id("Huge") }
}

fn collect(survey: Survey, recorder: Str, turbine: Str, day: Int, at: Str) -> Report {
  Report { ..visit(survey, recorder, turbine, day, at), is_taken_away: true }
}

fn nights_at(survey: Survey, turbine: Str) -> TurbineNights {
  survey.bo.send(Server.nights.at_turbine(survey.id(turbine), survey.id("August"))).nights
}

fn letters(survey: Survey, turbine: Str) -> Text {
  nights_at(survey, turbine).outcomes.map(it => Text(letter(it))).join("")
}

fn open_calendar(survey: Survey) -> BrowserTab {
  survey.bo.open_tab("/?season={survey.id("August")}")
}

test "ten minutes around midnight don't cover a night" {
  play(() => {
    survey = august_survey()
    _ = log_all(survey.ann, [
      set_out(survey, "R1", "T1", 3, "23:55"),
      collect(survey, "R1", "T1", 4, "00:05"),
    ])

    tab = open_calendar(survey)
    expect tab.texts(css(".score"))[0] == "0 of 4"
    expect tab.attribute(css(".strip .night-disturbed"), "aria-label")
      == "Aug 3 · 1 night doubtful: the recorder was visited in the dark"

    tab.click("Download CSV")
    expect tab.downloads()[0].text().replace("\"", "").lines()[3]
      == "T1,2026-08-03,Doubtful,the recorder was visited in the dark"

    expect tab.texts(css(".legend li")).has("Doubtful, visited in the dark")
    tab.click("T1")
    expect tab.texts(css(".stats dd")) == ["0 of 4", "1", "0", "0"]
    expect tab.texts(css(".day.night-disturbed")) == ["3"]
    expect tab.texts(css(".legend li")).has("Doubtful, visited in the dark")
    expect tab.is_visible("1 night doubtful: the recorder was visited in the dark")
  })
}

test "a recorder that's moved in the small hours covers that night at neither turbine" {
  play(() => {
    survey = august_survey()
    _ = log_all(survey.ann, [
      set_out(survey, "R2", "T2", 1, "12:00"),
      collect(survey, "R2", "T2", 5, "00:30"),
      visit(survey, "R2", "T3", 5, "01:00"),
      collect(survey, "R2", "T3", 7, "12:00"),
    ])

    expect nights_at(survey, "T2").outlook == :short
    expect letters(survey, "T2") == "CCCd......"
    expect letters(survey, "T3") == "....CC...."
  })
}

test "dusk and dawn themselves are by day, and changing them works out past nights again" {
  play(() => {
    survey = august_survey()
    reports = [set_out(survey, "R1", "T1", 1, "20:00"), collect(survey, "R1", "T1", 3, "06:00")]
    ids = log_all(survey.ann, reports)
    expect letters(survey, "T1") == "CC........"

    for i, at in ["20:01", "05:59"] {
      change = Edit.of(reports[i], Report { ..reports[i], time: clock(at) })
      _ = survey.ann.send(Server.corrections.correct(ids[i], change))
    }

    expect letters(survey, "T1") == "dd........"
    survey.set_dark(clock("21:00"), clock("05:00"))
    expect letters(survey, "T1") == "CC........"
    kill()
    start([])
    expect letters(survey, "T1") == "CC........"
  })
}

test "a card that's changed in the small hours doesn't save that night" {
  play(() => {
    survey = august_survey()
    _ = log_all(survey.ann, [
      Report { ..set_out(survey, "R1", "T1", 1, "12:00"), card_id: survey.id("Tiny") },
      Report { ..visit(survey, "R1", "T1", 4, "02:00"), card_id: survey.id("Huge") },
      collect(survey, "R1", "T1", 6, "12:00"),
    ])

    expect letters(survey, "T1") == "CCSCC....."
  })
}

test "another recorder at the turbine covers the night, unless it's disturbed too" {
  play(() => {
    survey = august_survey()
    for recorder in ["R1", "R2"] {
      _ = log_all(survey.ann, [
        set_out(survey, recorder, "T1", 1, "12:00"),
        collect(survey, recorder, "T1", 4, "12:00"),
      ])
    }

    _ = log_all(survey.ann, [visit(survey, "R1", "T1", 2, "22:00")])
    expect letters(survey, "T1") == "CCC......."

    second = visit(survey, "R2", "T1", 3, "03:00")
    id = survey.ann.send(Server.visits.log(second))
    expect letters(survey, "T1") == "CdC......."
    survey.ann.send(Server.corrections.strike_out(id, Seen.of(second), "Wrong recorder"))
    expect letters(survey, "T1") == "CCC......."
  })
}

// ## Tonight

// The season is just tonight, which is 1 March 2027.
fn last_chance() -> Survey {
  survey = set_up()
  saved = survey.lead.send(Server.seasons.list())[0].season
  season = Season {
    ..saved,
    first_night: date("03-01"),
    last_night: date("03-01"),
    nights_needed: 1,
  }

  _ = survey.lead.send(Server.seasons.update(survey.id("Thaw"), Edit.of(saved, season)))
  survey
}

fn badges(tab: BrowserTab) -> List<Text> {
  wait(5s)  // An open screen's queries are run every 2 seconds.
  tab.texts(css(".turbine-row .badge"))
}

test "once dusk has passed, nobody is sent to get tonight" {
  play(() => {
    survey = last_chance()
    _ = log_all(survey.ann, [
      survey.leaving("R2", "T2", "03-01", battery: "Lithium", card: "Large"),
      survey.leaving("R3", "T3", "02-20", battery: "Lithium", card: "Small"),
    ])

    tab = survey.bo.open_tab("/")
    move_clock(10h)  // It's 19:00.
    expect badges(tab) == ["Needs a visit", "On course", "Needs a visit"]
    move_clock(1h)
    expect badges(tab) == ["Needs a visit", "On course", "Needs a visit"]
    move_clock(1m)
    expect badges(tab) == ["Falls short", "On course", "Falls short"]
    expect survey.bo.open_tab("/turbines/{survey.id("T3")}")
      .is_visible("1 night that it's too late to save: the card was full")

    _ = log_all(survey.ann, [
      Report { ..survey.leaving("R2", "T2", "03-01"), time: clock("20:01") },
    ])
    expect badges(tab)[1] == "Falls short"
  })
}

test "no badge hopes for a disturbed night, even if a new time zone has put dusk ahead again" {
  play(() => {
    survey = last_chance()
    move_clock(13h)
    report = survey.leaving("R1", "T1", "03-01", battery: "Lithium", card: "Large")
    _ = log_all(survey.ann, [Report { ..report, time: clock("21:00") }])
    survey.set_time_zone("America/Denver")  // It's 15:00 there.
    tab = survey.bo.open_tab("/")
    expect badges(tab) == ["Falls short", "Needs a visit", "Needs a visit"]
  })
}
