// Visits between dusk and dawn. The season is 1 to 10 August 2026, and needs 4 nights.
import calls { Edit, Seen }
import test_tabs { BrowserTab, css }
import server/scenarios { kill, move_clock, start, wait }
import ./answers { download_csv }
import ./august { august_at, august_nights, collection, last_august, setting_out, visit }
import ./corrections
import ./main { play }
import ./records { Report, Season }
import ./seasons
import ./survey { Survey, clock, date, log_all, set_up }
import ./visits

with scenarios, test_tabs

fn open_calendar(survey: Survey) -> BrowserTab {
  survey.bo.open_tab("/?season={survey.id("August")}")
}

test "ten minutes around midnight don't cover a night" {
  play(() => {
    survey = last_august(nights_needed: 4)
    _ = log_all(survey.ann, [
      setting_out(survey, 3, at: "23:55"),
      collection(survey, 4, at: "00:05"),
    ])

    tab = open_calendar(survey)
    expect tab.texts(css(".score"))[0] == "0 of 4"
    expect tab.attribute(css(".strip .night-disturbed"), "aria-label")
      == "Aug 3 · 1 night doubtful: the recorder was visited in the dark"

    expect download_csv(tab)[3]
      == ["T1", "2026-08-03", "Doubtful", "the recorder was visited in the dark"]

    expect tab.texts(css(".legend li")).has("Doubtful, visited in the dark")
    tab.click("T1")
    expect tab.texts(css(".stats dd")) == ["0 of 4", "1", "0", "0"]
    expect tab.texts(css(".day.night-disturbed")) == ["3"]
    expect tab.texts(css(".legend li")).has("Doubtful, visited in the dark")
    expect tab.is_visible("1 night doubtful: the recorder was visited in the dark")
  })
}

test "a recorder that's moved in the small hours covers that night at neither turbine" {
  play(() => {
    survey = last_august(nights_needed: 4)
    _ = log_all(survey.ann, [
      setting_out(survey, 1, "T2", recorder: "R2"),
      collection(survey, 5, "T2", recorder: "R2", at: "00:30"),
      visit(survey, 5, "T3", recorder: "R2", at: "01:00"),
      collection(survey, 7, "T3", recorder: "R2"),
    ])

    expect august_nights(survey, "T2").outlook == :short
    expect august_at(survey, "T2") == "CCCd......"
    expect august_at(survey, "T3") == "....CC...."
  })
}

test "dusk and dawn themselves are by day, and changing them works out past nights again" {
  play(() => {
    survey = last_august(nights_needed: 4)
    reports = [setting_out(survey, 1, at: "20:00"), collection(survey, 3, at: "06:00")]
    ids = log_all(survey.ann, reports)
    expect august_at(survey, "T1") == "CC........"

    for i, at in ["20:01", "05:59"] {
      change = Edit.of(reports[i], Report { ..reports[i], time: clock(at) })
      _ = survey.ann.send(Server.corrections.correct(ids[i], change))
    }

    expect august_at(survey, "T1") == "dd........"
    survey.set_dark(clock("21:00"), clock("05:00"))
    expect august_at(survey, "T1") == "CC........"
    kill()
    start([])
    expect august_at(survey, "T1") == "CC........"
  })
}

test "a card that's changed in the small hours doesn't save that night" {
  play(() => {
    survey = last_august(nights_needed: 4)
    _ = log_all(survey.ann, [
      Report { ..setting_out(survey, 1), card_id: survey.id("Tiny") },
      Report { ..visit(survey, 5, at: "02:00"), card_id: survey.id("Huge") },
      collection(survey, 7),
    ])

    expect august_at(survey, "T1") == "CCCSCC...."
  })
}

test "another recorder at the turbine covers the night, unless it's disturbed too" {
  play(() => {
    survey = last_august(nights_needed: 4)
    for recorder in ["R1", "R2"] {
      _ = log_all(survey.ann, [
        setting_out(survey, 1, recorder: recorder),
        collection(survey, 4, recorder: recorder),
      ])
    }

    _ = log_all(survey.ann, [visit(survey, 2, at: "22:00")])
    expect august_at(survey, "T1") == "CCC......."

    second = visit(survey, 3, recorder: "R2", at: "03:00")
    id = survey.ann.send(Server.visits.log(second))
    expect august_at(survey, "T1") == "CdC......."
    survey.ann.send(Server.corrections.strike_out(id, Seen.of(second), "Wrong recorder"))
    expect august_at(survey, "T1") == "CCC......."
  })
}

// ## Tonight

// The season is just tonight, which is 1 March 2027.
fn last_chance() -> Survey {
  survey = set_up()
  saved = survey.lead.send(Server.seasons.list())[0].season
  season = Season {
    ..saved,
    first_night: date("03-01"),
    last_night: date("03-01"),
    nights_needed: 1,
  }

  _ = survey.lead.send(Server.seasons.update(survey.id("Thaw"), Edit.of(saved, season)))
  survey
}

fn badges(tab: BrowserTab) -> List<Text> {
  wait(5s)  // An open screen's queries are run every 2 seconds.
  tab.texts(css(".turbine-row .badge"))
}

test "once dusk has passed, nobody is sent to get tonight" {
  play(() => {
    survey = last_chance()
    _ = log_all(survey.ann, [
      survey.leaving("R2", "T2", "03-01", battery: "Lithium", card: "Large"),
      survey.leaving("R3", "T3", "02-20", battery: "Lithium", card: "Small"),
    ])

    tab = survey.bo.open_tab("/")
    move_clock(10h)  // It's 19:00.
    expect badges(tab) == ["Needs a visit", "On course", "Needs a visit"]
    move_clock(1h)
    expect badges(tab) == ["Needs a visit", "On course", "Needs a visit"]
    move_clock(1m)
    expect badges(tab) == ["Falls short", "On course", "Falls short"]
    expect survey.bo.open_tab("/turbines/{survey.id("T3")}")
      .is_visible("1 night that it's too late to save: the card was full")

    _ = log_all(survey.ann, [
      Report { ..survey.leaving("R2", "T2", "03-01"), time: clock("20:01") },
    ])
    expect badges(tab)[1] == "Falls short"
  })
}

test "no badge hopes for a disturbed night, even if a new time zone has put dusk ahead again" {
  play(() => {
    survey = last_chance()
    move_clock(13h)
    report = survey.leaving("R1", "T1", "03-01", battery: "Lithium", card: "Large")
    _ = log_all(survey.ann, [Report { ..report, time: clock("21:00") }])
    survey.set_time_zone("America/Denver")  // It's 15:00 there.
    tab = survey.bo.open_tab("/")
    expect badges(tab) == ["Falls short", "Needs a visit", "Needs a visit"]
  })
}
