import test_tabs { BrowserTab, css }
import server/scenarios
import ./august { collection, visit }
import ./main { play }
import ./notebook { Line, Notebook, Sketch, date_of }
import ./survey { Survey, at_hour, log_all, set_up }
import ./visits

with scenarios, test_tabs

fn column(tab: BrowserTab, number: Int) -> List<Text> {
  tab.texts(css("tbody td:nth-child({number})"))
}

// These are logged out of order, as they are when someone catches up on their notebook.
fn survey_with_visits() -> Survey {
  survey = set_up()
  _ = log_all(survey.ann, [
    survey.leaving("R1", "T1", "02-20", battery: "Alkaline", card: "Large"),
    survey.collecting("R1", "T1", "02-27", mic_test: :replaced),
    Report { ..survey.leaving("R1", "T1", "02-28"), turbine_id: none },
  ])

  _ = log_all(survey.bo, [
    survey.leaving("R1", "T1", "02-24", battery: "Lithium", mic_test: :passed),
    survey.leaving("R2", "T2", "02-21"),
  ])

  survey
}

test "the log has everyone's visits, newest first, and says what each one was" {
  play(() => {
    tab = survey_with_visits().bo.open_tab("/visits")
    expect column(tab, 2) == ["R1", "R1", "R1", "R2", "R1"]
    expect column(tab, 3) == ["Base", "T1", "T1", "T2", "T1"]
    expect column(tab, 4) == ["Checked", "Collected", "Serviced", "Set out", "Set out"]
    expect column(tab, 5) == ["", "", "Lithium", "", "Alkaline"]
    expect column(tab, 6) == ["", "", "", "", "Large"]
    expect column(tab, 7)
      == ["Not tested", "Failed, replaced", "Passed", "Not tested", "Not tested"]
    expect column(tab, 8) == ["Ann", "Ann", "Bo", "Bo", "Ann"]
  })
}

test "a recorder's screen has its own visits, and what it has left after them" {
  play(() => {
    tab = survey_with_visits().bo.open_tab("/recorders")
    tab.click("R1")
    expect column(tab, 4) == ["Checked", "Collected", "Serviced", "Set out"]
    expect tab.texts(css(".facts dd"))
      == ["Base", "Not recording", "17 of 20 nights", "5 of 12 nights"]
  })
}

test "the log's search finds a visit by its date, and by nothing that isn't shown" {
  play(() => {
    tab = survey_with_visits().bo.open_tab("/visits")
    tab.type("Search", "Feb 24")
    expect column(tab, 4) == ["Serviced"]
    tab.type("Search", "5")
    expect tab.is_visible("No results")
  })
}

// ## Sorting by "When"

test "oldest first, a day's visits come by their times, and then as they were logged" {
  play(() => {
    survey = set_up()
    _ = log_all(survey.ann, [
      visit(survey, 1),
      collection(survey, 5, at: "10:00"),
      visit(survey, 5, "T2", at: "11:00"),
      collection(survey, 7, "T2", at: "09:00"),
      visit(survey, 7, "T3", at: "09:00"),
    ])

    for address in [Text("/visits"), "/recorders/{survey.id("R1")}"] {
      tab = survey.bo.open_tab(address)
      sort_by_when(tab)
      expect column(tab, 3) == ["T1", "T1", "T2", "T2", "T3"]
      expect column(tab, 4) == ["Set out", "Collected", "Set out", "Collected", "Set out"]
      sort_by_when(tab)
      expect column(tab, 3) == ["T3", "T2", "T2", "T1", "T1"]
      expect column(tab, 4) == ["Set out", "Collected", "Set out", "Collected", "Set out"]
    }
  })
}

type Sketches = List<Sketch> where 2 <= it.size <= 14

test "every table of visits sorts by day, then time, then the order of logging" (
  sketches: Sketches,
) {
  set_time_limit(2m)
  play(() => {
    survey = set_up()
    survey.set_time_zone("Pacific/Kiritimati")  // It's late on day 6 there.
    var notebook = Notebook { hour: 6 * 24 + 23 }
    for i, sketch in sketches {
      if not notebook.has_come(sketch) { continue }
      notebook.lines.push(Line { id: "Visit {i}", author: :ann, sketch })
      _ = survey.ann.send(Server.visits.log(Report {
        ..survey.leaving(sketch.device.label, "T1", "02-20"),
        day: date_of(sketch.day),
        time: at_hour(sketch.slot.hour).plus(1s * sketch.slot.second),
        notes: "Visit {i}",
      }))
    }

    all = notebook.as_made()
    for (address, lines) in [
      (Text("/visits"), all),
      ("/turbines/{survey.id("T1")}", all),
      ("/recorders/{survey.id("R1")}", all.filter(line => line.sketch.device is :r1)),
    ] {
      if lines.is_empty() { continue }
      (tab, oldest_first) = (survey.bo.open_tab(address), lines.map(line => line.id))

      // A third press goes back to the order that the table opens with.
      for expected in [oldest_first, oldest_first.reversed(), oldest_first.reversed()] {
        sort_by_when(tab)
        expect tab.texts(css(".visit-notes")) == expected
      }
    }
  })
}

fn sort_by_when(tab: BrowserTab) { tab.click(css(".visits th button", text: "When")) }
