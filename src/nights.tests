import calls { Edit, Seen }
import test_tabs { BrowserTab, css }
import server/scenarios { becomes_true, move_clock, wait }
import ./answers { download_csv, letters }
import ./corrections
import ./main { play }
import ./recorders
import ./records { Report, Season }
import ./survey { at_hour, busy_survey, date, ids_by_name, log_all, set_up, two_out }
import ./supplies { SupplyDetails }

with scenarios

test "each turbine's nights are worked out from everyone's visits, even those before the season" {
  play(() => {
    [t1, t2, t3] = busy_survey().ann.send(Server.nights.overview(none)).turbines else never
    expect letters(t1.outcomes) == "CCCCCCCC??SSSSSSSSX"
    expect letters(t2.outcomes) == ".ffffSS????SSSSSSSS"
    expect letters(t3.outcomes) == ".......????????????"
    expect t1.tally
      == Tally { covered: 8, doubtful: 1, untested: 1, lost: 0, due: 1, savable: 9, to_come: 10 }
    expect t2.tally
      == Tally { covered: 0, doubtful: 6, untested: 2, lost: 2, due: 2, savable: 8, to_come: 10 }
    expect [t1.outlook, t2.outlook, t3.outlook] == [:enough, :needs_visit, :on_course]
  })
}

test "if the lead finds that cards fill sooner, past nights are lost too" {
  play(() => {
    survey = busy_survey()
    large = SupplyDetails { name: "Large", nights: 12 }
    change = Edit.of(large, SupplyDetails { ..large, nights: 9 })
    _ = survey.lead.send(Server.supplies.update(survey.id("Large"), change))
    t1 = survey.ann.send(Server.nights.overview(none)).turbines[0]
    expect letters(t1.outcomes) == "CCCCCCCSSSSSSSSSSSX" and t1.outlook == :needs_visit
  })
}

fn listed(name: Str, first_night: Str, last_night: Str) -> ListedSeason {
  season = Season {
    name,
    first_night: date(first_night),
    last_night: date(last_night),
    nights_needed: 1,
  }

  ListedSeason { id: name, season }
}

fn local(day: Str, hour: Int) -> LocalTime { LocalTime { date: date(day), time: at_hour(hour) } }

fn shown(today: Str, asked_for: Text? = none, hour: Int = 12) -> (Text, Int) {
  all = [
    listed("spring", "04-01", "05-31"), listed("trial", "04-10", "04-11"),
    listed("summer", "06-10", "06-19"),
  ]
  period =
    period_to_show(all, asked_for, local(today, hour), at_hour(20)) else panic("there are seasons")
  (period.name, period.past_count)
}

test "the season that's shown is the one asked for, or else the one that matters today" {
  expect period_to_show([], none, local("04-01", 12), at_hour(20)) is none
  expect shown("03-01") == ("spring", 0) and shown("04-01") == ("spring", 0)
  expect shown("04-20") == ("spring", 19) and shown("04-20", "removed") == ("spring", 19)
  expect shown("06-05") == ("spring", 61)
  expect shown("06-19") == ("summer", 9) and shown("12-01") == ("summer", 10)
  expect shown("12-01", "spring") == ("spring", 61)
}

test "a night is over at nine the next morning" {
  expect [0, 8, 9, 23].map(hour => shown("04-02", hour: hour).1) == [0, 0, 1, 1]
  expect shown("04-01", hour: 2) == ("spring", 0)
  expect shown("06-20", hour: 8) == ("summer", 9) and shown("06-20", hour: 9) == ("summer", 10)
}

// ## Through the page

// What a screen reader hears of the strip in this row, where the first turbine's is 1.
fn strip(tab: BrowserTab, row: Int) -> List<Text> {
  runs = ".turbine-row:nth-child({row + 1}) .strip > span"
  List.filled_by(tab.count(css(runs)), i => {
    tab.attribute(css("{runs}:nth-child({i + 1})"), "aria-label") else ""
  })
}

test "the first screen draws each turbine's nights, and adds them up" with test_tabs {
  play(() => {
    tab = busy_survey().bo.open_tab("/")
    expect tab.is_visible("Thaw · Feb 20 – Mar 10, 2027 · 8 nights needed at every turbine")
    expect tab.texts(css(".stats dd")) == ["1 of 3", "8", "9", "2"]
    expect tab.texts(css(".score")) == ["8 of 8", "0 of 8", "0 of 8"]
    expect tab.texts(css(".turbine-row .badge")) == ["Enough nights", "Needs a visit", "On course"]
    expect tab.texts(css(".axis > *")) == ["Feb 22", "Mar 1", "Mar 8", "Tonight"]
    expect strip(tab, 2) == [
      "Feb 20 · 1 night with no recorder",
      "Feb 21 – Feb 24 · 4 nights doubtful: the next microphone test failed",
      "Feb 25 – Feb 26 · 2 nights lost: the card was full",
      "Feb 27 – Feb 28 · 2 nights doubtful: the microphone hasn't been tested since",
      "Mar 1 – Mar 2 · 2 nights to come that should be recorded",
      "Mar 3 – Mar 10 · 8 nights to come that will be lost without a visit: the card will be full",
    ]
    expect tab.texts(css(".soonest li > a")) == ["R1 at T1", "R2 at T2", "R3 at T3"]
  })
}

test "each run of nights is drawn in its own color, as wide as its nights" with test_tabs {
  play(() => {
    tab = busy_survey().bo.open_tab("/")
    whole = tab.bounding_box(css(".turbine-row:nth-child(3) .strip"))
    for (look, first, count) in [
      ("suspect", 1, 4), ("lost", 5, 2), ("untested", 7, 2), ("due", 9, 2), ("silent", 11, 8),
    ] {
      run = tab.bounding_box(css(".turbine-row:nth-child(3) .night-{look}"))
      expect ((run.x - whole.x) * 19.0 / whole.width).round() == F64(first)
      expect (run.width * 19.0 / whole.width).round() == F64(count)
    }

    tonight = tab.bounding_box(css(".turbine-row:nth-child(3) .tonight"))
    expect ((tonight.x - whole.x) * 19.0 / whole.width).round() == 9.0
    tab.resize(390, 800)
    expect not tab.overflows_horizontally(css("html"))
  })
}

test "a turbine's screen has each night on its own date, with the reasons and the visits"
    with test_tabs {
  play(() => {
    tab = busy_survey().ann.open_tab("/")
    tab.click("T2")
    expect tab.texts(css("h1")) == ["T2 Needs a visit"]
    expect tab.texts(css(".stats dd")) == ["0 of 8", "6", "A test could cover 2", "2", "10"]
    expect tab.texts(css(".month h3")) == ["February 2027", "March 2027"]
    expect tab.texts(css(".day.night-suspect")) == ["21", "22", "23", "24"]
    expect tab.texts(css(".day.night-lost")) == ["25", "26"]
    expect tab.texts(css(".day.night-untested")) == ["27", "28"]
    expect tab.texts(css(".day.night-due")) == ["1", "2"]
    expect tab.texts(css(".day[aria-current]")) == ["1"]
    expect tab.texts(css(".day[aria-label$='after a visit']")) == ["21", "27"]
    expect tab.texts(css(".runs li > :last-child"))[2] == "2 nights lost: the card was full"
    expect tab.texts(css(".soonest a")) == ["R2"]
    expect tab.texts(css("tbody td:nth-child(4)")) == ["Serviced", "Set out"]
  })
}

test "each run of nights that will be lost gives its cause" with test_tabs {
  play(() => {
    survey = set_up()
    _ = log_all(survey.ann, [
      survey.leaving("R1", "T1", "02-25", battery: "Alkaline", card: "Large", mic_test: :failed),
    ])

    tab = survey.ann.open_tab("/turbines/{survey.id("T1")}")
    to_be_lost = "to come that will be lost without a visit"
    expect tab.texts(css(".runs li > :last-child"))[2..] == [
      "2 nights {to_be_lost}: the microphone had failed, and wasn't replaced",
      "6 nights {to_be_lost}: the batteries will be flat",
      "2 nights {to_be_lost}: the batteries will be flat and the card will be full",
    ]
  })
}

test "the lead's calendar turns green as a surveyor's microphone passes" with test_tabs {
  play(() => {
    survey = busy_survey()
    tab = survey.lead.open_tab("/")
    _ = log_all(survey.bo, [survey.collecting("R3", "T3", "03-01", mic_test: :passed)])
    expect becomes_true(15s, () => tab.texts(css(".score")) == ["8 of 8", "0 of 8", "2 of 8"])
    expect tab.texts(css(".soonest li > a")) == ["R1 at T1", "R2 at T2"]
  })
}

test "a test that's passed at dawn doesn't cover the night until it's over" with test_tabs {
  play(() => {
    survey = set_up()
    survey.set_time_zone("America/Noronha")  // It's 07:00 there.
    _ = log_all(survey.ann, [
      survey.leaving("R1", "T1", "02-21", battery: "Lithium", card: "Large"),
      Report { ..survey.collecting("R1", "T1", "03-01", mic_test: :passed), time: at_hour(6) },
    ])

    tab = survey.ann.open_tab("/")
    expect tab.texts(css(".score"))[0] == "7 of 8"
    expect tab.texts(css(".turbine-row .badge"))[0] == "On course"
    expect strip(tab, 1)[2] == "Feb 28 · 1 night to come that should be recorded"
    expect tab.attribute(css(".axis .tonight"), "style")?.contains("--at: 9") == true

    move_clock(2h)
    wait(5s)  // An open screen's queries are run every 2 seconds.
    expect tab.texts(css(".score"))[0] == "8 of 8"
    expect tab.texts(css(".turbine-row .badge"))[0] == "Enough nights"
  })
}

test "in the early morning, nobody is sent to save a night that's already past saving"
    with test_tabs {
  play(() => {
    survey = set_up()
    survey.set_time_zone("Atlantic/Azores")  // It's 08:00 there.

    // T1 needs 8 nights. Last night's card was full, so it can get only 4 and the 3 that are left.
    season = survey.lead.send(Server.seasons.list())[0].season
    shorter = Edit.of(season, Season { ..season, last_night: date("03-03") })
    _ = survey.lead.send(Server.seasons.update(survey.id("Thaw"), shorter))
    _ = log_all(survey.ann, [
      survey.leaving("R1", "T1", "02-24", battery: "Lithium", card: "Small"),
    ])

    tab = survey.ann.open_tab("/")
    expect tab.texts(css(".turbine-row .badge"))[0] == "Falls short"
    expect strip(tab, 1)[2..] == [
      "Feb 28 · 1 night that it's too late to save: the card was full",
      "Mar 1 – Mar 3 · 3 nights to come that will be lost without a visit: the card will be full",
    ]
  })
}

test "another season counts only its own nights, against its own number" with test_tabs {
  play(() => {
    survey = busy_survey()
    trial = Season {
      name: "Trial",
      first_night: date("02-10"),
      last_night: date("02-21"),
      nights_needed: 5,
    }

    survey.lead.send(Server.seasons.add(trial))
    tab = survey.ann.open_tab("/")
    tab.type("Season", "Trial")
    tab.reload()
    expect tab.texts(css(".score")) == ["4 of 5", "0 of 5", "0 of 5"]
    expect tab.texts(css(".turbine-row .badge"))[0] == "Falls short"
    expect not tab.is_visible("Tonight")
  })
}

test "of two seasons that are under way the later is shown, and removing them changes no visit"
    with test_tabs {
  play(() => {
    survey = two_out()
    trial = Season {
      name: "Trial",
      first_night: date("02-25"),
      last_night: date("03-05"),
      nights_needed: 2,
    }

    survey.lead.send(Server.seasons.add(trial))
    tab = survey.ann.open_tab("/")
    expect tab.is_visible("Trial · Feb 25 – Mar 5, 2027 · 2 nights needed at every turbine")

    [thaw_row, trial_row] = survey.lead.send(Server.seasons.list()) else never
    survey.lead.send(Server.seasons.remove(Seen.of(trial_row)))
    tab.visit("/?season={trial_row.id}")
    expect tab.is_visible("Thaw · Feb 20 – Mar 10, 2027 · 8 nights needed at every turbine")

    survey.lead.send(Server.seasons.remove(Seen.of(thaw_row)))
    tab.visit("/turbines/{survey.id("T1")}")
    expect tab.texts(css("h1")) == ["The lead hasn't added a season yet."]
    tab.visit("/visits")
    expect tab.texts(css("tbody td:nth-child(2)")) == ["R2", "R1"]
  })
}

test "the spreadsheet has a row for each turbine and each night that's over" with test_tabs {
  play(() => {
    tab = busy_survey().bo.open_tab("/")
    rows = download_csv(tab)
    expect tab.downloads()[0].name == "Thaw nights.csv" and rows.size == 1 + 3 * 9
    expect rows[1] == ["T1", "2027-02-20", "Covered", "the next microphone test passed"]
    expect rows[15] == ["T2", "2027-02-25", "Lost", "the card was full"]
    expect rows[27] == ["T3", "2027-02-28", "Doubtful", "the microphone hasn't been tested since"]
  })
}

test "the spreadsheet keeps a turbine's name in one cell, and doesn't let it run as a formula"
    with test_tabs {
  play(() => {
    survey = two_out()
    quoted: Text = `North, "old" mast`
    survey.rename_turbine("T1", quoted)
    survey.rename_turbine("T2", "=1+1")
    rows = download_csv(survey.bo.open_tab("/"))
    expect rows[0] == ["Turbine", "Night", "Result", "Reason"] and rows.all(row => row.size == 4)
    expect rows[1..].map(row => row[0])
      == List.filled(9, Text("'=1+1")) + List.filled(9, quoted) + List.filled(9, Text("T3"))
  })
}

test "a month has each day under its weekday, and no mark for a visit that's struck out"
    with test_tabs {
  play(() => {
    survey = busy_survey()
    wrong = survey.leaving("R2", "T2", "02-23")
    survey.bo.send(
      Server.corrections.strike_out(log_all(survey.bo, [wrong])[0], Seen.of(wrong), "Wrong day")
    )
    tab = survey.ann.open_tab("/turbines/{survey.id("T2")}")
    expect tab.texts(css(".day[aria-label$='after a visit']")) == ["21", "27"]
    for (day, weekday) in [("19", "Fri"), ("21", "Sun"), ("22", "Mon")] {
      expect tab.bounding_box(css(".month:first-child .day", text: day)).x
        == tab.bounding_box(css(".month:first-child small", text: weekday)).x
    }
  })
}

test "the first screen lists the six recorders that stop soonest, and counts the rest"
    with test_tabs {
  play(() => {
    var survey = set_up()
    survey.lead.send(Server.recorders.add("R4, R5, R6, R7, R8"))
    survey.ids = ids_by_name(survey.lead)
    for number in 1..=7 {
      _ = log_all(survey.ann, [
        survey.leaving("R{number}", "T1", "02-{28 - number}", battery: "Lithium", card: "Large"),
      ])
    }

    tab = survey.ann.open_tab("/")
    expect tab.texts(css(".soonest li > a")) == [7, 6, 5, 4, 3, 2].map(number => "R{number} at T1")
    expect tab.is_visible("See all 7 that are out")
  })
}
