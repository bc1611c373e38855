import test_tabs { css }
import server/scenarios { move_clock, wait }
import ./august { find, last_august }
import ./main { play }
import ./records { Loss, Report, Season }
import ./seasons
import ./survey { Survey, at_hour, date, log_all, set_up }

with scenarios, test_tabs

test "recorders are listed by when they stop, with what they have left" {
  play(() => {
    survey = set_up()
    _ = log_all(survey.ann, [
      survey.leaving("R2", "T1", "02-27", battery: "Alkaline", card: "Large"),
      survey.leaving("R3", "T2", "02-22", battery: "Lithium", card: "Small"),
    ])

    tab = survey.bo.open_tab("/recorders")
    expect tab.texts(css("tbody strong")) == ["R3", "R2", "R1"]
    expect tab.texts(css(".stop > *")) == [
      "Silent since Feb 26", "3 nights lost · card",
      "Visit by Fri, Mar 5", "4 nights left · batteries",
    ]
    expect tab.texts(css(".gauge"))
      == ["13 of 20 nights", "0 of 4 nights", "4 of 6 nights", "10 of 12 nights"]
    expect tab.is_visible("Not recording")
      and tab.is_visible("Never")
      and tab.is_visible("Feb 22, 2027")
  })
}

test "a recorder is due today if tonight would be the first night lost" {
  play(() => {
    survey = set_up()
    _ = log_all(survey.ann, [
      survey.leaving("R1", "T1", "02-23", battery: "Alkaline", card: "Large"),
      survey.leaving("R2", "T2", "03-01", battery: "Lithium", card: "Large", mic_test: :failed),
      survey.leaving("R3", "T3", "02-24", battery: "Alkaline", card: "Large"),
    ])

    expect survey.bo.open_tab("/recorders").texts(css(".stop > *")) == [
      "Visit today", "Won't record tonight · batteries",
      "Visit today", "Won't record tonight · microphone",
      "Visit by Tue, Mar 2", "1 night left · batteries",
    ]
  })
}

test "a recorder with several things wrong lists them all, so that one visit is enough" {
  play(() => {
    survey = set_up()
    _ = log_all(survey.ann, [
      survey.leaving("R1", "T1", "02-20", battery: "Alkaline", card: "Large", mic_test: :failed),
    ])
    expect survey.bo.open_tab("/recorders").texts(css(".stop > *"))
      == ["Silent since Feb 20", "9 nights lost · batteries and microphone"]
  })
}

test "a silent recorder's lost nights are counted from when it came to this turbine" {
  play(() => {
    survey = set_up()
    _ = log_all(survey.ann, [
      survey.leaving("R1", "T1", "02-20"),
      survey.collecting("R1", "T1", "02-27"),
      survey.leaving("R1", "T2", "02-27"),
    ])

    status = survey.bo.send(Server.forecast.soonest_first())[0]
    expect status.place == "T2" and status.stop?.nights_away == -2
  })
}

test "a visit that a new time zone leaves on tomorrow still says when the recorder stops" {
  play(() => {
    survey = set_up()
    _ = log_all(survey.ann, [
      survey.leaving("R1", "T1", "02-28", battery: "Lithium", card: "Large"),
      survey.leaving("R1", "T1", "03-01", battery: "Lithium", card: "Large"),
      survey.leaving("R2", "T2", "03-01", battery: "Alkaline", card: "Large"),
    ])

    survey.set_time_zone("Pacific/Honolulu")  // It's still February 28 there.
    [r2, r1, _] = survey.bo.send(Server.forecast.soonest_first()) else never
    expect r1.stop == Stop { night: date("03-13"), nights_away: 13, spent: [:card] }
    expect r2.stop == Stop { night: date("03-07"), nights_away: 7, spent: [:battery] }
    expect r2.place == "T2" and r2.battery == Gauge { left: 6, life: 6 }
  })
}

test "a screen that's left open overnight moves on to the next day" {
  play(() => {
    survey = set_up()
    _ = log_all(survey.ann, [
      survey.leaving("R1", "T1", "03-01", battery: "Alkaline", card: "Large"),
    ])
    tab = survey.ann.open_tab("/recorders")
    expect tab.is_visible("6 nights left · batteries")
    move_clock(16h)
    wait(16m)
    expect tab.is_visible("5 nights left · batteries")
  })
}

test "a gauge's bar is as long as the life that's left" {
  play(() => {
    survey = set_up()
    _ = log_all(survey.ann, [survey.leaving("R1", "T1", "02-24", battery: "Lithium")])
    tab = survey.ann.open_tab("/recorders/{survey.id("R1")}")
    share = tab.bounding_box(css(".bar > *")).width / tab.bounding_box(css(".bar")).width
    expect tab.texts(css(".gauge")) == ["15 of 20 nights"] and (share * 20.0).round() == 15.0
  })
}

// ## Findings

// It's 13:00. R1 was set out five days ago, when a season of 30 nights that needs 10 began.
fn five_days_in() -> Survey {
  survey = last_august()
  move_clock(4h)
  season = Season {
    name: "Spring",
    first_night: date("02-24"),
    last_night: date("03-25"),
    nights_needed: 10,
  }

  survey.lead.send(Server.seasons.add(season))
  _ = log_all(survey.ann, [
    survey.leaving("R1", "T1", "02-24", battery: "Lithium", card: "Huge", mic_test: :passed),
  ])
  survey
}

test "a recorder whose card was found to be full is stopped, until it gets a fresh one" {
  play(() => {
    survey = five_days_in()
    turbine = survey.ann.open_tab("/turbines/{survey.id("T1")}")
    expect turbine.texts(css("h1")) == ["T1 On course"]

    _ = find(survey, Loss { cause: :card, first_night: date("02-27") })
    list = survey.ann.open_tab("/recorders")
    turbine.reload()
    expect list.texts(css(".stop > *")) == ["Silent since Feb 27", "2 nights lost · card"]
    expect list.texts(css(".gauge")) == ["15 of 20 nights", "0 of 20 nights"]
    expect turbine.texts(css("h1")) == ["T1 Needs a visit"]

    fresh_card = survey.leaving("R1", "T1", "03-01", card: "Huge", mic_test: :passed)
    _ = log_all(survey.ann, [Report { ..fresh_card, time: at_hour(12) }])
    turbine.reload()
    expect turbine.texts(css(".stop small")) == ["15 nights left · batteries"]
    expect turbine.texts(css("h1")) == ["T1 On course"]
    expect turbine.texts(css(".stats dd")) == ["3 of 10", "0", "2", "25"]
  })
}

test "a stolen recorder is out of action, and won't record any night to come" {
  play(() => {
    survey = five_days_in()
    _ = find(survey, Loss { cause: :other, first_night: date("02-27"), note: "Stolen" })
    tab = survey.ann.open_tab("/recorders")
    expect tab.texts(css(".stop > *")) == ["Out of action since Feb 27", "2 nights lost"]
    expect tab.texts(css(".gauge")) == ["15 of 20 nights", "15 of 20 nights"]

    tab.visit("/turbines/{survey.id("T1")}")
    expect tab.count(css(`.day[aria-label$="Won't record"]`)) == 25
    expect tab.texts(css(".runs li > :last-child"))[1..3] == [
      "2 nights lost: the recorder was out of action",
      "15 nights to come that will be lost without a visit: the recorder is out of action",
    ]

    _ = find(survey, Loss { cause: :batteries, first_night: date("02-25") })
    tab.visit("/recorders")
    expect tab.texts(css(".stop > *"))
      == ["Silent since Feb 25", "4 nights lost · batteries · out of action from Feb 27"]
  })
}

test "a finding that a new time zone leaves on tonight or tomorrow still stops its recorder" {
  (time_zone, notice, detail) = each(
    ("Pacific/Kiritimati", "Visit by Tue, Mar 16", "14 nights left · batteries and card"),
    ("UTC", "Visit today", "Won't record tonight · out of action from Mar 1"),
    ("Pacific/Pago_Pago", "Visit by Mon, Mar 1", "1 night left · out of action from Mar 1"),
  )

  play(() => {
    survey = last_august()
    _ = log_all(survey.ann, [survey.leaving("R1", "T1", "02-24", battery: "Lithium", card: "Huge")])
    move_clock(1h)
    survey.set_time_zone("Pacific/Kiritimati")  // It's just March 2 there.
    night = date("03-01")
    _ = find(survey, Loss { cause: :other, first_night: night, last_night: night, note: "Flooded" })
    survey.set_time_zone(time_zone)
    expect survey.ann.open_tab("/recorders").texts(css(".stop > *")) == [notice, detail]
  })
}
