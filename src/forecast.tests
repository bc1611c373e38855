import test_tabs { css }
import server/scenarios { move_clock, wait }
import ./main { play }
import ./survey { date, log_all, set_up }

with scenarios, test_tabs

test "recorders are listed by when they stop, with what they have left" {
  play(() => {
    survey = set_up()
    _ = log_all(survey.ann, [
      survey.leaving("R2", "T1", "02-27", battery: "Alkaline", card: "Large"),
      survey.leaving("R3", "T2", "02-22", battery: "Lithium", card: "Small"),
    ])

    tab = survey.bo.open_tab("/recorders")
    expect tab.texts(css("tbody strong")) == ["R3", "R2", "R1"]
    expect tab.texts(css(".stop > *")) == [
      "Silent since Feb 26", "3 nights lost · card",
      "Visit by Fri, Mar 5", "4 nights left · batteries",
    ]
    expect tab.texts(css(".gauge"))
      == ["13 of 20 nights", "0 of 4 nights", "4 of 6 nights", "10 of 12 nights"]
    expect tab.is_visible("Not recording")
      and tab.is_visible("Never")
      and tab.is_visible("Feb 22, 2027")
  })
}

test "a recorder is due today if tonight would be the first night lost" {
  play(() => {
    survey = set_up()
    _ = log_all(survey.ann, [
      survey.leaving("R1", "T1", "02-23", battery: "Alkaline", card: "Large"),
      survey.leaving("R2", "T2", "03-01", battery: "Lithium", card: "Large", mic_test: :failed),
      survey.leaving("R3", "T3", "02-24", battery: "Alkaline", card: "Large"),
    ])

    expect survey.bo.open_tab("/recorders").texts(css(".stop > *")) == [
      "Visit today", "Won't record tonight · batteries",
      "Visit today", "Won't record tonight · microphone",
      "Visit by Tue, Mar 2", "1 night left · batteries",
    ]
  })
}

test "a recorder with several things wrong lists them all, so that one visit is enough" {
  play(() => {
    survey = set_up()
    _ = log_all(survey.ann, [
      survey.leaving("R1", "T1", "02-20", battery: "Alkaline", card: "Large", mic_test: :failed),
    ])
    expect survey.bo.open_tab("/recorders").texts(css(".stop > *"))
      == ["Silent since Feb 20", "9 nights lost · batteries and microphone"]
  })
}

test "a silent recorder's lost nights are counted from when it came to this turbine" {
  play(() => {
    survey = set_up()
    _ = log_all(survey.ann, [
      survey.leaving("R1", "T1", "02-20"),
      survey.collecting("R1", "T1", "02-27"),
      survey.leaving("R1", "T2", "02-27"),
    ])

    status = survey.bo.send(Server.forecast.soonest_first())[0]
    expect status.place == "T2" and status.stop?.nights_away == -2
  })
}

test "a visit that a new time zone leaves on tomorrow still says when the recorder stops" {
  play(() => {
    survey = set_up()
    _ = log_all(survey.ann, [
      survey.leaving("R1", "T1", "02-28", battery: "Lithium", card: "Large"),
      survey.leaving("R1", "T1", "03-01", battery: "Lithium", card: "Large"),
      survey.leaving("R2", "T2", "03-01", battery: "Alkaline", card: "Large"),
    ])

    survey.set_time_zone("Pacific/Honolulu")  // It's still February 28 there.
    [r2, r1, _] = survey.bo.send(Server.forecast.soonest_first()) else never
    expect r1.stop == Stop { night: date("03-13"), nights_away: 13, spent: [:card] }
    expect r2.stop == Stop { night: date("03-07"), nights_away: 7, spent: [:battery] }
    expect r2.place == "T2" and r2.battery == Gauge { left: 6, life: 6 }
  })
}

test "a screen that's left open overnight moves on to the next day" {
  play(() => {
    survey = set_up()
    _ = log_all(survey.ann, [
      survey.leaving("R1", "T1", "03-01", battery: "Alkaline", card: "Large"),
    ])
    tab = survey.ann.open_tab("/recorders")
    expect tab.is_visible("6 nights left · batteries")
    move_clock(16h)
    wait(16m)
    expect tab.is_visible("5 nights left · batteries")
  })
}

test "a gauge's bar is as long as the life that's left" {
  play(() => {
    survey = set_up()
    _ = log_all(survey.ann, [survey.leaving("R1", "T1", "02-24", battery: "Lithium")])
    tab = survey.ann.open_tab("/recorders/{survey.id("R1")}")
    share = tab.bounding_box(css(".bar > *")).width / tab.bounding_box(css(".bar")).width
    expect tab.texts(css(".gauge")) == ["15 of 20 nights"] and (share * 20.0).round() == 15.0
  })
}
