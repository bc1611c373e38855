import test_tabs { css }
import server/scenarios { TestClient, wait }
import ./answers { refusal }
import ./history
import ./main { play }
import ./recorders
import ./supplies
import ./turbines
import ./survey { at_hour, date, log_all, set_up }

with scenarios

fn try_correcting(person: TestClient, id: Str, was: Report, now: Report) -> Text {
  refusal(person, Server.corrections.correct(id, Edit.of(was, now)))
}

test "a surveyor corrects their visit, and its history keeps what it said" with test_tabs {
  play(() => {
    survey = set_up()
    _ = log_all(survey.ann, [
      survey.leaving("R1", "T1", "02-27", battery: "Alkaline", card: "Large"),
    ])
    tab = survey.ann.open_tab("/visits")
    tab.click("Feb 27, 2027")
    tab.click("Correct")
    tab.type("Date", "2027-02-26")
    tab.type("Batteries", "Fresh Lithium (20 nights)")
    tab.click("Save correction")
    tab.click("Correct")
    tab.type("Date", "2027-02-25")
    tab.click("Save correction")

    expect tab.texts(css("h1")) == ["R1 set out at T1"]
    expect tab.texts(css(".facts dd")) == [
      "R1", "T1", "Feb 25, 2027", "12:00 PM", "Not tested", "Fresh Lithium", "Fresh Large",
      "Left recording", "None",
    ]
    expect tab.texts(css(".change")) == [
      "Date: Feb 27, 2027 → Feb 26, 2027",
      "Batteries: Fresh Alkaline → Fresh Lithium",
      "Date: Feb 26, 2027 → Feb 25, 2027",
    ]
    tab.click("All visits to R1")
    expect tab.texts(css(".gauge")) == ["16 of 20 nights", "8 of 12 nights"]
  })
}

test "a history still says what a visit said, after the lead removes what it named" with test_tabs {
  play(() => {
    survey = set_up()
    var report = survey.leaving("R1", "T1", "02-27", battery: "Alkaline")
    id = log_all(survey.ann, [report])[0]
    for turbine in ["T2", "T3"] {
      corrected = survey.leaving("R2", turbine, "02-27")
      report = survey.ann.send(Server.corrections.correct(id, Edit.of(report, corrected)))
    }

    lead = survey.lead
    for listed in lead.send(Server.turbines.list())[..2] {
      lead.send(Server.turbines.remove(Seen.of(listed)))
    }

    lead.send(Server.recorders.remove(Seen.of(lead.send(Server.recorders.list())[0])))
    lead.send(Server.supplies.remove(Seen.of(lead.send(Server.supplies.list())[0])))
    expect survey.bo.open_tab("/visits/{id}").texts(css(".change")) == [
      "Recorder: R1 (removed) → R2",
      "Where: T1 (removed) → T2 (removed)",
      "Batteries: Fresh Alkaline (removed) → Not changed",
      "Where: T2 (removed) → T3",
    ]
  })
}

test "nobody else can correct a visit, not even a lead" with test_tabs {
  play(() => {
    survey = set_up()
    report = survey.leaving("R1", "T1", "02-27")
    id = log_all(survey.ann, [report])[0]
    other = each(survey.bo, survey.lead)
    reason = "Only the surveyor who logged a visit can correct it."
    expect try_correcting(other, id, report, Report { ..report, mic_test: :passed }) == reason

    tab = other.open_tab("/visits/{id}")
    expect tab.has_text(css("ol"), "Logged by Ann")
    expect not tab.is_visible("Correct")
    tab.visit("/visits/{id}/correct")
    expect tab.texts(css("h1")) == [reason]
  })
}

test "a correction can't put a recorder in two places, or a visit in the future" {
  play(() => {
    survey = set_up()
    collected = survey.collecting("R1", "T1", "02-24")
    id = log_all(survey.ann, [survey.leaving("R1", "T1", "02-20"), collected])[1]
    _ = log_all(survey.bo, [survey.leaving("R1", "T2", "02-25")])
    for mistake in [
      Report { ..collected, day: date("02-26") },
      Report { ..collected, is_taken_away: false },
      Report { ..collected, turbine_id: survey.id("T3") },
      Report { ..collected, recorder_id: survey.id("R2") },
    ] {
      expect try_correcting(survey.ann, id, collected, mistake)
        .starts_with("R1 can't be in two places")
    }

    expect try_correcting(survey.ann, id, collected, Report { ..collected, day: date("03-02") })
      .contains("hasn't come")
    expect try_correcting(survey.ann, id, collected, collected) == ""
    expect survey.ann.send(Server.history.one(id)).corrections.is_empty()
  })
}

test "a visit that a new time zone leaves ahead of the clock can be corrected, but not put later" {
  play(() => {
    survey = set_up()
    report = survey.leaving("R1", "T1", "03-01")
    id = log_all(survey.ann, [report])[0]
    survey.set_time_zone(each("America/New_York", "Pacific/Honolulu"))
    expect try_correcting(survey.ann, id, report, Report { ..report, time: at_hour(9) })
      .contains("hasn't come")
    expect try_correcting(survey.ann, id, report, Report { ..report, mic_test: :passed }) == ""
  })
}

test "a correction from a phone doesn't undo one from a laptop" with test_tabs {
  play(() => {
    survey = set_up()
    id = log_all(survey.ann, [survey.leaving("R1", "T1", "02-27")])[0]
    laptop = survey.ann.open_tab("/visits/{id}/correct")
    phone = survey.ann.open_tab("/visits/{id}/correct", browser: "phone")
    laptop.type("Notes", "North fence")
    phone.type("Notes", "South fence")
    laptop.click("Save correction")
    phone.click("Save correction")
    expect phone.has_text(css("form"), "This changed to “North fence” while you were editing")
    expect survey.bo.send(Server.history.one(id)).visit.said.notes == "North fence"
  })
}

// ## Striking out

fn try_striking_out(person: TestClient, id: Str, seen: Report) -> Text {
  refusal(person, Server.corrections.strike_out(id, Seen.of(seen), "Wrong"))
}

test "a visit that a lead strikes out stays in the log, but no longer counts" with test_tabs {
  play(() => {
    survey = set_up()
    wrong = survey.leaving("R1", "T1", "02-26", battery: "Lithium", card: "Large")
    id = log_all(survey.ann, [wrong, survey.leaving("R1", "T1", "02-27")])[0]
    tab = survey.lead.open_tab("/visits/{id}")
    tab.click("Strike out")
    tab.type("Reason", "This was R2")
    tab.click("Strike it out")
    expect tab.has_text(css("ol"), "Struck out by Admin") and tab.is_visible("This was R2")
    expect not tab.is_visible("Strike out")

    tab.click("All visits to R1")
    expect tab.texts(css("tbody td:nth-child(4)")) == ["Set out", "Set out Struck out"]
    expect tab.texts(css(".facts dd"))[2..] == ["None fitted", "None fitted"]
    expect try_correcting(survey.ann, id, wrong, Report { ..wrong, notes: "It wasn't" })
      == "That visit has been struck out."
    expect try_striking_out(survey.ann, id, wrong) == "That visit has been struck out."
  })
}

test "a surveyor can strike out their own visit, but not another's" with test_tabs {
  play(() => {
    survey = set_up()
    report = survey.leaving("R1", "T1", "02-26")
    id = log_all(survey.ann, [report])[0]
    expect not survey.bo.open_tab("/visits/{id}").is_visible("Strike out")
    expect try_striking_out(survey.bo, id, report)
      == "Only a lead can strike out someone else's visit."
    expect survey.ann.open_tab("/visits/{id}").is_visible("Strike out")
    expect try_striking_out(survey.ann, id, report) == ""
  })
}

test "a visit isn't struck out if it has changed unseen, or if a later move depends on it" {
  play(() => {
    survey = set_up()
    collected = survey.collecting("R1", "T1", "02-24")
    id = log_all(survey.ann, [
      survey.leaving("R1", "T1", "02-20"),
      collected,
      survey.leaving("R1", "T2", "02-25"),
    ])[1]
    expect try_striking_out(survey.lead, id, collected).contains("two places at once")

    expect try_correcting(survey.ann, id, collected, Report { ..collected, mic_test: :passed })
      == ""
    expect try_striking_out(survey.lead, id, collected).contains("changed since you saw it")
  })
}

test "a whole stay at the wrong turbine is put right by striking it out and logging it again" {
  play(() => {
    survey = set_up()
    wrong = [survey.leaving("R1", "T1", "02-20"), survey.collecting("R1", "T1", "02-24")]
    ids = log_all(survey.ann, wrong)
    _ = log_all(survey.bo, [survey.leaving("R1", "T3", "02-25")])
    right = wrong.map(report => Report { ..report, turbine_id: survey.id("T2") })
    for i in 0..2 {
      expect try_correcting(survey.ann, ids[i], wrong[i], right[i]).contains("two places at once")
    }

    for i in 0..2 { expect try_striking_out(survey.ann, ids[i], wrong[i]) == "" }
    _ = log_all(survey.ann, right.reversed())
    standing = survey.bo.send(Server.history.all()).filter(visit => not visit.is_struck_out)
    expect standing.map(visit => visit.said.place) == ["T3", "T2", "T2"]
  })
}

test "striking out needs a reason" {
  expect Reason.of(each("", "  ")) is none and Reason.of("Wrong day") is not none
}

test "a lead who is striking a visit out is stopped once if it's corrected meanwhile"
    with test_tabs {
  play(() => {
    survey = set_up()
    report = survey.leaving("R1", "T1", "02-26")
    id = log_all(survey.ann, [report])[0]
    tab = survey.lead.open_tab("/visits/{id}")
    tab.click("Strike out")
    tab.type("Reason", "This was R2")
    expect try_correcting(survey.ann, id, report, Report { ..report, recorder_id: survey.id("R2") })
      == ""
    wait(5s)
    tab.click("Strike it out")
    expect survey.bo.send(Server.history.one(id)).strike is none
    wait(5s)
    tab.click("Strike it out")
    expect survey.bo.send(Server.history.one(id)).strike is not none
  })
}
