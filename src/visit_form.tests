// The form that logs a visit. The tests of its "Where" are in visit_form_place.tests, and those of
// its day and time in visit_form_time.tests.
import test_tabs { css }
import server/scenarios { move_clock, wait }
import ./history
import ./main { play }
import ./survey { at_hour, clock, date, log_all, set_up, two_out }

with scenarios, test_tabs

test "a surveyor sets a recorder out, and sees when it will stop" {
  play(() => {
    tab = set_up().ann.open_tab("/recorders")
    tab.click("Log a visit")
    expect tab.value("Date") == "2027-03-01" and tab.value("Time") == "09:00"
    tab.type("Where", "T3")
    tab.type("Recorder", "R2")
    tab.type("Date", "2027-02-28")
    tab.type("Batteries", "Fresh Alkaline (6 nights)")
    tab.type("Memory card", "Fresh Small (4 nights)")

    // The test has no default, so that nobody passes a microphone by accident.
    tab.click("Log visit")
    expect tab.texts(css("h1")) == ["Log a visit"]
    tab.click("Passed")
    tab.click("Log visit")
    expect tab.texts(css("h1")) == ["Recorder R2"] and tab.texts(css(".facts dd"))[0] == "T3"
    expect tab.texts(css(".stop > *")) == ["Visit by Thu, Mar 4", "3 nights left · card"]
  })
}

test "a surveyor whose form is out of date is told where the recorder is, and keeps their notes" {
  play(() => {
    survey = set_up()
    tab = survey.visit_form(survey.bo, "R1")
    tab.type("Where", "T2")
    tab.type("Notes", "On the fence post")
    tab.click("Not tested")
    _ = log_all(survey.ann, [survey.leaving("R1", "T1", "02-28")])
    wait(5s)
    tab.click("Log visit")
    expect tab.has_text(css(".form-error"), "It was left at T1 on 28 Feb 2027")
    expect tab.value("Notes") == "On the fence post"
  })
}

test "a visit is logged once, whatever the signal on the hill does" {
  play(() => {
    survey = set_up()
    tab = survey.visit_form(survey.ann, "R1")
    tab.click("Passed")
    tab.set_network(each(:lost_request(1), :lost_reply(1), :repeat(5s)))
    tab.click("Log visit")
    wait(45s)
    expect survey.bo.send(Server.history.all()).size == 1
    expect tab.texts(css("h1")) == ["Recorder R1"]
  })
}

// ## A visit that waits unsent

test "a visit that couldn't be sent from the hill keeps its day when it's sent the next morning" {
  play(() => {
    survey = set_up()
    _ = log_all(survey.ann, [
      survey.leaving("R1", "T1", "02-20", battery: "Lithium", card: "Large"),
    ])
    var tab = survey.bo.open_tab("/recorders/{survey.id("R1")}")
    tab.click("Log a visit")
    tab.click("Passed")
    tab.type("Batteries", "Fresh Alkaline (6 nights)")
    tab.set_network(:offline)
    if each(true, false) { tab.click("Log visit") }
    wait(1m)

    move_clock(23h)
    tab.set_network(:ok)
    if each(true, false) {
      tab.reload()
    } else {
      tab.close()
      tab = survey.bo.open_tab("/visits/new")
    }

    tab.click("Continue here")
    tab.click("Log visit")
    [visit, _] = survey.ann.send(Server.history.all()) else never
    expect visit.said.day == date("03-01") and visit.said.time == at_hour(9)
    expect visit.said.place == "T1" and visit.said.battery == "Alkaline"

    // Nothing of it is left for the next visit.
    tab.click("Log a visit")
    expect tab.value("Date") == "2027-03-02" and not tab.is_checked("Passed")
    expect not tab.is_visible("Continue here")
  })
}

test "a visit whose reply was lost isn't offered again after a reload" {
  play(() => {
    survey = set_up()
    tab = survey.visit_form(survey.bo, "R1")
    tab.click("Passed")
    tab.set_network(:lost_reply(99))
    tab.click("Log visit")
    wait(1m)
    tab.set_network(:ok)
    tab.reload()
    wait(1m)
    expect survey.ann.send(Server.history.all()).size == 1
    expect not tab.is_visible("Continue here") and not tab.is_checked("Passed")
  })
}

test "a visit that's discarded leaves nothing behind, not even its place or its time" {
  play(() => {
    survey = two_out()
    tab = survey.bo.open_tab("/")
    tab.click("Log a visit")
    tab.type("Recorder", "R1")
    tab.click("Passed")
    wait(2m)
    tab.reload()
    tab.click("Discard")
    expect tab.value("Recorder") == "" and not tab.is_checked("Passed")
    expect survey.ann.send(Server.history.all()).size == 2

    if each(true, false) {
      tab.reload()
      expect not tab.is_visible("Continue here") and not tab.is_checked("Passed")
      return
    }

    wait(8m)
    tab.type("Recorder", "R2")
    tab.click("Passed")
    tab.click("Log visit")
    said = survey.ann.send(Server.history.all())[0].said
    expect (said.recorder, said.place) == ("R2", "T2")
    expect said.day == date("03-01") and said.time == clock("09:10")
  })
}

// What an earlier release kept on the device after R1, 08:30 and "Passed" were entered on 1 March.
const kept_visit: [u8] = embed "golden/unsent_visit.json"

test "a visit that an earlier release kept is continued, and knows what the surveyor gave" {
  play(() => {
    survey = two_out()
    move_clock(24h)
    tab = survey.bo.open_tab("/")
    kept = kept_visit.utf8_lossy().replace("ID-OF-R1", survey.id("R1"))
    tab.store(:unsent, "stet-draft/a37c3848-d97c-4a0c-8f5c-38f5a93916da", kept)
    tab.visit("/visits/new")
    tab.click("Continue here")
    expect tab.value("Where") == survey.id("T1")

    tab.type("Recorder", "R2")
    tab.click("Log visit")
    said = survey.ann.send(Server.history.all())[0].said
    expect (said.recorder, said.place) == ("R2", "T2") and said.mic_test is :passed
    expect said.day == date("03-01") and said.time == clock("08:30")
  })
}
