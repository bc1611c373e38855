// A new visit gets the wind farm's day and time at which it was begun, with a signal or without.
// `move_clock` is a phone that sleeps, since the date moves on and the page's timers don't.
import test_tabs { BrowserTab, css }
import server/scenarios { move_clock, wait }
import ./coverage { letter }
import ./history
import ./main { play }
import ./nights
import ./supplies { SupplyDetails }
import ./survey { Survey, at_hour, clock, date, ids_by_name, log_all, set_up }

with scenarios, test_tabs

const question = "The day and time are right"

fn confirm_if_asked(tab: BrowserTab) {
  if tab.is_visible(question) { tab.click(question) }
}

test "a visit that's begun the morning after the signal went is saved for that morning" {
  play(() => {
    var survey = set_up()
    survey.lead.send(Server.supplies.add(:card, SupplyDetails { name: "Huge", nights: 20 }))
    survey.ids = ids_by_name(survey.lead)
    _ = log_all(survey.ann, [
      survey.leaving("R1", "T1", "02-20", battery: "Alkaline", card: "Huge"),
    ])
    move_clock(8h)
    tab = survey.ann.open_tab("/visits/new")
    expect tab.value("Time") == "17:00"
    tab.set_network(:offline)

    move_clock(17h)
    tab.type("Recorder", "R1")
    tab.click("Passed")
    tab.type("Batteries", "Fresh Alkaline (6 nights)")
    move_clock(1h)
    tab.set_network(:ok)
    wait(10s)
    confirm_if_asked(tab)
    tab.click("Log visit")
    said = survey.bo.send(Server.history.all())[0].said
    expect said.day == date("03-02") and said.time == at_hour(10)

    move_clock(28h)
    _ = log_all(survey.ann, [survey.leaving("R1", "T1", "03-03", mic_test: :passed)])
    at_t1 = survey.bo.send(Server.nights.at_turbine(survey.id("T1"), none)).nights
    expect at_t1.outcomes[..11].map(it => Text(letter(it))).join("") == "CCCCCCBBBBC"
    expect at_t1.tally.covered == 7 and at_t1.outlook == :on_course
  })
}

// It's 19:58, and Ann has opened the form and lost her signal.
fn just_before_dusk(survey: Survey) -> BrowserTab {
  move_clock(10h + 58m)
  tab = survey.ann.open_tab("/visits/new?recorder={survey.id("R1")}")
  tab.set_network(:offline)
  tab
}

test "a visit that's begun after dusk with no signal gets that time, and the warning" {
  play(() => {
    survey = set_up()
    tab = just_before_dusk(survey)
    wait(4m)
    tab.click("Passed")
    expect tab.value("Time") == "20:02" and tab.has_text(css("form .warning"), "in the dark")
    tab.set_network(:ok)
    tab.click("Log visit")
    expect survey.bo.send(Server.history.all())[0].said.time == clock("20:02")
  })
}

test "a visit that's begun before dusk keeps that time when it's continued the next morning" {
  play(() => {
    survey = set_up()
    tab = just_before_dusk(survey)
    tab.click("Passed")
    wait(1m)
    move_clock(13h)
    tab.set_network(:ok)
    tab.reload()
    tab.click("Continue here")
    tab.type("Notes", "Finished over breakfast")
    tab.click("Log visit")
    said = survey.bo.send(Server.history.all())[0].said
    expect said.day == date("03-01") and said.time == clock("19:58")
  })
}
