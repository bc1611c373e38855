import calls { Edit, Seen }
import test_tabs { BrowserTab, css }
import server/scenarios { kill, start, wait }
import ./answers { download_csv }
import ./august { at_base, august, collection, last_august, log_three_visits, setting_out, visit }
import ./corrections
import ./history
import ./main { play }
import ./name_list { Named }
import ./recorders
import ./survey { log_all, two_out }

with scenarios, test_tabs

fn move_to(tab: BrowserTab, turbine: Str) {
  tab.type("Right turbine", turbine)
  tab.click("Move it")
}

test "a stay is shown and moved from any of its visits, and the calendar and the CSV follow" {
  play(() => {
    survey = last_august()
    ids = log_three_visits(survey)
    id = copy ids[each(0..3)]
    tab = survey.ann.open_tab("/visits/{id}")
    tab.click("Move this stay")
    expect tab.texts(css(".facts dd")) == ["R1", "T1", "Aug 1 – Aug 11, 2026", "3"]
    move_to(tab, "T2")
    expect tab.address() == "/visits/{id}" and tab.texts(css(".change")) == ["Where: T1 → T2"]

    kill()
    start([])
    tab.visit("/?season={survey.id("August")}")
    expect tab.texts(css(".turbine-row .badge")) == ["Falls short", "Enough nights", "Falls short"]
    rows = download_csv(tab)
    for day in 1..=10 {
      expect rows[day] == ["T1", "{august(day)}", "No recorder", "no recorder stood here"]
      expect rows[10 + day] == ["T2", "{august(day)}", "Covered", "the next microphone test passed"]
    }
  })
}

test "a stay is moved twice, and its histories still name the turbine that's then removed" {
  play(() => {
    survey = last_august()
    tab = survey.ann.open_tab("/visits/{log_three_visits(survey)[1]}")
    for turbine in ["T2", "T3"] {
      tab.click("Move this stay")
      expect tab.value("Right turbine") == ""
      move_to(tab, turbine)
    }

    survey.remove_turbine("T1")
    tab.reload()
    expect tab.texts(css(".change")) == ["Where: T1 (removed) → T2", "Where: T2 → T3"]
  })
}

test "a move isn't offered at base, on a visit that's struck out, or on someone else's" {
  play(() => {
    survey = last_august()
    ids = log_three_visits(survey) + log_all(survey.ann, [at_base(survey, 12)])
    survey.ann.send(Server.corrections.strike_out(ids[1], Seen.of(visit(survey, 5)), "Wrong"))
    expect ids.map(id => survey.ann.open_tab("/visits/{id}").is_visible("Move this stay"))
      == [true, false, true, false]
    expect not survey.lead.open_tab("/visits/{ids[0]}").is_visible("Move this stay")
  })
}

test "a stay with someone else's visit says why it can't be moved" {
  play(() => {
    survey = last_august()
    ids = log_three_visits(survey) + log_all(survey.bo, [visit(survey, 7)])
    tab = survey.ann.open_tab("/visits/{ids[0]}")
    tab.click("Move this stay")
    expect tab.texts(css(".facts dd"))[3] == "4" and not tab.is_visible("Move it")
    expect tab.has_text(css(".alert"), "can't be moved, because Bo logged a visit in it")
  })
}

test "a move to the same turbine, or to one that's just been removed, says why it's refused" {
  play(() => {
    survey = last_august()
    ids = log_three_visits(survey)
    tab = survey.ann.open_tab("/visits/{ids[0]}/move")
    move_to(tab, "T1")
    expect tab.is_visible("This stay is already at T1.")

    tab.type("Right turbine", "T2")
    survey.remove_turbine("T2")
    wait(each(0s, 5s))
    tab.click("Move it")
    expect tab.is_visible("That turbine has been removed.")
    expect survey.places(ids) == ["T1", "T1", "T1"]
  })
}

test "a move is refused once if a visit is added meanwhile, whether or not the page has heard" {
  play(() => {
    survey = last_august()
    var ids = log_all(survey.ann, [setting_out(survey), collection(survey, 11)])
    tab = survey.ann.open_tab("/visits/{ids[0]}/move")
    expect tab.texts(css(".facts dd"))[3] == "2"
    tab.type("Right turbine", "T2")

    is_slow = each(false, true)
    if is_slow {
      tab.set_network(:late_request(5s))
      tab.click("Move it")
    }

    ids += log_all(survey.ann, [visit(survey, 5)])
    tab.set_network(:ok)
    wait(10s)
    if not is_slow { tab.click("Move it") }
    expect tab.has_text(css("main"), "has changed since")
    expect survey.places(ids) == ["T1", "T1", "T1"]

    wait(5s)
    expect tab.texts(css(".facts dd"))[3] == "3"
    tab.click("Move it")
    expect survey.places(ids) == ["T1, T2", "T1, T2", "T1, T2"]
  })
}

test "renaming a stay's turbine and its recorder doesn't stop a move that's been begun" {
  play(() => {
    survey = two_out()
    id = survey.ann.send(Server.history.to_recorder(survey.id("R1")))[0].id
    tab = survey.ann.open_tab("/visits/{id}")
    tab.click("Move this stay")
    tab.type("Right turbine", "T3")

    survey.rename_turbine("T1", "North")
    renaming = Edit.of(Named { name: "R1" }, Named { name: "Spare" })
    _ = survey.lead.send(Server.recorders.update(survey.id("R1"), renaming))
    wait(each(0s, 5s))
    tab.click("Move it")
    expect tab.texts(css("h1")) == ["Spare set out at T3"]
    expect tab.texts(css(".change")) == ["Where: North → T3"]
  })
}

test "a move whose reply is lost is made once, and isn't said to have failed" {
  play(() => {
    survey = last_august()
    ids = log_three_visits(survey)
    tab = survey.ann.open_tab("/visits/{ids[0]}/move")
    tab.set_network(:lost_reply(1))
    move_to(tab, "T2")
    wait(20s)
    expect tab.address() == "/visits/{ids[0]}"
    expect survey.places(ids) == ["T1, T2", "T1, T2", "T1, T2"]
  })
}
