import calls { Edit, Seen }
import tasks
import test_tabs { css }
import server/scenarios { anonymous, kill, start }
import ./answers { download_csv, refusal }
import ./august {
  about_r1, august, august_at, collection, find, flooded, last_august, mishap, moved_to_t2, ran_out,
  setting_out, ten_nights_covered, visit,
}
import ./corrections
import ./main { play }
import ./recorders
import ./records { Report }
import ./survey { Survey, date, log_all, set_up }

with scenarios

// ## What a finding changes

test "batteries that ran out early lose their nights, on the calendar and in the CSV"
    with test_tabs {
  play(() => {
    survey = ten_nights_covered()
    expect august_at(survey, "T1") == "CCCCCCCCCC"
    _ = find(survey, ran_out(:batteries, 4))
    expect august_at(survey, "T1") == "CCCBBBBBBB"

    _ = find(survey, ran_out(:batteries, 6))
    kill()
    start([])
    tab = survey.ann.open_tab("/?season={survey.id("August")}")
    expect tab.texts(css(".stats dd")) == ["0 of 3", "3", "0", "7"]
    expect tab.texts(css(".turbine-row .badge"))[0] == "Falls short"
    rows = download_csv(tab)
    expect rows[3] == ["T1", "2026-08-03", "Covered", "the next microphone test passed"]
    for day in 4..=10 {
      expect rows[day] == ["T1", "{august(day)}", "Lost", "the batteries were flat"]
    }
  })
}

test "flat batteries go with the recorder, until fresh ones are fitted on a later day" {
  (first, at_t1, at_t2) = each(
    (3, "CCBB......", ".....BBCCC"),
    (7, "CCCC......", ".....CBCCC"),
    (8, "CCCC......", ".....CCBBB"),
  )

  play(() => {
    survey = moved_to_t2()
    _ = find(survey, ran_out(:batteries, first))
    expect august_at(survey, "T1") == at_t1 and august_at(survey, "T2") == at_t2
  })
}

test "a recorder is out of action until its next visit that stands, unless a last night is given" {
  play(() => {
    survey = ten_nights_covered()
    visit_id = log_all(survey.ann, [visit(survey, 7)])[0]
    has_last_night = each(false, true)
    _ = find(survey, mishap("Knocked over", 4, if has_last_night { 8 } else { none }))
    expect august_at(survey, "T1") == if has_last_night { "CCCOOOOOCC" } else { "CCCOOOCCCC" }

    survey.ann.send(Server.corrections.strike_out(visit_id, Seen.of(visit(survey, 7)), "Wrong"))
    expect august_at(survey, "T1") == if has_last_night { "CCCOOOOOCC" } else { "CCCOOOOOOO" }
  })
}

test "a night that's lost anyway keeps its reason, and another recorder can still cover it" {
  play(() => {
    survey = flooded()
    expect august_at(survey, "T1") == "COOSSSSSSS"
    _ = find(survey, ran_out(:card, 5))
    expect august_at(survey, "T1") == "COOSSSSSSS"

    stay = [setting_out(survey), collection(survey, 11)]
    _ = log_all(survey.ann, stay.map(it => Report { ..it, recorder_id: survey.id("R2") }))
    expect august_at(survey, "T1") == "CCCCCCCCCC"
  })
}

// ## What's refused

fn try_finding(survey: Survey, loss: Loss) -> Text {
  refusal(survey.bo, Server.findings.record(survey.id("R1"), loss))
}

test "a finding begins on a night that the recorder was out, and needs someone who is signed in" {
  play(() => {
    survey = ten_nights_covered()
    july_31 = august(1).plus_days(-1) else never
    expect try_finding(survey, Loss { ..mishap("Flooded", 1, 4), first_night: july_31 })
      == "R1 wasn't at a turbine on the night of 31 Jul 2026. Check the date, or log its visits first."
    expect try_finding(survey, ran_out(:batteries, 11))
      == "R1 wasn't at a turbine on the night of 11 Aug 2026. Check the date, or log its visits first."
    expect try_finding(survey, Loss { ..mishap("Flooded", 4), last_night: date("03-01") })
      == "The last night has to be before today at the wind farm."

    loss = ran_out(:batteries, 4)
    expect anonymous().post_call(Server.findings.record(survey.id("R1"), loss)).status() == 401
    expect survey.bo.send(Server.findings.record("R9", loss)) fails e and e.kind is :not_found
    expect august_at(survey, "T1") == "CCCCCCCCCC"
  })
}

// A `Loss` can't hold any of these, so they're sent as a caller's own JSON.
test "only something else needs a note or has a last night, which can't come before the first" {
  (fields, reason) = each(
    (
      `"cause": "other", "note": "Flooded", "last_night": "2026-08-03"`,
      "can't be before the first",
    ),
    (`"cause": "other", "note": " "`, "Say in the note what happened"),
    (`"cause": "batteries", "note": "", "last_night": "2026-08-06"`, "can have a last night"),
    (`"cause": "card", "note": "", "last_night": "2026-08-06"`, "can have a last night"),
  )

  play(() => {
    survey = ten_nights_covered()
    loss = "\{\"first_night\": \"2026-08-04\", {fields}}"
    reply = survey.bo.post(
      "/_calls/findings/record",
      "\{\"recorder_id\": \"{survey.id("R1")}\", \"loss\": {loss}}",
    )
    expect reply.status() == 400 and reply.body.contains(reason)
    expect august_at(survey, "T1") == "CCCCCCCCCC"
  })
}

test "a finding's dates are before today, by the wind farm's clock" {
  play(() => {
    survey = set_up()
    _ = log_all(survey.ann, [survey.leaving("R1", "T1", "02-20")])
    too_soon = "The first night has to be before today at the wind farm."
    expect try_finding(survey, Loss { cause: :card, first_night: date("03-01") }) == too_soon

    last_night = Loss {
      cause: :other,
      first_night: date("02-28"),
      last_night: date("02-28"),
      note: "Fell",
    }

    expect try_finding(survey, last_night) == ""
    survey.set_time_zone("Pacific/Honolulu")  // It's still February 28 there.
    expect try_finding(survey, last_night) == too_soon
  })
}

// ## Keeping them

fn listed_at(survey: Survey, turbine: Str) -> List<ListedFinding> {
  survey.ann.send(Server.findings.at_turbine(survey.id(turbine)))
}

test "findings are listed latest night first, at the turbine of their first night" {
  play(() => {
    survey = moved_to_t2()
    [a, b, c, d] = [4, 7, 2, 4].map(day => find(survey, mishap("Flooded", day, 9))) else never
    expect about_r1(survey).map(it => it.id) == [b, d, a, c]
    expect listed_at(survey, "T1").map(it => it.id) == [d, a, c]
    expect listed_at(survey, "T2").map(it => it.id) == [b]
  })
}

test "its author or a lead can strike a finding out, once, and it then counts for nothing" {
  play(() => {
    survey = ten_nights_covered()
    id = find(survey, ran_out(:batteries, 4))
    striking = Server.findings.strike_out(id, "Wrong recorder")
    expect survey.ann.send(striking) fails e and e.kind is :forbidden
    no_reason = "\{\"id\": \"{id}\", \"reason\": \" \"}"
    expect survey.bo.post("/_calls/findings/strike_out", no_reason).body.contains("Say why")
    expect august_at(survey, "T1") == "CCCBBBBBBB"

    name = each("Bo", "Admin")
    striker = if name == "Bo" { survey.bo } else { survey.lead }
    striker.send(striking)
    expect august_at(survey, "T1") == "CCCCCCCCCC"
    expect survey.lead.send(Server.findings.strike_out(id, "Again")) fails e
      and e.kind is :forbidden

    [listed] = about_r1(survey) else never
    expect listed.author == "Bo" and listed.strike?.by == name
    expect listed.strike?.reason == "Wrong recorder" and listed_at(survey, "T1") == [listed]
  })
}

test "of two people who strike a finding out at once, one succeeds" {
  play(() => {
    survey = ten_nights_covered()
    id = find(survey, ran_out(:batteries, 4))
    people = [(copy survey.bo, "Bo"), (copy survey.lead, "Admin")]
    simulate(only: [], () => {
      statuses = tasks.map_index(2, i => {
        people[i].0.post_call(Server.findings.strike_out(id, "Wrong")).status()
      })

      expect statuses.sorted() == [200, 403]
      expect about_r1(survey)[0].strike?.by == people[statuses.find(200) else never].1
    })
  })
}

test "a finding stays with its recorder when the visit is corrected, and keeps it in the setup" {
  play(() => {
    survey = last_august()
    report = setting_out(survey)
    visit_id = log_all(survey.ann, [report])[0]
    id = find(survey, ran_out(:batteries, 4))
    to_r2 = Edit.of(report, Report { ..report, recorder_id: survey.id("R2") })
    _ = survey.ann.send(Server.corrections.correct(visit_id, to_r2))
    expect august_at(survey, "T1") == "??????????"
    expect about_r1(survey).size == 1 and listed_at(survey, "T1").is_empty()

    if each(false, true) {
      survey.bo.send(Server.findings.strike_out(id, "Wrong recorder"))
    }

    r1 = copy survey.lead.send(Server.recorders.list())[0]
    expect survey.lead.send(Server.recorders.remove(Seen.of(r1))) fails e
      and e.message == "A finding names R1, so it can't be removed."
  })
}

test "a finding is recorded once, even if the server crashes or its disk fails" {
  play(() => {
    survey = ten_nights_covered()
    same_call = survey.bo.with_header("idempotency-key", "first-finding")
    recording = Server.findings.record(survey.id("R1"), ran_out(:card, 4))
    _ = simulate(() => same_call.post_call(recording))
    _ = same_call.send(recording)
    kill()
    start([])
    expect about_r1(survey).size == 1
  })
}
