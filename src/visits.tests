import calls { Seen }
import tasks
import server/scenarios { TestClient, anonymous, kill, start }
import ./answers { refusal }
import ./history
import ./main { play }
import ./survey { at_hour, log_all, set_up }
import ./turbines
import ./recorders
import ./supplies

with scenarios

fn try_logging(surveyor: TestClient, report: Report) -> Text {
  refusal(surveyor, Server.visits.log(report))
}

fn is_clash(surveyor: TestClient, report: Report) -> Bool {
  try_logging(surveyor, report).contains("can't be in two places at once")
}

test "a recorder has to be collected before it's seen anywhere else" {
  play(() => {
    survey = set_up()
    _ = log_all(survey.ann, [survey.leaving("R1", "T1", "02-20")])
    moved = survey.leaving("R1", "T2", "02-25")
    expect try_logging(survey.bo, moved)
      == "R1 can't be in two places at once. It was left at T1 on 20 Feb 2027 at 12:00, and no visit takes it away before it's at T2 on 25 Feb 2027 at 12:00. Log its collection first, or check the recorder, the date and the time."
    expect is_clash(survey.bo, Report { ..moved, turbine_id: none })
    expect is_clash(survey.bo, survey.collecting("R1", "T2", "02-25"))

    _ = log_all(survey.bo, [survey.collecting("R1", "T1", "02-25")])
    expect is_clash(survey.bo, Report { ..moved, time: at_hour(11) })
    expect try_logging(survey.bo, moved) == ""
  })
}

test "a forgotten stay can be filled in, from its collection back, unless it overlaps another" {
  play(() => {
    survey = set_up()
    _ = log_all(survey.bo, [survey.leaving("R1", "T2", "02-25")])
    set_out = survey.leaving("R1", "T1", "02-20")
    expect is_clash(survey.ann, set_out)
    expect is_clash(survey.ann, survey.collecting("R1", "T1", "02-26"))

    collected = Report { ..survey.collecting("R1", "T1", "02-25"), time: at_hour(9) }
    expect try_logging(survey.ann, collected) == "" and try_logging(survey.ann, set_out) == ""
  })
}

test "of three people who set one recorder out at three turbines at once, one succeeds" {
  play(() => {
    survey = set_up()
    people = [copy survey.ann, copy survey.bo, copy survey.lead]
    simulate(only: [], () => {
      replies = tasks.map_index(3, i => {
        people[i].post_call(Server.visits.log(survey.leaving("R1", "T{i + 1}", "03-01")))
      })

      expect replies.count(reply => reply.status() == 200) == 1
      expect replies.count(reply => reply.contains("two places at once")) == 2
    })
  })
}

test "a visit can't be logged before its day has come at the wind farm" {
  play(() => {
    survey = set_up()
    expect try_logging(survey.ann, survey.leaving("R1", "T1", "03-02")).contains("hasn't come yet")
    expect try_logging(survey.ann, survey.leaving("R1", "T1", "03-01")) == ""

    // It's still Sunday evening in Hawaii.
    survey.set_time_zone("Pacific/Honolulu")
    expect try_logging(survey.ann, survey.leaving("R2", "T1", "03-01")).contains("hasn't come yet")
    expect try_logging(survey.ann, survey.leaving("R2", "T1", "02-28")) == ""
  })
}

test "a visit can't be logged for later today" {
  play(() => {
    survey = set_up()
    survey.set_time_zone("Asia/Dhaka")
    made = Report { ..survey.leaving("R1", "T1", "03-01"), time: at_hour(15) }
    expect try_logging(survey.ann, Report { ..made, time: made.time.plus(1m) })
      == "That time hasn't come yet. It's 15:00 at the wind farm (Asia/Dhaka)."
    expect try_logging(survey.ann, made) == ""
  })
}

test "a visit has to name things that are in the setup, and come from someone who is signed in" {
  play(() => {
    survey = set_up()
    report = survey.leaving("R1", "T1", "02-20")
    expect try_logging(survey.ann, Report { ..report, recorder_id: "x" })
      == "That recorder has been removed."
    expect try_logging(survey.ann, Report { ..report, turbine_id: "x" })
      == "That turbine has been removed."
    expect try_logging(survey.ann, Report { ..report, card_id: "x" }).contains("has been removed")
    expect try_logging(survey.ann, Report { ..report, battery_id: survey.id("Large") })
      == "Large isn't a type of battery."
    expect anonymous().send(Server.visits.log(report)) fails e and e.kind is :signed_out
  })
}

test "what a visit names can't be removed from the setup" {
  play(() => {
    survey = set_up()
    lead = survey.lead
    _ = log_all(survey.ann, [
      survey.leaving("R1", "T1", "02-20", battery: "Alkaline", card: "Large"),
    ])
    expect lead.send(Server.turbines.remove(Seen.of(lead.send(Server.turbines.list())[0]))) fails e
      and e.message == "T1 is in the visit log, so it can't be removed."
    expect lead.send(
      Server.recorders.remove(Seen.of(lead.send(Server.recorders.list())[0]))
    ) fails e and e.message == "R1 is in the visit log, so it can't be removed."
    for supply in lead.send(Server.supplies.list())[..2] {
      expect lead.send(Server.supplies.remove(Seen.of(supply))) fails e
        and e.message == "{supply.details.name} is in the visit log, so it can't be removed."
    }
  })
}

test "a visit is logged once, even if the server crashes or its disk fails" {
  play(() => {
    survey = set_up()
    same_call = survey.ann.with_header("idempotency-key", "first-visit")
    logging = Server.visits.log(survey.leaving("R1", "T1", "02-28"))
    _ = simulate(() => same_call.post_call(logging))
    _ = same_call.send(logging)
    kill()
    start([])
    expect survey.bo.send(Server.history.all()).size == 1
    expect is_clash(survey.bo, survey.leaving("R1", "T2", "03-01"))
  })
}
