import calls { Edit, Seen }
import tasks
import server/scenarios { TestClient, anonymous, kill, start }
import ./answers { refusal }
import ./august {
  at_base, august, august_at, august_nights, collection, find, last_august, log_three_visits,
  ran_out, setting_out, visit,
}
import ./corrections
import ./findings
import ./forecast
import ./history
import ./main { play }
import ./survey { Survey, log_all, set_up }

with scenarios

fn shown(person: TestClient, id: Str) -> Stay { person.send(Server.stays.to_move(id)) }

fn ids_in_stay(person: TestClient, id: Str) -> List<Text> {
  shown(person, id).visits.map(it => it.visit_id)
}

// ## Which visits make a stay

test "a stay is the same from any of its visits, whatever order they were logged in" {
  play(() => {
    survey = last_august()
    reports = [collection(survey, 11), visit(survey, 5), setting_out(survey)]
    ids = log_all(survey.ann, reports).reversed()
    _ = log_all(survey.ann, [visit(survey, 6, recorder: "R2")])
    for id in ids {
      stay = shown(survey.ann, id)
      expect (stay.recorder, stay.turbine) == ("R1", "T1") and stay.refusal is none
      expect (stay.first_day, stay.last_day) == (august(1), august(11))
      expect ids_in_stay(survey.ann, id) == ids
    }
  })
}

test "a collection ends a stay, a lone one is a stay, and the last stay needs none" {
  play(() => {
    survey = last_august()
    ids = log_all(survey.ann, [
      setting_out(survey),
      collection(survey, 5),
      collection(survey, 5),
      visit(survey, 5),
      visit(survey, 8),
    ])

    expect ids.map(id => ids_in_stay(survey.ann, id))
      == [ids[..2], ids[..2], ids[2..3], ids[3..], ids[3..]]
  })
}

test "a visit at base is in no stay, and nor is one that's struck out" {
  play(() => {
    survey = last_august()
    mistake = collection(survey, 3)
    struck = log_all(survey.ann, [mistake])[0]
    ids = log_three_visits(survey)
    survey.ann.send(Server.corrections.strike_out(struck, Seen.of(mistake), "Wrong"))
    base = log_all(survey.ann, [at_base(survey, 12)])[0]

    expect ids_in_stay(survey.ann, ids[0]) == ids
    expect shown(survey.ann, struck) fails e and e.message == "That visit has been struck out."
    expect shown(survey.ann, base) fails e
      and e.message == "A visit at base doesn't belong to a stay."
  })
}

test "a stay is only offered from a visit of one's own, and says if another's is in the way" {
  play(() => {
    survey = last_august()
    ids = log_three_visits(survey)
    expect shown(each(survey.bo, survey.lead), ids[0]) fails e and e.kind is :forbidden

    _ = log_all(survey.bo, [visit(survey, 7)])
    stay = shown(survey.ann, ids[0])
    expect stay.visits.size == 4 and stay.refusal?.contains("Bo logged a visit in it") == true
  })
}

// ## Moving one

fn try_moving(survey: Survey, id: Str, seen: Stay, turbine: Str) -> Text {
  refusal(survey.ann, Server.stays.move(id, Seen.of(seen.visits), survey.id(turbine)))
}

fn move_to(survey: Survey, id: Str, turbine: Str) {
  expect try_moving(survey, id, shown(survey.ann, id), turbine) == ""
}

test "a stay moves from any of its visits, and each gains one correction" {
  play(() => {
    survey = last_august()
    ids = log_three_visits(survey)
    before = ids.map(id => survey.bo.send(Server.history.one(id)).report)
    move_to(survey, ids[each(0..3)], "T2")
    for _ in 0..2 {
      expect august_at(survey, "T2") == "CCCCCCCCCC" and august_at(survey, "T1") == ".........."
      expect survey.bo.send(Server.history.all()).size == 3
      expect survey.places(ids) == ["T1, T2", "T1, T2", "T1, T2"]
      expect ids.map(id => survey.bo.send(Server.history.one(id)).report)
        == before.map(report => Report { ..report, turbine_id: survey.id("T2") })
      kill()
      start([])
    }
  })
}

test "a stay can move on again, and the turbine that it left can be removed" {
  play(() => {
    survey = last_august()
    ids = log_three_visits(survey)
    for turbine in ["T2", "T3"] { move_to(survey, ids[1], turbine) }
    expect survey.places(ids) == List.filled(3, Text("T1, T2, T3"))
    survey.remove_turbine("T1")
    expect survey.places(ids) == List.filled(3, Text("T1 (removed), T2, T3"))
  })
}

test "a stay that's begun in the minute that another ends stays where it is" {
  play(() => {
    survey = last_august()
    ids = log_all(survey.ann, [
      setting_out(survey),
      collection(survey, 5),
      visit(survey, 5),
      collection(survey, 11),
    ])

    expect shown(survey.ann, ids[0]).visits.size == 2
    move_to(survey, ids[0], "T2")
    expect august_at(survey, "T2") == "CCCC......" and august_at(survey, "T1") == "....CCCCCC"
    expect survey.places(ids) == ["T1, T2", "T1, T2", "T1", "T1"]
  })
}

test "a recorder that's still out is then listed and visited at its new turbine" {
  play(() => {
    survey = last_august()
    ids = log_all(survey.ann, [
      survey.leaving("R1", "T1", "02-24", battery: "Lithium", card: "Huge", mic_test: :passed),
      survey.leaving("R1", "T1", "02-28", mic_test: :passed),
    ])

    before = copy survey.bo.send(Server.forecast.soonest_first())[0]
    move_to(survey, ids[0], "T2")
    after = copy survey.bo.send(Server.forecast.soonest_first())[0]
    expect (after.name, after.place) == ("R1", "T2")
    expect after.stop?.nights_away == 15 and after.stop == before.stop

    expect log_all(survey.ann, [survey.leaving("R1", "T1", "03-01")]) fails e
      and e.message.contains("two places at once")
    expect log_all(survey.ann, [survey.leaving("R1", "T2", "03-01")]) succeeds
  })
}

test "a stay takes its findings along, even to a turbine that has a recorder" {
  play(() => {
    survey = last_august()
    id = log_all(survey.ann, [setting_out(survey), collection(survey, 11)])[0]
    finding_id = find(survey, ran_out(:batteries, 4))
    t2 = survey.id("T2")
    others = log_all(survey.ann, [
      setting_out(survey, 8, "T2", recorder: "R2"),
      collection(survey, 11, "T2", recorder: "R2"),
    ])

    move_to(survey, id, "T2")
    expect august_at(survey, "T2") == "CCCBBBBCCC"
    expect august_nights(survey, "T2").outlook.title == "Enough nights"
    expect survey.bo.send(Server.findings.at_turbine(t2)).map(it => it.id) == [finding_id]
    expect survey.bo.send(Server.findings.at_turbine(survey.id("T1"))).is_empty()
    expect survey.places(others) == ["T2", "T2"]
  })
}

test "a lone collection moves as a stay of one visit" {
  play(() => {
    survey = last_august()
    ids = log_three_visits(survey)
    lone = log_all(survey.ann, [collection(survey, 11, recorder: "R2")])
    expect shown(survey.ann, lone[0]).visits.size == 1
    move_to(survey, lone[0], "T2")
    expect survey.places(lone + ids) == ["T1, T2", "T1", "T1", "T1"]
  })
}

test "a visit that's struck out is left behind, whoever logged it" {
  play(() => {
    survey = last_august()
    ids = log_three_visits(survey)
    struck = log_all(survey.bo, [visit(survey, 7)])
    survey.bo.send(Server.corrections.strike_out(struck[0], Seen.of(visit(survey, 7)), "Wrong"))
    move_to(survey, ids[0], "T2")
    expect survey.places(ids + struck) == ["T1, T2", "T1, T2", "T1, T2", "T1"]
  })
}

test "a stay that a new time zone leaves ahead of the clock can be moved" {
  play(() => {
    survey = set_up()
    ids = log_all(survey.ann, [survey.leaving("R1", "T1", "03-01")])
    survey.set_time_zone("Pacific/Honolulu")
    move_to(survey, ids[0], "T2")
    expect survey.places(ids) == ["T1, T2"]
  })
}

// ## Refusing a move

test "a move to the same turbine or a removed one, from base or by a visitor changes nothing" {
  play(() => {
    survey = last_august()
    ids = log_all(survey.ann, [setting_out(survey), collection(survey, 11), at_base(survey, 12)])
    seen = shown(survey.ann, ids[0])
    survey.remove_turbine("T3")
    expect try_moving(survey, ids[0], seen, "T1") == "This stay is already at T1."
    expect try_moving(survey, ids[0], seen, "T3") == "That turbine has been removed."
    expect try_moving(survey, ids[2], seen, "T2") == "A visit at base doesn't belong to a stay."

    moving = Server.stays.move(ids[0], Seen.of(seen.visits), survey.id("T2"))
    expect anonymous().send(moving) fails e and e.kind is :signed_out
    expect survey.places(ids) == ["T1", "T1", "Base"]
  })
}

test "nobody moves a stay that has someone else's visit, not even a lead" {
  play(() => {
    survey = last_august()
    ids = log_three_visits(survey) + log_all(survey.lead, [visit(survey, 7)])
    seen = Seen.of(shown(survey.ann, ids[0]).visits)
    for person in [copy survey.ann, copy survey.bo, copy survey.lead] {
      for id in ids {
        expect person.send(Server.stays.move(id, seen, survey.id("T2"))) fails e
          and e.kind is :forbidden
      }
    }

    expect survey.places(ids) == ["T1", "T1", "T1", "T1"]
  })
}

fn correct(survey: Survey, id: Str, was: Report, now: Report) {
  _ = survey.ann.send(Server.corrections.correct(id, Edit.of(was, now)))
}

type Change = added | reworded | struck_out | swapped | cut_in_two | moved_and_back

test "a move is refused if the stay has changed in any way, until it's been shown again" {
  play(() => {
    survey = last_august()
    ids = log_three_visits(survey)
    (seen, middle) = (shown(survey.ann, ids[0]), visit(survey, 5))
    change = each(Change.all)
    if change is :struck_out | :swapped {
      survey.lead.send(Server.corrections.strike_out(ids[1], Seen.of(middle), "Wrong"))
    }

    match change {
      :added | :swapped => _ = log_all(survey.ann, [middle])
      :reworded => correct(survey, ids[1], middle, Report { ..middle, notes: "Windy" })
      :cut_in_two => correct(survey, ids[1], middle, collection(survey, 5))
      :moved_and_back => for turbine in ["T3", "T1"] { move_to(survey, ids[0], turbine) }
      :struck_out => {}
    }

    before = survey.places(ids)
    expect try_moving(survey, ids[0], seen, "T2").starts_with("This stay has changed")
    expect survey.places(ids) == before
    move_to(survey, ids[0], "T2")
  })
}

test "a finding, or a visit outside the stay, doesn't stop its move" {
  play(() => {
    survey = last_august()
    ids = log_three_visits(survey)
    seen = shown(survey.ann, ids[0])
    _ = find(survey, ran_out(:card, 4))
    _ = log_all(survey.bo, [visit(survey, 11)])
    expect try_moving(survey, ids[0], seen, "T2") == ""
  })
}

// ## Races and crashes

test "of two moves and a visit to the stay that are sent at once, just one is saved" {
  play(() => {
    survey = last_august()
    ids = log_three_visits(survey)
    seen = shown(survey.ann, ids[0])
    simulate(only: [], () => {
      are_saved = tasks.map_index(3, i => {
        if i == 2 {
          return survey.bo.post_call(Server.visits.log(visit(survey, 7))).status() == 200
        }

        try_moving(survey, ids[i], seen, "T{i + 2}") == ""
      })

      expect are_saved.count(it => it) == 1
      winner = are_saved.find(true) else never
      expect survey.places(ids) == List.filled(3, Text(["T1, T2", "T1, T3", "T1"][winner]))
    })
  })
}

test "a stay moves whole and once, even if the server crashes or its disk fails" {
  play(() => {
    survey = last_august()
    ids = log_three_visits(survey)
    same_call = survey.ann.with_header("idempotency-key", "first-move")
    moving = Server.stays.move(ids[0], Seen.of(shown(survey.ann, ids[0]).visits), survey.id("T2"))
    _ = simulate(() => same_call.post_call(moving))
    kill()
    start([])
    expect Set.of(survey.places(ids)).size == 1
    same_call.send(moving)
    expect survey.places(ids) == ["T1, T2", "T1, T2", "T1, T2"]
  })
}
