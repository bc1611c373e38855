import calls { Edit, Seen }
import server/scenarios { TestClient }
import ./corrections
import ./findings { august, collection, last_august, setting_out, visit }
import ./main { play }
import ./records { Report }
import ./survey { Survey, log_all }

with scenarios

fn shown(person: TestClient, id: Str) -> Stay { person.send(Server.stays.to_move(id)) }

fn ids_in_stay(person: TestClient, id: Str) -> List<Text> {
  shown(person, id).visits.map(it => it.visit_id)
}

// R1 stood at T1 from the 1st to the 11th, and was visited on the 5th.
pub fn log_three_visits(survey: Survey) -> List<Text> {
  log_all(survey.ann, [setting_out(survey), visit(survey, 5), collection(survey, 11)])
}

pub fn at_base(survey: Survey, day: Int) -> Report {
  Report { ..visit(survey, day), turbine_id: none }
}

// ## Which visits make a stay

test "a stay is the same from any of its visits, whatever order they were logged in" {
  play(() => {
    survey = last_august()
    reports = [collection(survey, 11), visit(survey, 5), setting_out(survey)]
    ids = log_all(survey.ann, reports).reversed()
    _ = log_all(survey.ann, [Report { ..visit(survey, 6), recorder_id: survey.id("R2") }])
    for id in ids {
      stay = shown(survey.ann, id)
      expect (stay.recorder, stay.turbine) == ("R1", "T1") and stay.refusal is none
      expect (stay.first_day, stay.last_day) == (august(1), august(11))
      expect ids_in_stay(survey.ann, id) == ids
    }
  })
}

test "a collection ends a stay, a lone one is a stay, and the last stay needs none" {
  play(() => {
    survey = last_august()
    ids = log_all(survey.ann, [
      setting_out(survey),
      collection(survey, 5),
      collection(survey, 5),
      visit(survey, 5),
      visit(survey, 8),
    ])

    expect ids.map(id => ids_in_stay(survey.ann, id))
      == [ids[..2], ids[..2], ids[2..3], ids[3..], ids[3..]]
  })
}

test "a visit at base is in no stay, and nor is one that's struck out" {
  play(() => {
    survey = last_august()
    mistake = collection(survey, 3)
    struck = log_all(survey.ann, [mistake])[0]
    ids = log_three_visits(survey)
    survey.ann.send(Server.corrections.strike_out(struck, Seen.of(mistake), "Wrong"))
    base = log_all(survey.ann, [at_base(survey, 12)])[0]

    expect ids_in_stay(survey.ann, ids[0]) == ids
    expect shown(survey.ann, struck) fails e and e.message == "That visit has been struck out."
    expect shown(survey.ann, base) fails e
      and e.message == "A visit at base doesn't belong to a stay."
  })
}

test "a stay is only offered from a visit of one's own, and says if another's is in the way" {
  play(() => {
    survey = last_august()
    ids = log_three_visits(survey)
    expect shown(each(survey.bo, survey.lead), ids[0]) fails e and e.kind is :forbidden

    _ = log_all(survey.bo, [visit(survey, 7)])
    stay = shown(survey.ann, ids[0])
    expect stay.visits.size == 4 and stay.refusal?.contains("Bo logged a visit in it") == true
  })
}
