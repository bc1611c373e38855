import calls { Edit }
import server/scenarios
import ./coverage { letter }
import ./main { play }
import ./records { Season }
import ./survey { Survey, date, log_all, set_up }
import ./supplies { SupplyDetails }

with scenarios

// T1 is serviced in good time, T2's card fills and its microphone fails, and T3 has a late start.
pub fn busy_survey() -> Survey {
  survey = set_up()
  _ = log_all(survey.ann, [
    survey.leaving("R1", "T1", "02-18", battery: "Lithium", card: "Large"),
    survey.leaving("R1", "T1", "02-28", mic_test: :passed),
    survey.leaving("R3", "T3", "02-27", battery: "Lithium", card: "Large"),
  ])

  _ = log_all(survey.bo, [
    survey.leaving("R2", "T2", "02-21", battery: "Lithium", card: "Small"),
    survey.leaving("R2", "T2", "02-27", card: "Small", mic_test: :replaced),
  ])

  survey
}

fn letters(turbine: TurbineNights) -> Text { turbine.outcomes.map(it => Text(letter(it))).join("") }

test "each turbine's nights are worked out from everyone's visits, even those before the season" {
  play(() => {
    [t1, t2, t3] = busy_survey().ann.send(Server.nights.overview(none)).turbines else never
    expect letters(t1) == "CCCCCCCC??SSSSSSSSX"
    expect letters(t2) == ".ffffSS????SSSSSSSS"
    expect letters(t3) == ".......????????????"
    expect t1.tally == Tally { covered: 8, doubtful: 1, untested: 1, lost: 0, due: 1, to_come: 10 }
    expect t2.tally == Tally { covered: 0, doubtful: 6, untested: 2, lost: 2, due: 2, to_come: 10 }
    expect [t1.outlook, t2.outlook, t3.outlook] == [:enough, :needs_visit, :on_course]
  })
}

test "if the lead finds that cards fill sooner, past nights are lost too" {
  play(() => {
    survey = busy_survey()
    large = SupplyDetails { name: "Large", nights: 12 }
    change = Edit.of(large, SupplyDetails { ..large, nights: 9 })
    _ = survey.lead.send(Server.supplies.update(survey.id("Large"), change))
    t1 = survey.ann.send(Server.nights.overview(none)).turbines[0]
    expect letters(t1) == "CCCCCCCSSSSSSSSSSSX" and t1.outlook == :needs_visit
  })
}

fn listed(name: Str, first_night: Str, last_night: Str) -> ListedSeason {
  season = Season {
    name,
    first_night: date(first_night),
    last_night: date(last_night),
    nights_needed: 1,
  }

  ListedSeason { id: name, season }
}

fn shown(today: Str, asked_for: Text? = none) -> (Text, Int) {
  all = [
    listed("spring", "04-01", "05-31"), listed("trial", "04-10", "04-11"),
    listed("summer", "06-10", "06-19"),
  ]
  period = period_to_show(all, asked_for, date(today)) else panic("there are seasons")
  (period.name, period.past_count)
}

test "the season that's shown is the one asked for, or else the one that matters today" {
  expect period_to_show([], none, date("04-01")) is none
  expect shown("03-01") == ("spring", 0) and shown("04-01") == ("spring", 0)
  expect shown("04-20") == ("spring", 19) and shown("04-20", "removed") == ("spring", 19)
  expect shown("06-05") == ("spring", 61)
  expect shown("06-19") == ("summer", 9) and shown("12-01") == ("summer", 10)
  expect shown("12-01", "spring") == ("spring", 61)
}
