// The calendar's warning of a finding whose recorder stands at no turbine on its first night.
import calls { Edit, Seen }
import test_tabs { css }
import server/scenarios { kill, start, wait }
import ./answers { warnings }
import ./august { august, august_at, collection, find, last_august, ran_out, setting_out }
import ./corrections
import ./findings
import ./history
import ./main { play }
import ./records { Loss, Report }
import ./stays
import ./survey { Survey, date, log_all, two_out }

with scenarios, test_tabs

const of_r1: List<Text> = ["R1, on the night of Aug 4, 2026"]

fn correct(survey: Survey, id: Text, change: fn(edit Report)) {
  was = survey.ann.send(Server.history.one(id)).report
  var report = copy was
  change(edit report)
  _ = survey.ann.send(Server.corrections.correct(id, Edit.of(was, report)))
}

data Story { survey: Survey, set_out: Text, collected: Text, finding: Text }

// R1's batteries ran out from the 4th, and Ann then corrects both of its visits to R2.
fn left_behind() -> Story {
  survey = last_august()
  [set_out, collected] =
    log_all(survey.ann, [setting_out(survey), collection(survey, 11)]) else never
  finding = find(survey, ran_out(:batteries, 4))
  expect august_at(survey, "T1") == "CCCBBBBBBB" and warnings(survey.bo.open_tab("/")).is_empty()
  for id in [collected, set_out] {
    correct(survey, id, report => report.recorder_id = survey.id("R2"))
  }

  expect august_at(survey, "T1") == "CCCCCCCCCC"
  Story { survey, set_out, collected, finding }
}

test "everyone is warned of a finding that's left behind, until it's struck out" {
  play(() => {
    Story { survey, finding, .. } = left_behind()
    kill()
    start([])
    for reader in [survey.ann, survey.bo, survey.lead] {
      for season in ["August", "Thaw"] {
        expect warnings(reader.open_tab("/?season={survey.id(season)}")) == of_r1
      }
    }

    tab = survey.bo.open_tab("/")
    tab.click(css(".strays a"))
    expect tab.texts(css("h1")) == ["Recorder R1"]

    survey.bo.send(Server.findings.strike_out(finding, "It was R2"))
    tab.click("Calendar")
    expect not tab.is_visible(css(".strays"))
    _ = survey.bo.send(Server.findings.record(survey.id("R2"), ran_out(:batteries, 4)))
    expect august_at(survey, "T1") == "CCCBBBBBBB" and warnings(tab).is_empty()
  })
}

test "the warning comes and goes as the visits are corrected" {
  play(() => {
    Story { survey, set_out, collected, .. } = left_behind()
    tab = survey.bo.open_tab("/")
    expect warnings(tab) == of_r1
    for id in [set_out, collected] {
      correct(survey, id, report => report.recorder_id = survey.id("R1"))
    }

    wait(5s)
    expect warnings(tab).is_empty() and august_at(survey, "T1") == "CCCBBBBBBB"

    seen = Seen.of(survey.ann.send(Server.stays.to_move(set_out)).visits)
    survey.ann.send(Server.stays.move(set_out, seen, survey.id("T2")))
    wait(5s)
    expect warnings(tab).is_empty()

    correct(survey, collected, report => report.day = august(4))
    wait(5s)
    expect warnings(tab) == of_r1
    correct(survey, collected, report => report.day = august(5))
    wait(5s)
    expect warnings(tab).is_empty()
  })
}

test "the warning counts its findings, and lists the latest first night first" {
  play(() => {
    survey = two_out()
    var filled = [("R1", "02-22"), ("R2", "02-24")]
    if each(false, true) { filled.reverse() }
    for (recorder, night) in filled {
      loss = Loss { cause: :card, first_night: date(night) }
      _ = survey.bo.send(Server.findings.record(survey.id(recorder), loss))
    }

    for visit in survey.ann.send(Server.history.all()) {
      seen = Seen.of(survey.ann.send(Server.history.one(visit.id)).report)
      survey.ann.send(Server.corrections.strike_out(visit.id, seen, "Never set out"))
    }

    tab = survey.bo.open_tab("/")
    expect tab.is_visible("2 findings are about a recorder that stood at no turbine that night.")
    expect warnings(tab) == ["R2, on the night of Feb 24, 2027", "R1, on the night of Feb 22, 2027"]
  })
}
