// Findings, as the page shows them.
import test_tabs { BrowserTab, css }
import server/scenarios { TestClient }
import ./findings { august_at, find, mishap, moved_to_t2, ran_out, ten_nights_covered }
import ./main { play }
import ./survey { Survey }

with scenarios, test_tabs

fn r1_screen(survey: Survey, reader: TestClient) -> BrowserTab {
  reader.open_tab("/recorders/{survey.id("R1")}")
}

// Each line in this column of the findings, where the first column is 1.
fn lines(tab: BrowserTab, column: Int) -> List<Text> {
  tab.texts(css(".findings tbody tr > :nth-child({column}) .two-lines > *"))
}

test "a finding shows its nights, its cause, its note, and who recorded it when" {
  play(() => {
    survey = moved_to_t2()
    expect r1_screen(survey, survey.ann).is_visible("No findings have been recorded.")
    _ = find(survey, ran_out(:card, 7))
    _ = survey.lead.send(Server.findings.record(survey.id("R1"), mishap("Flooded", 3, 6)))

    tab = r1_screen(survey, survey.ann)
    expect lines(tab, 1) == ["Aug 7, 2026", "Aug 3, 2026", "through Aug 6, 2026"]
    expect tab.texts(css(".findings tbody tr > :nth-child(3)")) == ["T2", "T1"]
    expect lines(tab, 4) == ["The card filled", "Something else", "Flooded"]
    expect lines(tab, 5) == ["Bo", "Mar 1, 2027, 9:00 AM", "Admin", "Mar 1, 2027, 9:00 AM"]
    tab.visit("/turbines/{survey.id("T2")}")
    expect lines(tab, 4) == ["The card filled"]
  })
}

test "a finding that's struck out stays on both screens, with both names and the reason" {
  play(() => {
    survey = ten_nights_covered()
    _ = find(survey, ran_out(:batteries, 4))
    expect not r1_screen(survey, survey.ann).is_visible("Strike out")

    bo = r1_screen(survey, survey.bo)
    bo.click("Strike out")
    bo.type("Reason", " ")
    bo.click("Strike it out")
    expect bo.is_visible("Say why, in up to 200 characters.")

    tab = r1_screen(survey, survey.lead)
    tab.click("Strike out")
    tab.type("Reason", "Wrong recorder")
    tab.click("Strike it out")
    expect august_at(survey, "T1") == "CCCCCCCCCC" and not tab.is_visible("Strike it out")
    for screen in [tab, survey.bo.open_tab("/turbines/{survey.id("T1")}")] {
      expect lines(screen, 4) == [
        "The batteries ran out Struck out",
        "Struck out by Admin on Mar 1, 2027, 9:00 AM: Wrong recorder",
      ]
      expect lines(screen, 5)[0] == "Bo" and not screen.is_visible("Strike out")
    }
  })
}
