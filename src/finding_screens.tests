// Findings, as the page shows and records them.
import test_tabs { BrowserTab, css }
import server/scenarios { TestClient, wait }
import ./august { about_r1, august_at, find, mishap, moved_to_t2, ran_out, ten_nights_covered }
import ./findings
import ./main { play }
import ./survey { Survey }

with scenarios, test_tabs

fn r1_screen(survey: Survey, reader: TestClient) -> BrowserTab {
  reader.open_tab("/recorders/{survey.id("R1")}")
}

// Each line in this column of the findings, where the first column is 1.
fn lines(tab: BrowserTab, column: Int) -> List<Text> {
  tab.texts(css(".findings tbody tr > :nth-child({column}) .two-lines > *"))
}

test "a finding shows its nights, its cause, its note, and who recorded it when" {
  play(() => {
    survey = moved_to_t2()
    expect r1_screen(survey, survey.ann).is_visible("No findings have been recorded.")
    _ = find(survey, ran_out(:card, 7))
    _ = survey.lead.send(Server.findings.record(survey.id("R1"), mishap("Flooded", 3, 6)))

    tab = r1_screen(survey, survey.ann)
    expect lines(tab, 1) == ["Aug 7, 2026", "Aug 3, 2026", "through Aug 6, 2026"]
    expect tab.texts(css(".findings tbody tr > :nth-child(3)")) == ["T2", "T1"]
    expect lines(tab, 4) == ["The card filled", "Something else", "Flooded"]
    expect lines(tab, 5) == ["Bo", "Mar 1, 2027, 9:00 AM", "Admin", "Mar 1, 2027, 9:00 AM"]
    tab.visit("/turbines/{survey.id("T2")}")
    expect lines(tab, 4) == ["The card filled"]
  })
}

test "a finding that's struck out stays on both screens, with both names and the reason" {
  play(() => {
    survey = ten_nights_covered()
    _ = find(survey, ran_out(:batteries, 4))
    expect not r1_screen(survey, survey.ann).is_visible("Strike out")

    bo = r1_screen(survey, survey.bo)
    bo.click("Strike out")
    bo.type("Reason", " ")
    bo.click("Strike it out")
    expect bo.is_visible("Say why, in up to 200 characters.")

    tab = r1_screen(survey, survey.lead)
    tab.click("Strike out")
    tab.type("Reason", "Wrong recorder")
    tab.click("Strike it out")
    expect august_at(survey, "T1") == "CCCCCCCCCC" and not tab.is_visible("Strike it out")
    for screen in [tab, survey.bo.open_tab("/turbines/{survey.id("T1")}")] {
      expect lines(screen, 4) == [
        "The batteries ran out Struck out",
        "Struck out by Admin on Mar 1, 2027, 9:00 AM: Wrong recorder",
      ]
      expect lines(screen, 5)[0] == "Bo" and not screen.is_visible("Strike out")
    }
  })
}

test "the finding that's struck out is the one that was chosen, even if another arrives above it" {
  play(() => {
    survey = ten_nights_covered()
    _ = find(survey, ran_out(:batteries, 4))
    tab = r1_screen(survey, survey.lead)
    tab.click("Strike out")
    tab.type("Reason", "It was the card")
    _ = find(survey, ran_out(:card, 6))
    wait(5s)
    expect lines(tab, 1).size == 2
    tab.click("Strike it out")
    expect august_at(survey, "T1") == "CCCCCSSSSS"
  })
}

// ## The form

fn form_with(survey: Survey, cause: Str, first_night: Str) -> BrowserTab {
  tab = r1_screen(survey, survey.bo)
  tab.click("Record a finding")
  tab.click(cause)
  tab.type("First night missed", first_night)
  tab
}

test "a finding is recorded from its recorder's screen, once, whatever the network does" {
  play(() => {
    survey = ten_nights_covered()
    tab = form_with(survey, "The batteries ran out", "2026-08-04")
    tab.set_network(each(:ok, :lost_reply(1), :repeat(5s)))
    tab.click("Record finding")
    wait(45s)
    expect about_r1(survey).map(it => it.loss) == [ran_out(:batteries, 4)]
    expect lines(tab, 4) == ["The batteries ran out"]

    tab.click("Record a finding")
    expect tab.value("First night missed") == ""
  })
}

test "the form says why a finding is refused, and takes it once it's put right" {
  (first, last, note, reason) = each(
    ("2026-07-31", "", "Flooded", "R1 wasn't at a turbine on the night of 31 Jul 2026."),
    ("2026-08-04", "2026-08-03", "Flooded", "The last night can't be before the first."),
    ("2026-08-04", "2027-03-01", "Flooded", "The last night has to be before today"),
    ("2026-08-04", "", " ", "Say in the note what happened."),
  )

  play(() => {
    survey = ten_nights_covered()
    tab = form_with(survey, "Something else", first)
    tab.type("Last night missed", last)
    tab.type("Note", note)
    tab.click("Record finding")
    expect tab.has_text(css("dialog"), reason) and about_r1(survey).is_empty()

    tab.type("First night missed", "2026-08-04")
    tab.type("Last night missed", "2026-08-04")
    tab.type("Note", "Flooded")
    tab.click("Record finding")
    expect about_r1(survey).map(it => it.loss) == [mishap("Flooded", 4, 4)]
  })
}

test "a note can have 1,000 characters, and no more" {
  play(() => {
    survey = ten_nights_covered()
    tab = form_with(survey, "The card filled", "2026-08-04")
    tab.type("Note", "é".repeat(1_001))
    tab.click("Record finding")
    expect tab.is_visible("Keep this to 1,000 characters.")
    tab.type("Note", "é".repeat(1_000))
    tab.click("Record finding")
    expect about_r1(survey).map(it => it.loss.note.char_count()) == [1_000]
  })
}

test "a last night that was typed is dropped when the cause can't have one" {
  play(() => {
    survey = ten_nights_covered()
    tab = form_with(survey, "Something else", "2026-08-04")
    tab.type("Last night missed", "2026-08-06")
    tab.click("The card filled")
    expect not tab.is_visible("Last night missed")
    tab.click("Record finding")
    expect about_r1(survey).map(it => it.loss) == [ran_out(:card, 4)]
  })
}
