// Follows the example in README.md, press by press.
import test_tabs { BrowserTab, css, open_tab }
import server/scenarios
import ./account { sign_in_by_form }
import ./answers { download_csv }
import ./main { play }

with scenarios, test_tabs

fn fill_in(tab: BrowserTab, part: Str, fields: [(Str, Str)], button: Str) {
  tab.click(css("[role=tab]", text: part))
  for (label, text) in fields { tab.type(label, text) }
  tab.click(button)
}

fn set_up_by_form(tab: BrowserTab) {
  tab.click("Setup")
  tab.type(css("select"), "Europe/London")
  fill_in(tab, "Wind farm", [("Name", "Black Law")], "Save")
  fill_in(
    tab,
    "Seasons",
    [
      ("Name", "August"),
      ("First night", "2026-08-01"),
      ("Last night", "2026-08-10"),
      ("Nights every turbine needs", "6"),
    ],
    "Add season",
  )
  fill_in(tab, "Turbines", [("Names", "T1, T2")], "Add turbines")
  fill_in(tab, "Recorders", [("Names", "R1")], "Add recorders")
  fill_in(tab, "Batteries", [("Name", "Alkaline"), ("Nights it lasts", "7")], "Add battery")
  fill_in(tab, "Cards", [("Name", "64 GB"), ("Nights it lasts", "20")], "Add card")
}

test "the README's example gives the calendar that it describes" {
  play(() => {
    tab = open_tab("/")
    sign_in_by_form(tab, "admin", "a-password")
    set_up_by_form(tab)

    tab.click("Calendar")
    tab.click("Log a visit")
    tab.type("Recorder", "R1")
    tab.type("Where", "T1")
    tab.type("Date", "2026-08-01")
    tab.type("Time", "12:00")
    tab.click("Passed")
    tab.type("Batteries", "Fresh Alkaline (7 nights)")
    tab.type("Memory card", "Fresh 64 GB (20 nights)")
    tab.click("Log visit")
    expect tab.texts(css("h1")) == ["Recorder R1"]

    tab.click("Log a visit")
    tab.type("Date", "2026-08-11")
    tab.type("Time", "12:00")
    tab.click("Passed")
    tab.click("I took it away")
    tab.click("Log visit")

    tab.click("Calendar")
    expect tab.texts(css("h1")) == ["Black Law"] and tab.count(css(".steps")) == 0
    expect tab.texts(css(".score")) == ["7 of 6", "0 of 6"]
    expect tab.texts(css(".turbine-row .badge")) == ["Enough nights", "Falls short"]
    expect download_csv(tab)[8] == ["T1", "2026-08-08", "Lost", "the batteries were flat"]
    tab.click("T1")
    expect tab.texts(css(".runs li > *")).filter(it => not it.is_empty()) == [
      "Aug 1 – Aug 7",
      "7 nights covered: the next microphone test passed",
      "Aug 8 – Aug 10",
      "3 nights lost: the batteries were flat",
    ]
  })
}
