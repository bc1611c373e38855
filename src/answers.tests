// Turns what the server and the page answer into something short for a test to compare.
import calls { ExportCall }
import csv
import test_tabs { BrowserTab, css }
import server/scenarios { TestClient }
import ../share/outcome { Outcome }

// What the person is told if the call is refused, or "" if it succeeds.
pub fn refusal<T: Owned>(person: TestClient, call: ExportCall<T>) -> Text {
  _ = person.send(call) catch e {
    expect not e.message.is_empty()
    return e.message
  }

  ""
}

// One letter for each night, so that a run of them can be read at a glance.
pub fn letters(outcomes: [Outcome]) -> Text { outcomes.map(it => Text(letter(it))).join("") }

table letter(outcome: Outcome) -> Str {
  :covered       => "C"
  :untested      => "?"
  :disturbed     => "d"
  :mic_recovered => "r"
  :mic_failed    => "f"
  :out_of_action => "O"
  :dead_mic      => "M"
  :flat_battery  => "B"
  :full_card     => "S"
  :flat_and_full => "X"
  :no_recorder   => "."
}

// Presses the calendar's "Download CSV", and returns the cells of each row. The heading is row 0.
pub fn download_csv(tab: BrowserTab) -> List<List<Text>> {
  tab.click("Download CSV")
  [file] = tab.downloads() else panic("there should be one download")
  csv.rows(file.text(), ',')
}

// The lines of the calendar's warning of findings that are left behind.
pub fn warnings(tab: BrowserTab) -> List<Text> { tab.texts(css(".strays li")) }
