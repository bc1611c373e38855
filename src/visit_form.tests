// The server can only judge the report that it's sent, so these check that the form sends what the
// surveyor meant.
import test_tabs
import server/scenarios
import ./main { play }
import ./survey { log_all, set_up }

with scenarios, test_tabs

table Device | label: Str | stands_at: Str {
  r1         | "R1"       | "T1"
  r2         | "R2"       | "T2"
  r3         | "R3"       | "Base"
}

table Place | label: Str {
  base      | "Base"
  t1        | "T1"
  t3        | "T3"
}

// The screen on which "Log a visit" is pressed.
table Start | folder: Str | subject: Str? | place: Str {
  whole_log | "visits"    | none          | "Base"
  r1        | "recorders" | "R1"          | "T1"
  r3        | "recorders" | "R3"          | "Base"
  t1        | "turbines"  | "T1"          | "T1"
  t3        | "turbines"  | "T3"          | "T3"
}

type Pick = recorder(Device) | place(Place)
type Picks = List<Pick> where it.size <= 6

test "Where is the place that the surveyor gave, or if they gave none, where the recorder is" (
  start: Start,
  picks: Picks,
) {
  set_time_limit(2m)
  play(() => {
    survey = set_up()
    _ = log_all(survey.ann, [
      survey.leaving("R1", "T1", "02-20"), survey.leaving("R2", "T2", "02-20"),
    ])
    tab = survey.bo.open_tab(
      if start.subject is some(name) {
        "/{start.folder}/{survey.id(name)}"
      } else {
        "/{start.folder}"
      }
    )

    tab.click("Log a visit")
    var expected = Text(start.place), is_given = start.folder == "turbines"
    for pick in picks {
      match pick {
        :recorder(device) => {
          tab.type("Recorder", device.label)
          if not is_given { expected = device.stands_at }
        }
        // A browser says nothing if the option that's showing is picked again.
        :place(place) if place.label == expected => {}
        :place(place) => {
          tab.type("Where", place.label)
          expected = place.label
          is_given = true
        }
      }

      expect tab.value("Where") == (if expected == "Base" { "" } else { survey.id(expected) })
    }
  })
}
