// The server can only judge the report that it's sent, so these check that the form sends what the
// surveyor meant.
import test_tabs { BrowserTab, css }
import server/scenarios { move_clock, wait }
import ./history
import ./main { play }
import ./survey { Survey, at_hour, clock, date, log_all, set_up }

with scenarios, test_tabs

table Device | label: Str | stands_at: Str {
  r1         | "R1"       | "T1"
  r2         | "R2"       | "T2"
  r3         | "R3"       | "Base"
}

table Place | label: Str {
  base      | "Base"
  t1        | "T1"
  t3        | "T3"
}

// The screen on which "Log a visit" is pressed.
table Start | folder: Str | recorder: Device? | place: Place? {
  whole_log | "visits"    | none              | none
  r1        | "recorders" | :r1               | none
  r3        | "recorders" | :r3               | none
  t1        | "turbines"  | none              | :t1
  t3        | "turbines"  | none              | :t3
}

fn Start.address(self, survey: Survey) -> Text {
  name = @recorder?.label else @place?.label else return "/{@folder}"
  "/{@folder}/{survey.id(name)}"
}

type Pick =
  | recorder(Device)
  | place(Place)
  | reload
  | continue_from(Start)
  | moved_by_colleague(Device, Place)

type Picks = List<Pick> where 4 <= it.size <= 10

// Ann takes the recorder from wherever it is, and leaves it at `place`.
fn move_recorder(survey: Survey, device: Device, from: Str, place: Place) {
  if from != "Base" {
    _ = log_all(survey.ann, [survey.collecting(device.label, from, "02-25")])
  }

  if place != :base {
    _ = log_all(survey.ann, [survey.leaving(device.label, place.label, "02-25")])
  }

  wait(5s)
}

test "Where is the place that the surveyor gave, or if they gave none, where the recorder is" (
  start: Start,
  picks: Picks,
) {
  set_time_limit(2m)
  play(() => {
    survey = two_out()
    tab = survey.bo.open_tab("/")
    begin_from(tab, start.address(survey))
    var chosen = start.recorder, given = start.place
    var stands_at = Map.of(Device.all, device => (device, Text(device.stands_at)))
    var expected = Text(given?.label else chosen?.stands_at else "Base")
    for pick in picks {
      match pick {
        :recorder(device) => {
          tab.type("Recorder", device.label)
          chosen = device
        }
        // A browser says nothing if the option that's showing is picked again.
        :place(place) if place.label == expected => {}
        :place(place) => {
          tab.type("Where", place.label)
          given = place
        }
        :reload => {
          tab.click("Passed")
          tab.reload()
          carry_on(tab)
        }
        :continue_from(other) => {
          tab.click("Passed")
          begin_from(tab, other.address(survey))
          carry_on(tab)
        }
        :moved_by_colleague(device, place) => {
          move_recorder(survey, device, stands_at[device], place)
          stands_at[device] = place.label
        }
      }

      expected = given?.label else chosen.map(device => stands_at[device]) else "Base"
      expect tab.value("Where") == (if expected == "Base" { "" } else { survey.id(expected) })
    }

    // What's shown is also what's sent.
    device = chosen else return
    tab.click("Passed")
    tab.click("Log visit")
    is_refused = stands_at[device] != "Base" and stands_at[device] != expected
    expect tab.is_visible(css(".form-error")) == is_refused
    expect survey.ann.send(Server.history.all())
        .filter(it => it.surveyor == "Bo")
        .map(it => it.said.place)
      == (if is_refused { [] } else { [expected] })
  })
}

// R1 stands at T1, R2 stands at T2, and R3 is at base.
fn two_out() -> Survey {
  survey = set_up()
  _ = log_all(survey.ann, [
    survey.leaving("R1", "T1", "02-20"), survey.leaving("R2", "T2", "02-20"),
  ])
  survey
}

fn begin_from(tab: BrowserTab, address: Str) {
  tab.visit(address)
  tab.click("Log a visit")
}

// An unsent visit comes back by itself if the form would open just as it did then.
fn carry_on(tab: BrowserTab) {
  if tab.is_visible("Continue here") { tab.click("Continue here") }
}

test "a place that was given stays when the visit is continued, and its recorder is changed" {
  play(() => {
    survey = two_out()
    (tab, r1_screen) = (survey.bo.open_tab("/"), "/recorders/{survey.id("R1")}")
    if each(true, false) {
      begin_from(tab, "/turbines/{survey.id("T1")}")
      tab.click("Passed")
      tab.click("Recorders")
      wait(2m)
      begin_from(tab, r1_screen)
      tab.click("Continue here")
    } else {
      begin_from(tab, r1_screen)
      tab.type("Where", "T3")
      tab.type("Where", "T1")
      tab.click("Passed")
      tab.reload()
      carry_on(tab)
    }

    tab.type("Recorder", "R2")
    expect tab.value("Where") == survey.id("T1")
    tab.click("Log visit")
    expect tab.has_text(css(".form-error"), "R2 can't be in two places at once. It was left at T2")
    expect survey.ann.send(Server.history.all()).size == 2
  })
}

test "a place that nobody gave follows the recorder after a reload" {
  play(() => {
    survey = two_out()
    tab = survey.bo.open_tab("/visits")
    tab.click("Log a visit")
    tab.type("Recorder", "R1")
    tab.click("Passed")
    tab.reload()
    carry_on(tab)
    tab.type("Recorder", "R3")
    expect tab.value("Where") == ""
    tab.click("Log visit")
    visit = survey.ann.send(Server.history.all())[0]
    expect visit.said.recorder == "R3" and visit.said.place == "Base" and visit.work is :checked
  })
}

test "a place that nobody gave follows the recorder after a colleague's visit" {
  play(() => {
    survey = two_out()
    tab = survey.bo.open_tab("/recorders/{survey.id("R3")}")
    tab.click("Log a visit")
    _ = log_all(survey.ann, [survey.leaving("R3", "T3", "02-28")])
    wait(5s)
    tab.type("Recorder", "R2")
    expect tab.value("Where") == survey.id("T2")
  })
}

test "a visit that couldn't be sent from the hill keeps its day when it's sent the next morning" {
  play(() => {
    survey = set_up()
    _ = log_all(survey.ann, [
      survey.leaving("R1", "T1", "02-20", battery: "Lithium", card: "Large"),
    ])
    var tab = survey.bo.open_tab("/recorders/{survey.id("R1")}")
    tab.click("Log a visit")
    tab.click("Passed")
    tab.type("Batteries", "Fresh Alkaline (6 nights)")
    tab.set_network(:offline)
    if each(true, false) { tab.click("Log visit") }
    wait(1m)

    move_clock(23h)
    tab.set_network(:ok)
    if each(true, false) {
      tab.reload()
    } else {
      tab.close()
      tab = survey.bo.open_tab("/visits/new")
    }

    tab.click("Continue here")
    tab.click("Log visit")
    [visit, _] = survey.ann.send(Server.history.all()) else never
    expect visit.said.day == date("03-01") and visit.said.time == at_hour(9)
    expect visit.said.place == "T1" and visit.said.battery == "Alkaline"

    // Nothing of it is left for the next visit.
    tab.click("Log a visit")
    expect tab.value("Date") == "2027-03-02" and not tab.is_checked("Passed")
    expect not tab.is_visible("Continue here")
  })
}

test "a visit whose reply was lost isn't offered again after a reload" {
  play(() => {
    survey = set_up()
    tab = survey.bo.open_tab("/visits/new?recorder={survey.id("R1")}")
    tab.click("Passed")
    tab.set_network(:lost_reply(99))
    tab.click("Log visit")
    wait(1m)
    tab.set_network(:ok)
    tab.reload()
    wait(1m)
    expect survey.ann.send(Server.history.all()).size == 1
    expect not tab.is_visible("Continue here") and not tab.is_checked("Passed")
  })
}

test "a collection whose reply was lost is the same visit when it's sent again" {
  play(() => {
    survey = two_out()
    tab = survey.bo.open_tab("/visits/new?recorder={survey.id("R1")}")
    tab.click("Passed")
    tab.click("I took it away")
    tab.set_network(:lost_reply(99))
    tab.click("Log visit")
    wait(1m)
    tab.set_network(:ok)
    wait(5s)
    expect tab.value("Where") == survey.id("T1")
    tab.click("Log visit")
    expect tab.texts(css("h1")) == ["Recorder R1"]
    expect survey.ann.send(Server.history.all()).size == 3
  })
}

test "a visit that's discarded leaves nothing behind, not even its place or its time" {
  play(() => {
    survey = two_out()
    tab = survey.bo.open_tab("/")
    tab.click("Log a visit")
    tab.type("Recorder", "R1")
    tab.click("Passed")
    wait(2m)
    tab.reload()
    tab.click("Discard")
    expect tab.value("Recorder") == "" and not tab.is_checked("Passed")
    expect survey.ann.send(Server.history.all()).size == 2

    if each(true, false) {
      tab.reload()
      expect not tab.is_visible("Continue here") and not tab.is_checked("Passed")
      return
    }

    wait(8m)
    tab.type("Recorder", "R2")
    tab.click("Passed")
    tab.click("Log visit")
    said = survey.ann.send(Server.history.all())[0].said
    expect (said.recorder, said.place) == ("R2", "T2")
    expect said.day == date("03-01") and said.time == clock("09:10")
  })
}

test "a visit that's continued after its recorder was collected is refused until it's given a place" {
  play(() => {
    survey = two_out()
    tab = survey.bo.open_tab("/")
    tab.click("Log a visit")
    tab.type("Recorder", "R1")
    tab.click("Passed")
    tab.set_network(:offline, optional: true)
    move_clock(29h)  // It's 14:00 on the 2nd.
    _ = log_all(survey.ann, [survey.collecting("R1", "T1", "03-02")])

    tab.set_network(:ok)
    tab.reload()
    tab.click("Continue here")
    expect tab.value("Where") == ""
    tab.click("Log visit")
    expect tab.has_text(css(".form-error"), "R1 can't be in two places at once.")

    tab.type("Where", "T1")
    tab.click("Log visit")
    [visit] = survey.ann.send(Server.history.all()).filter(it => it.surveyor == "Bo") else never
    expect visit.said.place == "T1"
    expect visit.said.day == date("03-01") and visit.said.time == at_hour(9)
  })
}

// What an earlier release kept on the device after R1, 08:30 and "Passed" were entered on 1 March.
const kept_visit: [u8] = embed "golden/unsent_visit.json"

test "a visit that an earlier release kept is continued, and knows what the surveyor gave" {
  play(() => {
    survey = two_out()
    move_clock(24h)
    tab = survey.bo.open_tab("/")
    kept = kept_visit.utf8_lossy().replace("ID-OF-R1", survey.id("R1"))
    tab.store(:unsent, "stet-draft/a37c3848-d97c-4a0c-8f5c-38f5a93916da", kept)
    tab.visit("/visits/new")
    tab.click("Continue here")
    expect tab.value("Where") == survey.id("T1")

    tab.type("Recorder", "R2")
    tab.click("Log visit")
    said = survey.ann.send(Server.history.all())[0].said
    expect (said.recorder, said.place) == ("R2", "T2") and said.mic_test is :passed
    expect said.day == date("03-01") and said.time == clock("08:30")
  })
}

// ## A time in the dark

// The night that the form warns of, or "" if it says nothing of the dark.
fn night_at_stake(tab: BrowserTab) -> Text {
  if not tab.has_text(css("form"), "dark") { return "" }
  [warning] = tab.texts(css("form .alert.warning")) else never
  (warning.cut_text("the night of ").1 else panic("it names no night")).cut('.').0
}

test "the form names the night that a time in the dark would disturb" {
  play(() => {
    survey = set_up()
    tab = survey.ann.open_tab("/visits/new?recorder={survey.id("R1")}&turbine={survey.id("T1")}")
    for (day, at, night) in [
      ("2026-08-03", "22:00", "Aug 3"), ("2026-08-04", "02:00", "Aug 3"),
      ("2026-08-04", "14:00", ""), ("2026-08-04", "20:00", ""), ("2026-08-04", "20:01", "Aug 4"),
      ("2026-08-04", "06:00", ""), ("2026-01-01", "05:59", "Dec 31"), ("", "22:00", ""),
      ("2026-08-03", "", ""), ("2026-08-03", "19:00", ""),
    ] {
      tab.type("Date", day)
      tab.type("Time", at)
      expect night_at_stake(tab) == night
    }

    survey.set_dark(at_hour(18), at_hour(8))
    wait(5s)
    expect night_at_stake(tab) == "Aug 3"
    tab.type("Time", "07:00")
    expect night_at_stake(tab) == "Aug 2"
  })
}

test "the time that's offered in the evening gets the warning, and can be sent and corrected" {
  play(() => {
    survey = set_up()
    move_clock(12h)  // It's 21:00.
    tab = survey.ann.open_tab("/visits/new?recorder={survey.id("R1")}&turbine={survey.id("T1")}")
    expect night_at_stake(tab) == "Mar 1"
    tab.click("Passed")
    tab.click("Log visit")
    [visit] = survey.ann.send(Server.history.all()) else never
    expect visit.said.time == at_hour(21)

    tab.visit("/visits/{visit.id}/correct")
    expect night_at_stake(tab) == "Mar 1"
    tab.type("Time", "14:00")
    expect night_at_stake(tab) == ""
    tab.type("Time", "02:00")
    expect night_at_stake(tab) == "Feb 28"
    tab.click("Save correction")
    expect survey.ann.send(Server.history.all())[0].said.time == at_hour(2)
  })
}
