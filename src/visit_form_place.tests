// A new visit's "Where". The server can only judge the place that it's sent, so these check that
// the form sends the one that the surveyor meant.
import test_tabs { BrowserTab, css }
import server/scenarios { move_clock, wait }
import ./history
import ./main { play }
import ./survey { Survey, at_hour, date, log_all, set_up, two_out }

with scenarios, test_tabs

fn begin_from(tab: BrowserTab, address: Str) {
  tab.visit(address)
  tab.click("Log a visit")
}

// An unsent visit comes back by itself if the form would open just as it did then.
fn carry_on(tab: BrowserTab) {
  if tab.is_visible("Continue here") { tab.click("Continue here") }
}

test "a visit that's begun from a turbine's screen is at that turbine" {
  play(() => {
    survey = set_up()
    tab = survey.ann.open_tab("/turbines/{survey.id("T3")}")
    expect tab.is_visible("No recorder is at this turbine.")
    tab.click("Log a visit")
    tab.type("Recorder", "R1")
    expect tab.value("Where") == survey.id("T3")
  })
}

test "the form starts where the recorder stands, and can take it away" {
  play(() => {
    survey = set_up()
    _ = log_all(survey.ann, [survey.leaving("R1", "T2", "02-20")])
    expect survey.visit_form(survey.ann, "R1").value("Where") == survey.id("T2")

    tab = survey.bo.open_tab("/visits/new")
    tab.type("Recorder", "R1")
    tab.click("Failed, and it's still on")
    tab.click("I took it away")
    tab.click("Log visit")
    expect tab.texts(css(".facts dd"))[..2] == ["Base", "Needs a new microphone"]
    expect tab.is_visible("Collected")
  })
}

test "a visit that's begun at one turbine isn't logged at another, where the recorder was left" {
  play(() => {
    survey = set_up()
    _ = log_all(survey.ann, [survey.leaving("R1", "T1", "02-20")])
    tab = survey.bo.open_tab("/turbines/{survey.id("T3")}")
    tab.click("Log a visit")
    tab.type("Recorder", "R1")
    tab.click("Passed")
    tab.click("Log visit")
    expect survey.bo.send(Server.history.all()).size == 1
    expect tab.has_text(css(".form-error"), "It was left at T1 on 20 Feb 2027")
  })
}

test "a place that was given stays when the visit is continued, and its recorder is changed" {
  play(() => {
    survey = two_out()
    (tab, r1_screen) = (survey.bo.open_tab("/"), "/recorders/{survey.id("R1")}")
    if each(true, false) {
      begin_from(tab, "/turbines/{survey.id("T1")}")
      tab.click("Passed")
      tab.click("Recorders")
      wait(2m)
      begin_from(tab, r1_screen)
      tab.click("Continue here")
    } else {
      begin_from(tab, r1_screen)
      tab.type("Where", "T3")
      tab.type("Where", "T1")
      tab.click("Passed")
      tab.reload()
      carry_on(tab)
    }

    tab.type("Recorder", "R2")
    expect tab.value("Where") == survey.id("T1")
    tab.click("Log visit")
    expect tab.has_text(css(".form-error"), "R2 can't be in two places at once. It was left at T2")
    expect survey.ann.send(Server.history.all()).size == 2
  })
}

test "a place that nobody gave follows the recorder after a reload" {
  play(() => {
    survey = two_out()
    tab = survey.bo.open_tab("/visits")
    tab.click("Log a visit")
    tab.type("Recorder", "R1")
    tab.click("Passed")
    tab.reload()
    carry_on(tab)
    tab.type("Recorder", "R3")
    expect tab.value("Where") == ""
    tab.click("Log visit")
    visit = survey.ann.send(Server.history.all())[0]
    expect visit.said.recorder == "R3" and visit.said.place == "Base" and visit.work is :checked
  })
}

test "a place that nobody gave follows the recorder after a colleague's visit" {
  play(() => {
    survey = two_out()
    tab = survey.bo.open_tab("/recorders/{survey.id("R3")}")
    tab.click("Log a visit")
    _ = log_all(survey.ann, [survey.leaving("R3", "T3", "02-28")])
    wait(5s)
    tab.type("Recorder", "R2")
    expect tab.value("Where") == survey.id("T2")
  })
}

test "a visit that's continued after its recorder was collected is refused until it's given a place" {
  play(() => {
    survey = two_out()
    tab = survey.bo.open_tab("/")
    tab.click("Log a visit")
    tab.type("Recorder", "R1")
    tab.click("Passed")
    tab.set_network(:offline, optional: true)
    move_clock(29h)  // It's 14:00 on the 2nd.
    _ = log_all(survey.ann, [survey.collecting("R1", "T1", "03-02")])

    tab.set_network(:ok)
    tab.reload()
    tab.click("Continue here")
    expect tab.value("Where") == ""
    tab.click("Log visit")
    expect tab.has_text(css(".form-error"), "R1 can't be in two places at once.")

    tab.type("Where", "T1")
    tab.click("Log visit")
    [visit] = survey.ann.send(Server.history.all()).filter(it => it.surveyor == "Bo") else never
    expect visit.said.place == "T1"
    expect visit.said.day == date("03-01") and visit.said.time == at_hour(9)
  })
}

// README.md warns of this.
test "a check at base that waits while its recorder is set out is saved as an earlier setting out" {
  play(() => {
    survey = two_out()
    tab = survey.visit_form(survey.bo, "R3")
    tab.click("Passed")
    move_clock(29h)  // It's 14:00 on the 2nd.
    _ = log_all(survey.ann, [survey.leaving("R3", "T3", "03-02")])
    tab.reload()
    tab.click("Continue here")
    expect tab.value("Where") == survey.id("T3")
    tab.click("Log visit")
    [visit] = survey.ann.send(Server.history.all()).filter(it => it.surveyor == "Bo") else never
    expect visit.work is :set_out and visit.said.day == date("03-01")
  })
}

test "a collection whose reply was lost is the same visit when it's sent again" {
  play(() => {
    survey = two_out()
    tab = survey.visit_form(survey.bo, "R1")
    tab.click("Passed")
    tab.click("I took it away")
    tab.set_network(:lost_reply(99))
    tab.click("Log visit")
    wait(1m)
    tab.set_network(:ok)
    wait(5s)
    expect tab.value("Where") == survey.id("T1")
    tab.click("Log visit")
    expect tab.texts(css("h1")) == ["Recorder R1"]
    expect survey.ann.send(Server.history.all()).size == 3
  })
}

// ## Whatever is picked, reloaded or moved

table Device | label: Str | stands_at: Str {
  r1         | "R1"       | "T1"
  r2         | "R2"       | "T2"
  r3         | "R3"       | "Base"
}

table Place | label: Str {
  base      | "Base"
  t1        | "T1"
  t3        | "T3"
}

// The screen on which "Log a visit" is pressed.
table Start | folder: Str | recorder: Device? | place: Place? {
  whole_log | "visits"    | none              | none
  r1        | "recorders" | :r1               | none
  r3        | "recorders" | :r3               | none
  t1        | "turbines"  | none              | :t1
  t3        | "turbines"  | none              | :t3
}

fn Start.address(self, survey: Survey) -> Text {
  name = @recorder?.label else @place?.label else return "/{@folder}"
  "/{@folder}/{survey.id(name)}"
}

type Pick =
  | recorder(Device)
  | place(Place)
  | reload
  | continue_from(Start)
  | moved_by_colleague(Device, Place)

type Picks = List<Pick> where 4 <= it.size <= 10

// Ann takes the recorder from wherever it is, and leaves it at `place`.
fn move_recorder(survey: Survey, device: Device, from: Str, place: Place) {
  if from != "Base" {
    _ = log_all(survey.ann, [survey.collecting(device.label, from, "02-25")])
  }

  if place != :base {
    _ = log_all(survey.ann, [survey.leaving(device.label, place.label, "02-25")])
  }

  wait(5s)
}

test "Where is the place that the surveyor gave, or if they gave none, where the recorder is" (
  start: Start,
  picks: Picks,
) {
  set_time_limit(2m)
  play(() => {
    survey = two_out()
    tab = survey.bo.open_tab("/")
    begin_from(tab, start.address(survey))
    var chosen = start.recorder, given = start.place
    var stands_at = Map.of(Device.all, device => (device, Text(device.stands_at)))
    var expected = Text(given?.label else chosen?.stands_at else "Base")
    for pick in picks {
      match pick {
        :recorder(device) => {
          tab.type("Recorder", device.label)
          chosen = device
        }
        // A browser says nothing if the option that's showing is picked again.
        :place(place) if place.label == expected => {}
        :place(place) => {
          tab.type("Where", place.label)
          given = place
        }
        :reload => {
          tab.click("Passed")
          tab.reload()
          carry_on(tab)
        }
        :continue_from(other) => {
          tab.click("Passed")
          begin_from(tab, other.address(survey))
          carry_on(tab)
        }
        :moved_by_colleague(device, place) => {
          move_recorder(survey, device, stands_at[device], place)
          stands_at[device] = place.label
        }
      }

      expected = given?.label else chosen.map(device => stands_at[device]) else "Base"
      expect tab.value("Where") == (if expected == "Base" { "" } else { survey.id(expected) })
    }

    // What's shown is also what's sent.
    device = chosen else return
    tab.click("Passed")
    tab.click("Log visit")
    is_refused = stands_at[device] != "Base" and stands_at[device] != expected
    expect tab.is_visible(css(".form-error")) == is_refused
    expect survey.ann.send(Server.history.all())
        .filter(it => it.surveyor == "Bo")
        .map(it => it.said.place)
      == (if is_refused { [] } else { [expected] })
  })
}
