// A new visit gets the wind farm's day and time at which it was begun, with a signal or without.
// `move_clock` is a phone that sleeps, since the date moves on and the page's timers don't.
import test_tabs { BrowserTab, css, open_blank_tab }
import time
import tzdata
import zone { LocalTime }
import server/scenarios { checkpoint, move_clock, wait }
import ./answers { letters }
import ./history
import ./main { play }
import ./nights
import ./supplies { SupplyDetails }
import ./survey { Survey, at_hour, clock, date, ids_by_name, log_all, set_up }
import ./visit_form { FilledIn }

with scenarios, test_tabs

const question = "The day and time are right"

fn confirm_if_asked(tab: BrowserTab) {
  if tab.is_visible(question) { tab.click(question) }
}

test "a visit that's begun the morning after the signal went is saved for that morning" {
  play(() => {
    var survey = set_up()
    survey.lead.send(Server.supplies.add(:card, SupplyDetails { name: "Huge", nights: 20 }))
    survey.ids = ids_by_name(survey.lead)
    _ = log_all(survey.ann, [
      survey.leaving("R1", "T1", "02-20", battery: "Alkaline", card: "Huge"),
    ])
    move_clock(8h)
    tab = survey.ann.open_tab("/visits/new")
    expect tab.value("Time") == "17:00"
    tab.set_network(:offline)

    move_clock(17h)
    tab.type("Recorder", "R1")
    tab.click("Passed")
    tab.type("Batteries", "Fresh Alkaline (6 nights)")
    move_clock(1h)
    tab.set_network(:ok)
    wait(10s)
    confirm_if_asked(tab)
    tab.click("Log visit")
    said = survey.bo.send(Server.history.all())[0].said
    expect said.day == date("03-02") and said.time == at_hour(10)

    move_clock(28h)
    _ = log_all(survey.ann, [survey.leaving("R1", "T1", "03-03", mic_test: :passed)])
    at_t1 = survey.bo.send(Server.nights.at_turbine(survey.id("T1"), none)).nights
    expect letters(at_t1.outcomes[..11]) == "CCCCCCBBBBC"
    expect at_t1.tally.covered == 7 and at_t1.outlook == :on_course
  })
}

// It's 19:58, and Ann has opened the form and lost her signal.
fn just_before_dusk(survey: Survey) -> BrowserTab {
  move_clock(10h + 58m)
  tab = survey.visit_form(survey.ann, "R1")
  tab.set_network(:offline)
  tab
}

test "a visit that's begun after dusk with no signal gets that time, and the warning" {
  play(() => {
    survey = set_up()
    tab = just_before_dusk(survey)
    wait(4m)
    tab.click("Passed")
    expect tab.value("Time") == "20:02" and tab.has_text(css("form .warning"), "in the dark")
    tab.set_network(:ok)
    tab.click("Log visit")
    expect survey.bo.send(Server.history.all())[0].said.time == clock("20:02")
  })
}

test "a visit that's begun before dusk keeps that time when it's continued the next morning" {
  play(() => {
    survey = set_up()
    tab = just_before_dusk(survey)
    tab.click("Passed")
    wait(1m)
    move_clock(13h)
    tab.set_network(:ok)
    tab.reload()
    tab.click("Continue here")
    tab.type("Notes", "Finished over breakfast")
    tab.click("Log visit")
    said = survey.bo.send(Server.history.all())[0].said
    expect said.day == date("03-01") and said.time == clock("19:58")
  })
}

// ## When the page can't be sure

fn sent(survey: Survey) -> List<(time.Date, time.TimeOfDay)> {
  survey.bo.send(Server.history.all()).map(visit => (visit.said.day, visit.said.time))
}

test "after a sleep with no signal, a visit waits until its day and time are confirmed or given" {
  play(() => {
    survey = set_up()
    tab = just_before_dusk(survey)
    move_clock(4m)
    tab.click("Passed")
    expect tab.value("Time") == "20:02" and tab.has_text(css("form .warning"), "in the dark")
    wait(1m)
    tab.set_network(:ok)
    if each(true, false) {
      tab.reload()
      tab.click("Continue here")
    }

    tab.type("Time", "20:01")
    tab.click("Log visit")
    expect sent(survey).is_empty() and tab.is_visible(question)

    if each(true, false) { tab.click(question) } else { tab.type("Date", "2027-03-01") }
    tab.click("Log visit")
    expect sent(survey) == [(date("03-01"), clock("20:01"))]
  })
}

test "a device whose clock is set back with no signal doesn't take the visit back with it" {
  play(() => {
    survey = set_up()
    tab = just_before_dusk(survey)
    wait(4m)
    move_clock(-1h)
    tab.click("Passed")
    expect tab.value("Time") == "20:02" and tab.is_visible(question)
  })
}

test "a visit is asked about if the server's clock was never heard" {
  play(() => {
    survey = set_up()
    tab = survey.ann.open_tab("/visits")
    tab.set_network(:lost_request(99), only: "visit_form/clock")
    tab.click("Log a visit")
    tab.click("Passed")
    expect tab.is_visible(question)
  })
}

test "a visit is asked about if the time zone was changed while there was no signal" {
  play(() => {
    survey = set_up()
    tab = just_before_dusk(survey)
    survey.set_time_zone("Europe/Berlin")
    tab.click("Passed")
    tab.set_network(:ok)
    tab.click("Log visit")
    wait(10s)
    expect sent(survey).is_empty() and tab.is_visible(question)
  })
}

test "a phone that wakes with a signal isn't asked, whatever its own time zone" {
  play(() => {
    survey = set_up()
    survey.set_time_zone("Asia/Dhaka")
    open_blank_tab(browser: "phone").set_time_zone("America/Denver")
    tab = survey.ann.open_tab("/visits/new?recorder={survey.id("R1")}", browser: "phone")
    (slept, hour) = each((20h, 11), (24h, 15))
    move_clock(slept)
    wait(5s)
    tab.click("Passed")
    tab.click("Log visit")
    expect sent(survey) == [(date("03-02"), at_hour(hour))]
  })
}

test "the server refuses a guess that hasn't been confirmed" {
  play(() => {
    survey = set_up()
    guess = FilledIn {
      recorder_id: survey.id("R1"),
      day: date("03-01"),
      time: at_hour(8),
      turbine_id: none,
      is_taken_away: false,
      battery_id: none,
      card_id: none,
      mic_test: :passed,
    }

    for visit in [
      FilledIn { ..guess, is_day_from_clock: true },
      FilledIn { ..guess, is_time_from_clock: true },
    ] {
      expect survey.ann.send(Server.visit_form.send(none, visit)) fails e and e.kind is :invalid
      _ = survey.ann.send(Server.visit_form.send(none, FilledIn { ..visit, is_confirmed: true }))
    }

    expect sent(survey).size == 2
  })
}

// ## A time in the dark

// The night that the form warns of, or "" if it says nothing of the dark.
fn night_at_stake(tab: BrowserTab) -> Text {
  if not tab.has_text(css("form"), "dark") { return "" }
  [warning] = tab.texts(css("form .alert.warning")) else never
  (warning.cut_text("the night of ").1 else panic("it names no night")).cut('.').0
}

test "the form names the night that a time in the dark would disturb" {
  play(() => {
    survey = set_up()
    tab = survey.ann.open_tab("/visits/new?recorder={survey.id("R1")}&turbine={survey.id("T1")}")
    for (day, at, night) in [
      ("2026-08-03", "22:00", "Aug 3"), ("2026-08-04", "02:00", "Aug 3"),
      ("2026-08-04", "14:00", ""), ("2026-08-04", "20:00", ""), ("2026-08-04", "20:01", "Aug 4"),
      ("2026-08-04", "06:00", ""), ("2026-01-01", "05:59", "Dec 31"), ("", "22:00", ""),
      ("2026-08-03", "", ""), ("2026-08-03", "19:00", ""),
    ] {
      tab.type("Date", day)
      tab.type("Time", at)
      expect night_at_stake(tab) == night
    }

    survey.set_dark(at_hour(18), at_hour(8))
    wait(5s)
    expect night_at_stake(tab) == "Aug 3"
    tab.type("Time", "07:00")
    expect night_at_stake(tab) == "Aug 2"
  })
}

test "the time that's offered in the evening gets the warning, and can be sent and corrected" {
  play(() => {
    survey = set_up()
    move_clock(12h)  // It's 21:00.
    tab = survey.ann.open_tab("/visits/new?recorder={survey.id("R1")}&turbine={survey.id("T1")}")
    expect night_at_stake(tab) == "Mar 1"
    tab.click("Passed")
    tab.click("Log visit")
    [visit] = survey.ann.send(Server.history.all()) else never
    expect visit.said.time == at_hour(21)

    tab.visit("/visits/{visit.id}/correct")
    expect night_at_stake(tab) == "Mar 1"
    tab.type("Time", "14:00")
    expect night_at_stake(tab) == ""
    tab.type("Time", "02:00")
    expect night_at_stake(tab) == "Feb 28"
    tab.click("Save correction")
    expect survey.ann.send(Server.history.all())[0].said.time == at_hour(2)
  })
}

// ## Whatever happens to the signal and the clocks

// New York's clocks go forward on March 14.
table Zone  | label: Str {
  utc       | "UTC"
  new_york  | "America/New_York"
  kathmandu | "Asia/Kathmandu"
}

type Seconds = Int where 1 <= it <= 150
type Minutes = Int where 1 <= it <= 1_500
type Event = pass(Seconds) | sleep(Minutes) | lose_signal | regain_signal
type Events = List<Event> where 2 <= it.size <= 5

// The field that the surveyor touches first.
type Touch = recorder | place | date | time | mic_test | batteries | notes

fn live_through(tab: BrowserTab, events: Events) {
  for event in events {
    match event {
      :pass(seconds) => wait(1s * seconds)
      :sleep(minutes) => move_clock(1m * minutes)
      :lose_signal => tab.set_network(:offline, optional: true)
      :regain_signal => tab.set_network(:ok)
    }
  }
}

fn touch(tab: BrowserTab, field: Touch) {
  match field {
    :recorder => tab.type("Recorder", "R2")
    :place => tab.type("Where", "T2")
    :date => tab.type("Date", "2027-03-05")
    :time => tab.type("Time", "00:00")
    :mic_test => tab.click("Not tested")
    :batteries => tab.type("Batteries", "Fresh Alkaline (6 nights)")
    :notes => tab.type("Notes", "Wet")
  }
}

fn farm_time(zone: Zone, later: Duration = 0s) -> LocalTime {
  now = Moment.checked_from_ms(checkpoint().at) else panic("that's a moment")
  local = (tzdata.load(zone.label) else panic("that's a zone")).to_local(now + later)
  LocalTime { ..local, time: time.TimeOfDay { ..local.time, second: 0, ms: 0 } }
}

test "a visit is saved for when it was begun, but for a day or a time that the surveyor gave" (
  zone: Zone,
  has_signal: Bool,
  before: Events,
  first: Touch,
  after: Events,
  is_reloaded: Bool,
) {
  set_time_limit(3m)
  play(() => {
    survey = set_up()
    survey.set_time_zone(zone.label)
    move_clock(24h * 13 - 2h - 2m)  // It's two minutes before New York's change.
    tab = survey.visit_form(survey.ann, "R1")
    if not has_signal { tab.set_network(:offline, optional: true) }
    live_through(tab, before)

    // The page's clock may be ahead by as long as its call to the server took.
    begun = [farm_time(zone), farm_time(zone, later: 1s)]
    touch(tab, first)
    if not before.any(event => event is :sleep(_)) and zone != :new_york {
      expect not tab.is_visible(question)
    }

    live_through(tab, after)
    tab.set_network(:ok)
    wait(10s)
    if is_reloaded { tab.reload() }
    if tab.is_visible("Continue here") { tab.click("Continue here") }
    tab.click("Passed")
    confirm_if_asked(tab)
    tab.click("Log visit")

    [visit] = survey.bo.send(Server.history.all()) else never
    expect begun.any(it => {
      visit.said.day == (if first is :date { date("03-05") } else { it.date })
        and visit.said.time == (if first is :time { at_hour(0) } else { it.time })
    })
  })
}
