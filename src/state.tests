// These tests break each rule on purpose. The mutations never do, so nothing else would notice if a
// rule were weakened or removed.
import time
import ./records { Correction, Loss, NightCount, Strike }
import ./survey { at_hour }

// Ann has left R1 at T1, and struck out a visit to it at T2. Bo has two findings about it, and
// has struck one out. It's now noon on the 10th.
fn sample_state() -> State {
  var sample = State {}
  sample.names.insert("cy", "Cy")

  // Earlier releases allowed these.
  for id in ["di", "ada"] { sample.names.insert(id, "Reid") }
  for kind in ["turbine", "recorder", "season", "card"] {
    set_up_one(edit sample, kind, "original", "WTG 1")
    set_up_one(edit sample, kind, "twin", "WTG  1")
  }

  for name in ["T1", "T2", "T3"] { sample.turbines.insert(name, Turbine { name }) }
  sample.recorders.insert("R1", Recorder { name: "R1" })
  sample.supplies.insert("card", Supply { kind: :card, name: "Card", nights: 9 })
  sample.recorders.insert("R2", Recorder { name: "R2" })
  sample.supplies.insert("spare", Supply { kind: :card, name: "Spare", nights: 9 })
  sample.removed.insert("T0", "T0")
  sample.visits.insert("first", visit_by("ann", report_at("T1", 5)))
  sample.visits.insert("wrong", visit_by("ann", report_at("T2", 7)))
  strike_out(edit sample, "wrong", by_id: "ann")
  sample.findings.insert("flood", finding_by("bo"))
  sample.findings.insert("mistake", Finding { ..finding_by("bo"), strike: strike_by("bo") })
  sample
}

fn march(day: Int) -> time.Date { time.Date.of(2027, 3, day) else panic("that isn't in March") }

fn now() -> Moment { march(10).at(at_hour(12)) }

fn report_at(turbine_id: Str, day: Int) -> Report {
  Report {
    recorder_id: "R1",
    day: march(day),
    time: at_hour(12),
    turbine_id: Text(turbine_id),
    is_taken_away: false,
    battery_id: none,
    card_id: "card",
    mic_test: :passed,
  }
}

fn visit_by(surveyor_id: Str, report: Report) -> Visit {
  Visit { surveyor_id, logged_at: now(), report }
}

// The first rule that the edit breaks. Lee is the lead, Ada and Abe are admins, and everyone else
// is a surveyor.
fn broken_rule(user_id: Str, make_edit: fn(edit State)) -> Text? {
  before = sample_state()
  role = match user_id {
    "lee" => Role.lead
    "ada" | "abe" => Role.admin
    else => Role.surveyor
  }

  var after = copy before, tx = saved_state.fake_tx(user_id, now(), role.rank())
  make_edit(edit after)
  saved_state.run_rules(before, after, edit tx)
  tx.broken_rule.map(rule => Text(rule.text()))
}

fn is_allowed(user_id: Str, make_edit: fn(edit State)) -> Bool {
  broken_rule(user_id, make_edit) is none
}

fn is_only_for_leads(make_edit: fn(edit State)) -> Bool {
  is_allowed("lee", make_edit) and not is_allowed("ann", make_edit)
}

// Removes the turbine, recorder or supply that has this id.
fn remove(edit db: State, id: Str, leaving: Name?) {
  db.turbines.remove(id)
  db.recorders.remove(id)
  db.supplies.remove(id)
  if leaving is some(name) { db.removed.insert(id, name) }
}

test "only a lead can change a name, or give someone else's" {
  expect is_allowed("ann", db => db.names.put("ann", "Ann"))
  expect is_only_for_leads(db => db.names.put("bo", "Bo"))
  expect not is_allowed("cy", db => db.names.put("cy", "Bo"))
}

test "nobody is given a name that another account has" {
  rule = "nobody is given a name that another account has"
  name = each("Cy", " cY ", "C\u{200b}y")
  expect broken_rule("ann", db => db.names.put("ann", name)) == rule
  expect broken_rule("lee", db => db.names.put("lee", name)) == rule
  for id in ["ada", "di", "new"] {
    expect broken_rule("ada", db => db.names.put(id, name)) == rule
  }

  expect rule == broken_rule("lee", db => {
    for id in ["bo", "di"] { db.names.put(id, "Bo") }
  })

  expect is_allowed("lee", db => db.names.put("cy", name))
  expect is_allowed("lee", db => db.names.put("di", "Reid"))
  expect is_allowed("abe", db => db.names.put("abe", name))
}

// Saves a turbine, a recorder, a season or a card. `nights` stands for the rest of the row.
fn set_up_one(edit db: State, kind: Str, id: Str, name: Name, nights: NightCount = 1) {
  match kind {
    "turbine" => db.turbines.put(id, Turbine { name, notes: "{nights}" })
    "recorder" => db.recorders.put(id, Recorder { name, notes: "{nights}" })
    "season" => db.seasons.put(id, Season {
      name,
      first_night: march(1),
      last_night: march(9),
      nights_needed: nights,
    })
    else => db.supplies.put(id, Supply { kind: :card, name, nights })
  }
}

test "nothing in the setup is given a name that's taken" {
  (rule, kind) = (
    "nothing in the setup is given a name that's taken",
    each("turbine", "recorder", "season", "card"),
  )
  for id in ["new", "twin"] {
    expect broken_rule("lee", db => set_up_one(edit db, kind, id, "wtg\u{a0}1")) == rule
  }

  expect rule == broken_rule("lee", db => {
    for id in ["new", "newer"] { set_up_one(edit db, kind, id, "WTG 2") }
  })

  expect is_allowed("lee", db => set_up_one(edit db, kind, "twin", "WTG  1", nights: 2))
  expect is_allowed("lee", db => set_up_one(edit db, kind, "twin", "WTG1"))
  expect is_allowed("lee", db => db.supplies.put("new", Supply {
    kind: :battery,
    name: "WTG 1",
    nights: 1,
  }))
}

test "only a lead can change the setup" {
  expect is_only_for_leads(db => db.turbines.put(each("T3", "T4"), Turbine { name: "North" }))
  expect is_only_for_leads(db => remove(edit db, "T3", leaving: "T3"))
  expect is_only_for_leads(db => db.removed.put("T9", "T9"))
  expect is_only_for_leads(db => db.farm.time_zone = "Asia/Tokyo")
  expect is_only_for_leads(db => db.farm.dusk = at_hour(21))
  expect is_only_for_leads(db => db.farm.dawn = at_hour(5))
  expect is_only_for_leads(db => {
    night = time.Date { year: 2027, month: 3, day: 1 }
    db.seasons.put("spring", Season {
      name: "Spring",
      first_night: night,
      last_night: night,
      nights_needed: 1,
    })
  })

  expect is_only_for_leads(db => db.recorders.put("R9", Recorder { name: "R9" }))
  expect is_only_for_leads(db => {
    db.supplies.put("alkaline", Supply { kind: :battery, name: "Alkaline", nights: 99 })
  })
}

test "a battery or a card keeps its kind" {
  card = Supply { kind: :card, name: "Renamed", nights: 3 }
  expect is_allowed("lee", db => db.supplies.put("card", card))
  expect broken_rule("lee", db => db.supplies.put("card", Supply { ..card, kind: :battery }))
    == "a battery or a card keeps its kind"
}

test "the time zone exists" {
  unknown = each("Mars/Olympus", "utc", "")
  expect broken_rule("lee", db => db.farm.time_zone = unknown) == "the time zone exists"
}

fn may_log(report: Report) -> Bool {
  is_allowed("bo", db => db.visits.put("second", visit_by("bo", report)))
}

test "nobody logs a visit in someone else's name" {
  expect may_log(report_at("T1", 6))
  expect not is_allowed(
    each("bo", "lee"),
    db => db.visits.put("second", visit_by("ann", report_at("T1", 6))),
  )
}

test "nobody logs a visit for a time that hasn't come" {
  expect may_log(report_at("T1", 10)) and not may_log(report_at("T1", 11))
  expect may_log(Report { ..report_at("T1", 9), time: at_hour(23) })
  expect not may_log(Report { ..report_at("T1", 10), time: at_hour(12).plus(1m) })
  expect not may_log(Report { ..report_at("T1", 11), time: at_hour(0) })
}

test "a recorder is never in two places at once" {
  expect not may_log(report_at("T2", each(4, 5, 6)))
  expect may_log(Report { ..report_at("T2", 4), is_taken_away: true })
}

test "one recorder's sound log doesn't excuse another's clash in the same change" {
  (sound, clashing) = each(("a", "b"), ("b", "a"))
  rule = broken_rule("ann", db => {
    db.visits.insert(sound, visit_by("ann", Report { ..report_at("T2", 6), recorder_id: "R2" }))
    db.visits.insert(clashing, visit_by("ann", report_at("T2", 6)))
  })

  expect rule == "a recorder is never in two places at once"
}

test "a visit only names what's in the setup" {
  report = report_at("T1", 6)
  expect not may_log(Report { ..report, recorder_id: "R9" })
  expect not may_log(Report { ..report_at("T9", 4), is_taken_away: true })
  expect not may_log(Report { ..report, battery_id: "card" })
  expect not may_log(Report { ..report, card_id: "missing" })
}

test "what a visit names isn't removed" {
  (id, name) = each(("T1", "T1"), ("R1", "R1"), ("card", "Card"))
  expect broken_rule("lee", db => remove(edit db, id, leaving: name))
    == "what a visit names isn't removed"
}

test "what's removed leaves its name" {
  rule = "what's removed leaves its name"
  (id, name) = each(("T3", "T3"), ("R2", "R2"), ("spare", "Spare"))
  expect is_allowed("lee", db => remove(edit db, id, leaving: name))
  expect broken_rule("lee", db => remove(edit db, id, leaving: none)) == rule
  expect broken_rule("lee", db => remove(edit db, id, leaving: "Another")) == rule
  expect broken_rule("lee", db => db.removed.put("T0", "Another")) == rule
  expect broken_rule("lee", db => db.removed.remove("T0")) == rule
}

// Moves Ann's visit to the 4th.
fn correct(edit db: State) {
  _ = db.visits.update("first", visit => {
    visit.corrections.push(Correction { at: now(), earlier: visit.report })
    visit.report.day = march(4)
  })
}

// The first rule that's broken by editing one of Ann's visits.
fn broken_by_edit(user_id: Str, id: Str, make_edit: fn(edit Visit)) -> Text? {
  broken_rule(user_id, db => { _ = db.visits.update(id, make_edit) })
}

fn make_up_a_correction(edit visit: Visit) {
  visit.corrections.push(Correction { at: now(), earlier: report_at("T2", 3) })
}

test "nobody can correct someone else's visit" {
  (other, rule) = (each("bo", "lee"), "nobody can correct someone else's visit")
  expect is_allowed("ann", correct) and broken_rule(other, correct) == rule
  expect broken_by_edit(other, "first", visit => visit.surveyor_id = other) == rule
  expect broken_by_edit(other, "first", make_up_a_correction) == rule
}

test "nothing is erased from the log" {
  rule = "nothing is erased from the log"
  expect not is_allowed("lee", db => db.visits.remove("first"))
  expect broken_rule("ann", db => db.visits.remove("first")) == rule
  expect broken_by_edit("ann", "first", visit => visit.report.day = march(4)) == rule
  expect broken_by_edit("ann", "first", visit => visit.logged_at = now() - 1h) == rule
  expect broken_by_edit("ann", "wrong", visit => visit.strike = none) == rule

  another = Strike { by_id: "ann", at: now(), reason: "Another reason" }
  expect broken_by_edit("ann", "wrong", visit => visit.strike = another) == rule

  // The correction is there, but it isn't what the visit said.
  expect rule == broken_by_edit("ann", "first", visit => {
    make_up_a_correction(edit visit)
    visit.report.day = march(4)
  })
}

test "a correction that's in a visit's history stays as it is" {
  var earlier = visit_by("ann", report_at("T1", 5))
  make_up_a_correction(edit earlier)
  rewritten = Correction { at: now(), earlier: report_at("T1", 3) }
  expect keeps_history(earlier, earlier)
  expect not keeps_history(earlier, Visit { ..earlier, corrections: [] })
  expect not keeps_history(earlier, Visit { ..earlier, corrections: [rewritten] })
}

test "nothing in a visit's history is made up, even by its own surveyor" {
  rule = "nothing in a visit's history is made up"
  expect broken_by_edit("ann", "first", make_up_a_correction) == rule
  expect rule == broken_rule("ann", db => {
    correct(edit db)
    _ = db.visits.update("first", make_up_a_correction)
  })

  expect rule == broken_rule("ann", db => {
    correct(edit db)
    _ = db.visits.update("first", visit => visit.corrections[0].at = now() - 1h)
  })

  backdated = Strike { by_id: "ann", at: now() - 1h, reason: "Wrong" }
  expect broken_by_edit("ann", "first", visit => visit.strike = backdated) == rule

  fresh = visit_by("ann", report_at("T1", 6))
  for made_up in [
    Visit { ..fresh, logged_at: now() - 1h },
    Visit { ..fresh, strike: backdated },
    Visit { ..fresh, corrections: [Correction { at: now(), earlier: report_at("T1", 7) }] },
  ] {
    expect broken_rule("ann", db => db.visits.put("second", made_up)) == rule
  }
}

fn strike_out(edit db: State, id: Str, by_id: Str) {
  _ = db.visits.update(id, visit => visit.strike = Strike { by_id, at: now(), reason: "Wrong" })
}

test "only its surveyor or a lead can strike a visit out" {
  expect is_allowed("ann", db => strike_out(edit db, "first", by_id: "ann"))
  expect is_allowed("lee", db => strike_out(edit db, "first", by_id: "lee"))
  expect not is_allowed("bo", db => strike_out(edit db, "first", by_id: "bo"))
  expect not is_allowed("lee", db => strike_out(edit db, "first", by_id: "ann"))
}

// ## Findings

fn finding_by(author_id: Str, first: Int = 6, last: Int? = none) -> Finding {
  loss = Loss {
    cause: :other,
    first_night: march(first),
    last_night: last.map(day => march(day)),
    note: "Flooded",
  }

  Finding { recorder_id: "R1", author_id, recorded_at: now(), loss }
}

fn strike_by(by_id: Str) -> Strike { Strike { by_id, at: now(), reason: "Wrong" } }

fn broken_by_saving(user_id: Str, id: Str, finding: Finding) -> Text? {
  broken_rule(user_id, db => db.findings.put(id, finding))
}

test "a finding says truly who recorded it, and when" {
  (rule, finding) = ("a finding says truly who recorded it, and when", finding_by("bo"))
  expect broken_by_saving("bo", "new", finding) is none
  expect broken_by_saving(each("ann", "lee"), "new", finding) == rule
  expect broken_by_saving("bo", "new", Finding { ..finding, recorded_at: now() - 1h }) == rule
  expect broken_by_saving("bo", "new", Finding { ..finding, strike: strike_by("bo") }) == rule
}

test "no finding is reworded or erased" {
  (rule, user_id, saved) = ("no finding is reworded or erased", each("bo", "lee"), finding_by("bo"))
  expect broken_rule(user_id, db => db.findings.remove(each("flood", "mistake"))) == rule
  for reworded in [
    finding_by("bo", first: 7),
    finding_by("lee"),
    Finding { ..saved, recorder_id: "R2" },
    Finding { ..saved, recorded_at: now() - 1h },
    Finding { ..saved, loss: Loss { ..saved.loss, note: "Stolen" }, strike: strike_by(user_id) },
  ] {
    expect broken_by_saving(user_id, "flood", reworded) == rule
  }

  expect broken_by_saving(user_id, "mistake", saved) == rule
  expect broken_by_saving("lee", "mistake", Finding { ..saved, strike: strike_by("lee") }) == rule
}

fn may_strike_finding(user_id: Str, strike: Strike) -> Bool {
  broken_by_saving(user_id, "flood", Finding { ..finding_by("bo"), strike }) is none
}

test "only its author or a lead can strike a finding out" {
  expect may_strike_finding("bo", strike_by("bo")) and may_strike_finding("lee", strike_by("lee"))
  expect not may_strike_finding("ann", strike_by("ann"))
  expect not may_strike_finding("lee", strike_by("bo"))
  expect not may_strike_finding("bo", Strike { ..strike_by("bo"), at: now() - 1h })
}

test "a new finding is about the past, from a night at a turbine" {
  expect broken_by_saving("bo", "new", finding_by("bo", first: 5, last: 9)) is none
  for finding in [
    finding_by("bo", first: 4),
    finding_by("bo", first: 10),
    finding_by("bo", last: 10),
  ] {
    expect broken_by_saving("bo", "new", finding)
      == "a new finding is about the past, from a night at a turbine"
  }
}

test "a finding's recorder is in the setup" {
  var before = sample_state()
  before.findings.insert("moved", Finding {
    ..finding_by("bo"),
    recorder_id: "R2",
    strike: strike_by("bo"),
  })

  expect keeps_found_recorders(State {}, before)

  var after = copy before, tx = saved_state.fake_tx("lee", now(), Role.lead.rank())
  remove(edit after, "R2", leaving: "R2")
  saved_state.run_rules(before, after, edit tx)
  expect tx.broken_rule.map(rule => Text(rule.text())) == "a finding's recorder is in the setup"
  expect not keeps_found_recorders(State {}, after)
}
