// These tests break each rule on purpose. The mutations never do, so nothing else would notice if a
// rule were weakened or removed.
import time

fn sample_state() -> State {
  var sample = State {}
  for name in ["T1", "T2"] { sample.turbines.insert(name, Turbine { name }) }
  sample
}

// Lee is the lead, and everyone else is a surveyor.
fn is_allowed(user_id: Str, make_edit: fn(edit State)) -> Bool {
  before = sample_state()
  role = if user_id == "lee" { Role.lead } else { Role.surveyor }
  var after = copy before, tx = saved_state.fake_tx(user_id, Moment.epoch(), role.rank())
  make_edit(edit after)
  saved_state.run_rules(before, after, edit tx)
  tx.broken_rule is none
}

fn is_only_for_leads(make_edit: fn(edit State)) -> Bool {
  is_allowed("lee", make_edit) and not is_allowed("ann", make_edit)
}

test "only a lead can set someone else's name" {
  expect is_allowed("ann", db => db.names.put("ann", "Ann"))
  expect is_only_for_leads(db => db.names.put("bo", "Bo"))
}

test "only a lead can change the setup" {
  expect is_only_for_leads(db => db.turbines.put(each("T2", "T3"), Turbine { name: "North" }))
  expect is_only_for_leads(db => db.turbines.remove("T2"))
  expect is_only_for_leads(db => db.farm.time_zone = "Asia/Tokyo")
  expect is_only_for_leads(db => {
    night = time.Date { year: 2027, month: 3, day: 1 }
    db.seasons.put("spring", Season {
      name: "Spring",
      first_night: night,
      last_night: night,
      nights_needed: 1,
    })
  })

  expect is_only_for_leads(db => db.recorders.put("R9", Recorder { name: "R9" }))
  expect is_only_for_leads(db => {
    db.supplies.put("alkaline", Supply { kind: :battery, name: "Alkaline", nights: 99 })
  })
}
