// Draws a survey's worth of visits, corrections, moves, findings and strikings out, in any order,
// and compares what the server then gives with the model in notebook.tests.
import calls { Edit, Seen }
import test_tabs { BrowserTab }
import time
import zone
import server/scenarios { TestClient, kill, move_clock, start, wait }
import ../share/daylight { time_of }
import ../share/supply_kind { SupplyKind }
import ./answers { warnings }
import ./corrections
import ./coverage { Place }
import ./findings
import ./forecast
import ./history
import ./main { play }
import ./nights
import ./notebook {
  Device, Found, Line, Listing, Notebook, Person, Reading, Sketch, date_of, name_of,
}
import ./records { Loss, Season }
import ./seasons
import ./stays
import ./supplies { SupplyDetails }
import ./survey { Survey, ids_by_name, log_all, set_up }
import ./visits

with scenarios

test "visits in the same minute come as they were logged, whatever their seconds" {
  play(() => {
    survey = set_up()
    collected = survey.collecting("R1", "T1", "02-25")
    ids = log_all(survey.ann, [
      survey.leaving("R1", "T1", "02-20"),
      Report { ..collected, time: collected.time.plus(30s) },
      survey.leaving("R1", "T2", "02-25"),
    ])

    expect survey.bo.send(Server.history.all()).map(visit => visit.id) == ids.reversed()
    expect survey.bo.send(Server.forecast.one(survey.id("R1"))).place == "T2"
  })
}

// ## Against the model

table Zone | label: Str         | offset: Int {
  utc      | "UTC"              | 0
  dhaka    | "Asia/Dhaka"       | 6
  phoenix  | "America/Phoenix"  | -7
  honolulu | "Pacific/Honolulu" | -10
}

type Life = Int where 1 <= it <= 4
type Hours = Int where 1 <= it <= 24
type DuskHour = Int where 14 <= it <= 23
type DawnHour = Int where 0 <= it <= 8

type Turbine = Place where it != :base

// A `u8` picks one of the visits or findings so far.
type Action =
  | log(Person, Sketch)
  | correct(u8, Sketch)
  | meddle(u8, Person, Sketch)
  | move(u8, Turbine)
  | strike_out(u8, Person)
  | find(Person, Reading)
  | strike_finding_out(u8, Person)
  | set_life(SupplyKind, Life)
  | set_zone(Zone)
  | set_dark(DuskHour, DawnHour)
  | pass(Hours)
  | restart

data World { survey: Survey, notebook: Notebook, zone: Zone = :utc }

fn World.new() -> World {
  var world = World { survey: set_up(), notebook: Notebook { hour: 6 * 24 + 9 } }
  season = Season {
    name: "Model",
    first_night: date_of(notebook.first_night),
    last_night: date_of(notebook.last_night),
    nights_needed: notebook.nights_needed,
  }

  world.survey.lead.send(Server.seasons.add(season))
  world.survey.ids = ids_by_name(world.survey.lead)
  for (name, life) in [("Alkaline", 2), ("Lithium", 4), ("Small", 3), ("Large", 4)] {
    world.set_life(name, life)
  }

  world.set_dark(20, 6)
  world
}

fn World.set_dark(edit self, dusk: DuskHour, dawn: DawnHour) {
  @survey.set_dark(time_of(dusk, 30), time_of(dawn, 30))
  @notebook.dusk = dusk
  @notebook.dawn = dawn
}

fn World.set_life(edit self, name: Text, nights: Life) {
  listed = @survey.lead.send(Server.supplies.list()).first_where(it => it.details.name == name)
    else panic("that isn't in the setup")
  change = Edit.of(listed.details, SupplyDetails { name, nights })
  _ = @survey.lead.send(Server.supplies.update(listed.id, change))
  @notebook.lives[name] = nights
}

fn World.client(self, person: Person) -> TestClient {
  match person {
    :ann => @survey.ann
    :bo => @survey.bo
    :lead => @survey.lead
  }
}

fn World.report(self, sketch: Sketch) -> Report {
  Report {
    recorder_id: @survey.id(sketch.device.label),
    day: date_of(sketch.day),
    time: time.TimeOfDay.of(sketch.slot.hour, 30, sketch.slot.second) else panic("that's a time"),
    turbine_id: if sketch.place is :base { none } else { @survey.id(name_of(sketch.place)) },
    is_taken_away: sketch.is_taken_away,
    battery_id: sketch.battery.map(it => @survey.id(it.label)),
    card_id: sketch.card.map(it => @survey.id(it.label)),
    mic_test: sketch.mic_test,
  }
}

fn World.log(edit self, person: Person, sketch: Sketch) {
  var after = copy @notebook
  after.lines.push(Line { id: "", author: person, sketch })
  is_sound = @notebook.has_come(sketch) and not after.has_clash()
  id = @client(person).send(Server.visits.log(@report(sketch))) catch e {
    expect not is_sound and e.kind is :invalid
    return
  }

  expect is_sound
  @notebook.lines.push(Line { id, author: person, sketch })
}

fn World.correct(edit self, at: Int, person: Person, sketch: Sketch) {
  line = copy @notebook.lines[at]
  var after = copy @notebook
  after.lines[at].sketch = sketch
  is_allowed = line.author == person and not line.is_struck_out
  keeps_time = sketch.day == line.sketch.day and sketch.slot == line.sketch.slot
  is_sound = (keeps_time or @notebook.has_come(sketch)) and not after.has_clash()
  change = Edit.of(@report(line.sketch), @report(sketch))
  _ = @client(person).send(Server.corrections.correct(line.id, change)) catch e {
    expect if is_allowed { not is_sound and e.kind is :invalid } else { e.kind is :forbidden }
    return
  }

  expect is_allowed and is_sound
  @notebook = after
}

// The line's own author tries to move its stay.
fn World.move(edit self, at: Int, place: Turbine) {
  line = copy @notebook.lines[at]
  (client, stay) = (@client(line.author), @notebook.stay_with(line) else [])
  shown = client.send(Server.stays.to_move(line.id)) catch _ {
    expect stay.is_empty()
    return
  }

  is_allowed = stay.all(it => it.author == line.author)
  expect shown.visits.map(it => it.visit_id) == stay.map(it => it.id)
  expect (shown.refusal is none) == is_allowed

  before = @notebook.lines.map(it => client.send(Server.history.one(it.id)))
  status = client.post_call(
    Server.stays.move(line.id, Seen.of(shown.visits), @survey.id(name_of(place)))
  ).status()
  expect status
    == (if not is_allowed { 403 } else if line.sketch.place == place { 400 } else { 200 })

  for i, was in before {
    is_moved = status == 200 and stay.has(@notebook.lines[i])
    if is_moved { @notebook.lines[i].sketch.place = place }
    story = client.send(Server.history.one(was.visit.id))
    expect story.report == @report(@notebook.lines[i].sketch)
    expect story.corrections.size == was.corrections.size + (if is_moved { 1 } else { 0 })
  }
}

fn World.strike_out(edit self, at: Int, person: Person) {
  line = copy @notebook.lines[at]
  var after = copy @notebook
  after.lines[at].is_struck_out = true
  is_allowed = (line.author == person or person is :lead) and not line.is_struck_out
  seen = Seen.of(@report(line.sketch))
  @client(person).send(Server.corrections.strike_out(line.id, seen, "Wrong")) catch e {
    expect if is_allowed { after.has_clash() and e.kind is :invalid } else { e.kind is :forbidden }
    return
  }

  expect is_allowed and not after.has_clash()
  @notebook = after
}

fn World.find(edit self, person: Person, reading: Reading) {
  loss = Loss {
    cause: reading.cause,
    first_night: date_of(reading.first),
    last_night: reading.last().map(night => date_of(night)),
    note: "From the card",
  }

  id = @client(person)
      .send(Server.findings.record(@survey.id(reading.device.label), loss)) catch e {
    expect not @notebook.accepts(reading) and e.kind is :invalid
    return
  }

  expect @notebook.accepts(reading)
  @notebook.findings.push(Found { id, author: person, reading })
}

fn World.strike_finding_out(edit self, at: Int, person: Person) {
  found = copy @notebook.findings[at]
  is_allowed = (found.author == person or person is :lead) and not found.is_struck_out
  @client(person).send(Server.findings.strike_out(found.id, "Wrong")) catch e {
    expect not is_allowed and e.kind is :forbidden
    return
  }

  expect is_allowed
  @notebook.findings[at].is_struck_out = true
}

fn World.act(edit self, action: Action) {
  count = @notebook.lines.size
  match action {
    :log(person, sketch) => @log(person, sketch)
    :correct(_, _) | :meddle(_, _, _) | :move(_, _) | :strike_out(_, _) if count == 0 => {}
    :correct(pick, sketch) => @correct(pick % count, @notebook.lines[pick % count].author, sketch)
    :meddle(pick, person, sketch) => @correct(pick % count, person, sketch)
    :move(pick, place) => @move(pick % count, place)
    :strike_out(pick, person) => @strike_out(pick % count, person)
    :find(person, reading) => @find(person, reading)
    :strike_finding_out(_, _) if @notebook.findings.is_empty() => {}
    :strike_finding_out(pick, person) => @strike_finding_out(pick % @notebook.findings.size, person)
    :set_life(kind, life) => @set_life(if kind is :battery { "Alkaline" } else { "Small" }, life)
    :set_zone(zone) => {
      @survey.set_time_zone(zone.label)
      @notebook.hour += zone.offset - @zone.offset
      @zone = zone
    }
    :set_dark(dusk, dawn) => @set_dark(dusk, dawn)
    :pass(hours) => {
      move_clock(1h * hours)
      @notebook.hour += hours
    }
    :restart => {
      kill()
      start([])
    }
  }
}

fn World.check(self) {
  (reader, season_id) = (@survey.bo, @survey.id("Model"))
  turbines = reader.send(Server.nights.overview(season_id)).turbines
  for i, place in [Place.north, Place.south] {
    expect turbines[i].name == name_of(place)
    expect turbines[i].outcomes == @notebook.outcomes(place)
    expect turbines[i].tally == @notebook.tally(place)
    expect turbines[i].outlook == @notebook.outlook(place)
    expect reader.send(Server.findings.at_turbine(turbines[i].id))
        .map(it => (it.id, it.strike is not none))
      == @notebook.findings_at(place).map(it => (it.id, it.is_struck_out))
  }

  early = @survey.lead.send(Server.supplies.ran_out_early())
  for name, _ in @notebook.lives {
    (shown, lasted) =
      (early.first_where(it => it.supply_id == @survey.id(name)), @notebook.cut_short(name))
    expect (shown?.count else 0) == lasted.size and shown?.fewest_nights == lasted.min()
  }

  expect reader.send(Server.nights.at_turbine(turbines[1].id, season_id)).nights == turbines[1]

  // R3 is never visited, so it comes last.
  listings = reader.send(Server.forecast.soonest_first())[..2].map(it => Listing {
    name: it.name,
    place: it.place,
    battery: it.battery,
    card: it.card,
    has_dead_mic: it.has_dead_mic,
    last_visit: it.last_visit,
    stop: it.stop,
  })

  expect listings == @notebook.soonest_first()
  expect reader.send(Server.history.all()).map(it => (it.id, it.is_struck_out))
    == @notebook.as_made().reversed().map(it => (it.id, it.is_struck_out))
}

type Logged = List<(Person, Sketch)> where 8 <= it.size <= 16
type Readings = List<(Person, Reading)> where it.size <= 16
type Actions = List<Action> where it.size <= 20

// The visits and findings come first so that the actions have a busy log to work on.
test "the calendar, the recorders and the log agree with the model" (
  logged: Logged,
  readings: Readings,
  actions: Actions,
) {
  set_time_limit(5m)
  play(() => {
    var world = World()
    for (person, sketch) in logged { world.log(person, sketch) }
    world.check()
    for (person, reading) in readings { world.find(person, reading) }
    world.check()
    for action in actions {
      world.act(action)
      world.check()
    }
  })
}

// Above, most stays are short or shared. Here Ann logs every visit, and all are to one recorder.
test "each visit's stay is found and moved as the model says" (logged: Logged, readings: Readings) {
  set_time_limit(5m)
  play(() => {
    var world = World()
    for (_, sketch) in logged { world.log(:ann, Sketch { ..sketch, device: :r1 }) }
    for (person, reading) in readings { world.find(person, reading) }
    for at in 0..world.notebook.lines.size {
      world.move(at, if world.notebook.lines[at].sketch.place is :north { :south } else { :north })
      world.check()
    }
  })
}

fn World.check_warnings(self, tab: BrowserTab) {
  wait(5s)
  expect warnings(tab) == @notebook.strays().map(it => {
    night = zone.format("%b %-d, %Y", date_of(it.reading.first).at(time_of(0, 0)))
    "{it.reading.device.label}, on the night of {night}"
  })
}

// Few drawn actions leave a finding behind. So each recorder begins at a turbine, where its
// findings are accepted, and in the end the lead tries to strike every visit out.
test "the calendar warns of just the standing findings that the model puts at no turbine" (
  logged: Logged,
  readings: Readings,
  actions: Actions,
) with test_tabs {
  set_time_limit(5m)
  play(() => {
    var world = World()
    for device in Device.all {
      world.log(:ann, Sketch { ..logged[0].1, device, day: 0, place: :north, is_taken_away: false })
      world.find(:bo, Reading { device, cause: :card, first: 0, more_nights: none })
    }

    for (person, sketch) in logged { world.log(person, sketch) }
    for (person, reading) in readings { world.find(person, reading) }
    tab = world.survey.bo.open_tab("/")
    for action in actions {
      world.act(action)
      world.check_warnings(tab)
    }

    for at in 0..world.notebook.lines.size {
      world.strike_out(at, :lead)
      world.check_warnings(tab)
    }
  })
}
