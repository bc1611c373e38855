// A plain model of the whole survey, written from README.md and NOTES.md. It keeps the visits and
// findings as they were logged, and lives through them a day at a time. It calls none of the
// server's code.
import time
import ../share/cause { Cause }
import ../share/mic_test { MicTest }
import ../share/outcome { Outcome }
import ../share/outlook { Outlook }
import ../share/supply_kind { SupplyKind }
import ./coverage { Few, Model, Place, Step }
import ./forecast { Gauge, Stop }
import ./survey { date }
import ./tally { Tally }

// There are few of everything, so that visits often meet. Day 0 is February 23.
pub type Day = Int where 0 <= it <= 7

pub table Device | label: Str {
  r1             | "R1"
  r2             | "R2"
}

// Two of these are in the same minute.
pub table Slot | hour: Int | second: Int {
  morning      | 8         | 0
  same_minute  | 8         | 30
  small_hours  | 1         | 0
  afternoon    | 14        | 0
  evening      | 21        | 30
}

pub table Battery | label: Str {
  alkaline        | "Alkaline"
  lithium         | "Lithium"
}

pub table Card | label: Str {
  small        | "Small"
  large        | "Large"
}

// A visit is at half past its slot's hour.
pub data Sketch {
  device: Device,
  day: Day,
  slot: Slot,
  place: Place,
  is_taken_away: Bool,
  battery: Battery?,
  card: Card?,
  mic_test: MicTest,
}

pub type Person = ann | bo | lead
pub data Line { id: Text, author: Person, sketch: Sketch, is_struck_out: Bool = false }

pub data Reading { device: Device, cause: Cause, first: Day, more_nights: Few? }
pub data Found { id: Text, author: Person, reading: Reading, is_struck_out: Bool = false }

pub fn Reading.last(self) -> Int? {
  if @cause is :other { @first + (try @more_nights) } else { none }
}

// `hour` is the wind farm's clock, counted from the start of day 0. Dusk and dawn are at half past
// their hours, so a visit can fall right on them.
pub data Notebook {
  lines: List<Line> = [],
  findings: List<Found> = [],
  lives: Map<Text, Few> = Map(),
  hour: Int,
  dusk: Int = 20,
  dawn: Int = 6,
}

pub const first_night = 1
pub const last_night = 9
pub const nights_needed = 4

pub fn date_of(day: Int) -> time.Date { date("02-23").plus_days(day) else panic("that's far off") }

pub fn Notebook.has_come(self, sketch: Sketch) -> Bool {
  sketch.day * 24 + sketch.slot.hour < @hour
}

// Every line, in the order that the visits were made.
pub fn Notebook.as_made(self) -> List<Line> {
  var made = List<Line>()
  for day in 0..=7 {
    for hour in 0..24 {
      made.extend(@lines.filter(line => line.sketch.day == day and line.sketch.slot.hour == hour))
    }
  }

  made
}

fn Notebook.visits_to(self, device: Device) -> List<Sketch> {
  @as_made().filter(it => it.sketch.device == device and not it.is_struck_out).map(it => it.sketch)
}

pub fn Notebook.has_clash(self) -> Bool {
  for device in Device.all {
    var standing = Place.base
    for visit in @visits_to(device) {
      if standing != :base and visit.place != standing { return true }
      standing = if visit.is_taken_away { :base } else { visit.place }
    }
  }

  false
}

// The lines of the stay that this one belongs to, if it belongs to one.
pub fn Notebook.stay_with(self, line: Line) -> List<Line>? {
  var stays: List<List<Line>> = [[]]
  for it in @as_made() {
    if it.sketch.device != line.sketch.device or it.is_struck_out { continue }
    if it.sketch.place is :base { continue }
    stays[stays.size - 1].push(it)
    if it.sketch.is_taken_away { stays.push([]) }
  }

  stays.first_where(stay => stay.has(line))
}

fn Notebook.life(self, label: Str) -> Few { @lives.get(label) else panic("that has no life") }

fn Notebook.step(self, visit: Sketch) -> Step {
  Step {
    days_later: 0,
    daylight: if visit.slot.hour > @dusk {
      :after_dusk
    } else if visit.slot.hour < @dawn {
      :before_dawn
    } else {
      :by_day
    },
    place: if visit.is_taken_away { :base } else { visit.place },
    battery: visit.battery.map(it => @life(it.label)),
    card: visit.card.map(it => @life(it.label)),
    mic_test: visit.mic_test,
  }
}

fn Notebook.readings(self, device: Device, first: Int) -> List<Reading> {
  standing = @findings.filter(it => not it.is_struck_out).map(it => it.reading)
  standing.filter(it => it.device == device and it.first == first)
}

// The recorder on the evening of `last_day`.
fn Notebook.live_until(self, device: Device, last_day: Int) -> Model {
  var model = Model {}
  visits = @visits_to(device)
  for day in 0..=last_day {
    if day > 0 { model.pass_night() }
    for visit in visits {
      if visit.day == day { model.visit(@step(visit)) }
    }

    for reading in @readings(device, day) { model.suffer(reading.cause, reading.last()) }
  }

  model
}

// ## Findings

pub fn Notebook.place_of(self, reading: Reading) -> Place {
  @live_until(reading.device, reading.first).place
}

pub fn Notebook.accepts(self, reading: Reading) -> Bool {
  (reading.last() else reading.first) < @hour / 24 and @place_of(reading) != :base
}

pub fn Notebook.findings_at(self, turbine: Place) -> List<Found> {
  var listed = List<Found>()
  for day in reverse 0..=7 {
    listed.extend(@findings.filter(it => it.reading.first == day).reversed())
  }

  listed.filter(it => @place_of(it.reading) == turbine)
}

// The calendar warns of these.
pub fn Notebook.strays(self) -> List<Found> {
  @findings_at(:base).filter(it => not it.is_struck_out)
}

// The nights that each of this type lasted, if it had some left when it was found to run out.
pub fn Notebook.cut_short(self, label: Str) -> List<Int> {
  var lasted = List<Int>()
  for device in Device.all {
    for (night, cause, left) in @live_until(device, 7).cut_short {
      earlier = @visits_to(device).filter(visit => visit.day <= night)
      is_that_type = if cause is :batteries {
        earlier.filter_map(visit => visit.battery).last()?.label == label
      } else {
        earlier.filter_map(visit => visit.card).last()?.label == label
      }

      if is_that_type { lasted.push(@life(label) - left) }
    }
  }

  lasted
}

// ## The calendar

const best_first: List<Outcome> = [
  :covered, :untested, :disturbed, :mic_recovered, :mic_failed, :out_of_action, :dead_mic,
  :flat_battery, :full_card, :flat_and_full,
]

pub fn Notebook.outcomes(self, turbine: Place) -> List<Outcome> {
  models = Device.all.map(device => @live_until(device, last_night + 1))
  List.filled_by(last_night - first_night + 1, i => {
    best_first.first_where(
      outcome => models.any(it => it.nights[first_night + i] == (turbine, outcome))
    ) else Outcome.no_recorder
  })
}

pub fn Notebook.tally(self, turbine: Place) -> Tally {
  var tally = Tally {
    covered: 0,
    doubtful: 0,
    untested: 0,
    lost: 0,
    due: 0,
    savable: 0,
    to_come: 0,
  }

  for i, outcome in @outcomes(turbine) {
    if @hour < (first_night + i + 1) * 24 + 9 {
      tally.to_come += 1
      if outcome is :untested | :covered {
        tally.due += 1
      } else if @hour <= (first_night + i) * 24 + @dusk and outcome is not :disturbed {
        tally.savable += 1
      }

      continue
    }

    if outcome is :covered { tally.covered += 1 }
    if outcome is :untested { tally.untested += 1 }
    if outcome is :untested | :disturbed | :mic_recovered | :mic_failed { tally.doubtful += 1 }
    if is_lost(outcome) { tally.lost += 1 }
  }

  tally
}

fn is_lost(outcome: Outcome) -> Bool {
  outcome is :out_of_action | :dead_mic | :flat_battery | :full_card | :flat_and_full
}

pub fn Notebook.outlook(self, turbine: Place) -> Outlook {
  tally = @tally(turbine)
  var nights = 0
  for (more, outlook) in [
    (tally.covered, Outlook.enough),
    (tally.untested, Outlook.needs_test),
    (tally.due, Outlook.on_course),
    (tally.savable, Outlook.needs_visit),
  ] {
    nights += more
    if nights >= nights_needed { return outlook }
  }

  :short
}

// ## The recorders

pub data Listing {
  name: Text,
  place: Text,
  battery: Gauge,
  card: Gauge,
  has_dead_mic: Bool,
  last_visit: time.Date?,
  stop: Stop?,
}

pub table name_of(place: Place) -> Str {
  :base  => "Base"
  :north => "T1"
  :south => "T2"
}

fn Notebook.listing(self, device: Device) -> Listing {
  visits = @visits_to(device)
  model = @live_until(device, max(@hour / 24, visits.last()?.day else 0))
  steps = visits.map(visit => @step(visit))
  Listing {
    name: device.label,
    place: name_of(model.place),
    battery: Gauge {
      left: max(0, model.battery),
      life: steps.filter_map(it => it.battery).last() else 0,
    },
    card: Gauge { left: max(0, model.card), life: steps.filter_map(it => it.card).last() else 0 },
    has_dead_mic: model.is_mic_dead,
    last_visit: visits.last().map(visit => date_of(visit.day)),
    stop: @stop_of(device, model),
  }
}

fn Notebook.stop_of(self, device: Device, take model: Model) -> Stop? {
  if model.place is :base { return none }
  while model.battery > 0
      and model.card > 0
      and not model.is_mic_dead
      and model.mishaps.is_empty() {
    model = @live_until(device, model.nights.size + 1)
  }

  var spent = List<SupplyKind>()
  if model.battery <= 0 { spent.push(:battery) }
  if model.card <= 0 { spent.push(:card) }
  last_other = model.nights.find_last_where(it => it.0 != model.place or not is_lost(it.1))
  night = (last_other else -1) + 1
  Stop {
    night: date_of(night),
    nights_away: night - @hour / 24,
    spent,
    out_of_action_since: model.mishaps.first().map(it => date_of(it.first_night)),
  }
}

pub fn Notebook.soonest_first(self) -> List<Listing> {
  (first, second) = (@listing(:r1), @listing(:r2))
  is_second_sooner =
    second.stop is some(stop) and (first.stop is not some(other) or stop.night < other.night)
  if is_second_sooner { [second, first] } else { [first, second] }
}
