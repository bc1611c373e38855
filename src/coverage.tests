import ./answers { letters }

// Nights 0 to 9 at a turbine.
fn nights_at(turbine_id: Str, logs: [Log]) -> Text {
  letters(List.filled_by(10, night => outcome_at(logs, turbine_id, night)))
}

fn nights(entries: [Entry], gaps: [Gap] = []) -> Text { nights_at("T1", [Log(entries, gaps)]) }

fn set_out(day: DayNumber, battery: Size = 99, card: Size = 99) -> Entry {
  Entry { day, left_at: "T1", battery, card }
}

fn tested(day: DayNumber, mic_test: MicTest) -> Entry { Entry { day, left_at: "T1", mic_test } }

fn collected(day: DayNumber, mic_test: MicTest) -> Entry { Entry { day, left_at: none, mic_test } }

test "nights run from the day of setting out to the eve of collection" {
  expect nights([]) == ".........."
  expect nights([set_out(2), collected(6, :passed)]) == "..CCCC...."
  expect nights([set_out(2), collected(2, :passed)]) == ".........."
  expect nights([collected(6, :passed), set_out(2)]) == "..CCCC...."
}

test "nights are lost once the batteries or the card run out, whatever the next test says" {
  expect nights([set_out(0, battery: 3, card: 5), collected(8, :passed)]) == "CCCBBXXX.."
  expect nights([set_out(0, battery: 5, card: 3), collected(8, :failed)]) == "fffSSXXX.."
  expect nights([tested(0, :passed), collected(3, :passed)]) == "XXX......."
}

test "fresh batteries don't renew the card, or add to what the old ones had left" {
  fresh = Entry { day: 2, left_at: "T1", battery: 3 }
  expect nights([set_out(0, battery: 4, card: 7), fresh, collected(9, :passed)]) == "CCCCCBBXX."
}

test "nothing is used up at base" {
  back_out = Entry { day: 6, left_at: "T1" }
  expect nights([set_out(0, battery: 4), collected(2, :passed), back_out]) == "CC....??BB"
}

test "only the next microphone test speaks for a night" {
  expect nights([set_out(0), tested(3, :passed)]) == "CCC???????"
  expect nights([set_out(0), tested(3, :not_tested), tested(6, :passed)]) == "CCCCCC????"
  expect nights([set_out(0), tested(3, :passed), tested(6, :replaced)]) == "CCCfff????"
  expect nights([set_out(0), tested(3, :replaced), tested(6, :passed)]) == "fffCCC????"
  expect nights([set_out(0), tested(3, :replaced), tested(3, :passed)]) == "fff???????"
  expect nights([set_out(0), collected(3, :not_tested), collected(8, :passed)]) == "CCC......."
}

test "a microphone that fails and is left on covers nothing" {
  expect nights([set_out(0), tested(3, :failed)]) == "fffMMMMMMM"
  expect nights([set_out(0), tested(3, :failed), tested(6, :replaced)]) == "fffMMM????"
  expect nights([set_out(0), tested(3, :failed), tested(6, :passed)]) == "fffrrr????"
}

test "a recorder that's moved counts at one turbine each night, and carries its batteries along" {
  moved = Log([
    set_out(0, battery: 6),
    collected(4, :not_tested),
    Entry { day: 4, left_at: "T2" },
    collected(8, :passed),
  ])
  expect nights_at("T1", [moved]) == "CCCC......"
  expect nights_at("T2", [moved]) == "....CCBB.."
}

test "a turbine with two recorders gets the better of them each night" {
  first = Log([set_out(0, battery: 3), collected(6, :passed)])
  second = Log([set_out(2, card: 3), collected(8, :replaced)])
  expect nights_at("T1", [first, second]) == "CCCffBSS.."
  expect nights_at("T1", [second, first]) == "CCCffBSS.."
}

test "a visit in the dark changes only a night that was covered, or awaited a test" {
  late = Entry { day: 2, daylight: :after_dusk, left_at: "T1" }
  visit = each(late, Entry { ..late, day: 3, daylight: :before_dawn })
  expect nights([set_out(0), visit]) == "??d???????"
  expect nights([set_out(0), visit, collected(5, :passed)]) == "CCdCC....."
  expect nights([set_out(0), visit, collected(5, :failed)]) == "fffff....."
  expect nights([set_out(0, battery: 2), visit, collected(5, :passed)]) == "CCBBB....."
  expect nights([set_out(0), tested(1, :failed), visit]) == "fMMMMMMMMM"
  expect nights([set_out(0), tested(1, :failed), visit, collected(5, :passed)]) == "frrrr....."
}

// ## Findings

fn found(cause: Cause, first: DayNumber, last: DayNumber? = none) -> Gap {
  Gap { cause, first, last }
}

test "what ran out early stays spent until a visit on a later day fits a fresh one" {
  visits = [set_out(0), Entry { day: 5, left_at: "T1", battery: 99 }, collected(9, :passed)]
  expect nights(visits, [found(:batteries, 3)]) == "CCCBBCCCC."
  expect nights(visits, [found(:batteries, 5)]) == "CCCCCBBBB."
  expect nights(visits, [found(:card, 3)]) == "CCCSSSSSS."
  expect nights(visits, [found(:card, 3), found(:batteries, 4), found(:batteries, 2)])
    == "CCBXXSSSS."
}

test "a recorder is out of action through the last night, or else until a visit on a later day" {
  visits = [set_out(0), tested(5, :not_tested), collected(9, :passed)]
  expect nights(visits, [found(:other, 3)]) == "CCCOOCCCC."
  expect nights(visits, [found(:other, 5)]) == "CCCCCOOOO."
  expect nights(visits, [found(:other, 3, 3)]) == "CCCOCCCCC."
  expect nights(visits, [found(:other, 3, 9)]) == "CCCOOOOOO."
  expect nights(visits, [found(:other, 2, 2), found(:other, 1)]) == "COOOOCCCC."
}

test "a doubtful night out of action is lost, and one that's lost anyway keeps its reason" {
  flood = [found(:other, 2, 4)]
  expect nights([set_out(0)], flood) == "??OOO?????"
  expect nights([set_out(0, battery: 4)], flood) == "??OOBBBBBB"
  expect nights([set_out(0), tested(3, :failed)], flood) == "ffOMMMMMMM"
  expect nights([set_out(0), tested(3, :failed), tested(6, :passed)], flood) == "ffOOOr????"
}

test "a finding still applies if the visits no longer have the recorder out on its first night" {
  visits = [set_out(0), collected(2, :passed), tested(5, :passed)]
  expect nights(visits, [found(:batteries, 3)]) == "CC...BBBBB"
  expect nights(visits, [found(:other, 3)]) == "CC...?????"
  expect nights(visits, [found(:other, 3, 6)]) == "CC...OO???"
}

// ## A plain model

pub type Few = Int where 0 <= it <= 4
pub type Place = base | north | south

pub data Step {
  days_later: Few,
  daylight: Daylight,
  place: Place,
  battery: Few?,
  card: Few?,
  mic_test: MicTest,
}

// What's keeping the recorder out of action. With no `last_night`, a visit puts it right.
pub data Mishap { first_night: Int, last_night: Int? }

// Lives through the visits a day at a time. Each night that's recorded waits for a test.
pub data Model {
  nights: List<(Place, Outcome)> = [],
  place: Place = :base,
  battery: Int = 0,
  card: Int = 0,
  is_mic_dead: Bool = false,
  is_disturbed_tonight: Bool = false,
  first_waiting: Int = 0,
  mishaps: List<Mishap> = [],
  nights_out_of_action: List<Int> = [],
  // The night, what ran out, and the life that it had left.
  cut_short: List<(Int, Cause, Int)> = [],
}

pub fn Model.pass_night(edit self) {
  is_disturbed = replace(edit @is_disturbed_tonight, false)
  is_out_of_action = not @mishaps.is_empty()
  tonight = @nights.size
  if is_out_of_action { @nights_out_of_action.push(tonight) }
  @mishaps.retain(mishap => mishap.last_night != tonight)
  if @place is :base { return @nights.push((:base, :no_recorder)) }

  outcome: Outcome = match (@battery > 0, @card > 0) {
    (false, false) => :flat_and_full
    (false, true) => :flat_battery
    (true, false) => :full_card
    (true, true) => if @is_mic_dead {
      :dead_mic
    } else if is_out_of_action {
      :out_of_action
    } else if is_disturbed {
      :disturbed
    } else {
      :untested
    }
  }

  @nights.push((@place, outcome))
  @battery -= 1
  @card -= 1
}

// What a finding tells of happens in the evening, after all of that day's visits.
pub fn Model.suffer(edit self, cause: Cause, last_night: Int?) {
  left = if cause is :batteries { @battery } else { @card }
  if cause is not :other and left > 0 { @cut_short.push((@nights.size, cause, left)) }
  match cause {
    :batteries => @battery = 0
    :card => @card = 0
    :other => @mishaps.push(Mishap { first_night: @nights.size, last_night })
  }
}

pub fn Model.visit(edit self, step: Step) {
  if step.daylight is :after_dusk { @is_disturbed_tonight = true }
  if step.daylight is :before_dawn and @nights.last() is some((_, :untested | :covered)) {
    @nights[@nights.size - 1].1 = :disturbed
  }

  @mishaps.retain(mishap => mishap.last_night is not none)
  @place = step.place
  @battery = step.battery else @battery
  @card = step.card else @card
  if step.mic_test is :not_tested { return }

  has_passed = step.mic_test is :passed
  for i in @first_waiting..@nights.size {
    edit outcome = @nights[i].1
    if outcome is :untested {
      outcome = if has_passed { :covered } else { :mic_failed }
    }

    if outcome is :disturbed and not has_passed { outcome = :mic_failed }
    if outcome is :dead_mic and has_passed {
      outcome = if @nights_out_of_action.has(i) { :out_of_action } else { :mic_recovered }
    }
  }

  @first_waiting = @nights.size
  @is_mic_dead = step.mic_test is :failed
}

type Night = Int where 0 <= it <= 24

fn Model.pass_night_with(edit self, gaps: [Gap]) {
  for gap in gaps {
    if gap.first == @nights.size { @suffer(gap.cause, gap.last.map(last => Int(last))) }
  }

  @pass_night()
}

test "every night agrees with the model" (steps: List<Step>, findings: List<(Cause, Night, Few?)>) {
  compare_with_model(steps, [])
  compare_with_model(steps, findings.map(((cause, first, more)) => {
    found(cause, first, if cause is :other and more is some(count) { first + count } else { none })
  }))
}

fn compare_with_model(steps: [Step], gaps: [Gap]) {
  var model = Model {}, entries = List<Entry>()
  for step in steps {
    for _ in 0..step.days_later { model.pass_night_with(gaps) }
    model.visit(step)
    entries.push(Entry {
      day: model.nights.size,
      daylight: step.daylight,
      left_at: if step.place is :base { none } else { Text(step.place.name) },
      battery: step.battery.map(life => Size(life)),
      card: step.card.map(life => Size(life)),
      mic_test: step.mic_test,
    })
  }

  for _ in 0..6 { model.pass_night_with(gaps) }
  logs = [Log(entries, gaps)]
  for night, (place, outcome) in model.nights {
    for turbine in [Place.north, Place.south] {
      expected = if place == turbine { outcome } else { Outcome.no_recorder }
      expect outcome_at(logs, turbine.name, night) == expected
    }
  }
}
