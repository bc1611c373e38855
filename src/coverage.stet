// Works out from one recorder's visits and findings where it stood each night, and whether it was
// listening.
//
// Days and nights are numbered as `time.Date.day_number` does. A night has the number of its
// evening, so it comes after that day's visits, and before the next day's. That goes for a visit in
// the dark too, which also disturbs the night that it's made in.
part coverage_spec

import time { DayNumber }
import ../share/cause { Cause }
import ../share/daylight { Daylight }
import ../share/mic_test { MicTest }
import ../share/outcome { Outcome }
import ../share/supply_kind { SupplyKind }

// What a visit did to the recorder. `battery` and `card` are the nights that a fresh one lasts, if
// one was fitted, and `left_at` is the turbine where it was left recording.
pub data Entry {
  day: DayNumber,
  daylight: Daylight = :by_day,
  left_at: Text?,
  battery: Size? = none,
  card: Size? = none,
  mic_test: MicTest = :not_tested,
}

pub fn Entry.fitted(self, kind: SupplyKind) -> Size? {
  claim if kind is :battery { result == @battery } else { result == @card }

  match kind {
    :battery => @battery
    :card => @card
  }
}

// What a finding says that the recorder missed, from the night `first` on.
pub data Gap { cause: Cause, first: DayNumber, last: DayNumber? = none }
  where first <= (last else first)

pub type Log { pub readonly entries: List<Entry>, pub readonly gaps: List<Gap> }
  claim every j in 0..@entries.size {
    every i in 0..j { @entries[i].day <= @entries[j].day }
  }

// One day's entries stay in the order that they're given in.
pub fn Log.new(entries: [Entry], gaps: [Gap] = []) -> Log {
  claim is_permutation(result.entries, entries) and identical(result.gaps[..], gaps)
  claim if entries.sorted((a, b) => a.day < b.day) { identical(result.entries[..], entries) }

  Log { entries: entries.sorted_by(entry => entry.day), gaps }
}

// The visits that were made by the evening of `night`.
fn Log.count_before(self, night: Int) -> Size {
  claim result <= @entries.size
  claim every i in 0..@entries.size { (i < result) == (@entries[i].day <= night) }

  @entries.partition_point(entry => entry.day <= night)
}

// A recorder stands wherever the latest visit left it.
pub fn Log.turbine_on(self, night: Int) -> read Text? {
  from self
  claim (result is not none) == was_out(@entries, night)
  claim every id: Text { (result == id) == stood_at(@entries, id, night) }

  count = @count_before(night)
  if count == 0 { return none }
  @entries[count - 1].left_at
}

// The nights that the batteries or the card had left on that evening. It's 0 if none has been
// fitted, or if it was found to have run out. Otherwise it goes on below 0 for each night that a
// recorder stands with a spent one.
pub fn Log.life_left(self, kind: SupplyKind, night: DayNumber) -> Int {
  claim (result > 0) == had_life(@entries, @gaps, kind, night)

  count = @count_before(night)
  fitting = @entries[..count].find_last_where(entry => entry.fitted(kind) is not none) else return 0
  life = @entries[fitting].fitted(kind) else panic("that entry was found by its fitting")
  if @ran_out_between(kind, @entries[fitting].day, night) { return 0 }
  life - @nights_out(fitting, night)
}

fn Log.ran_out_between(self, kind: SupplyKind, first: Int, last: Int) -> Bool {
  @gaps.any(gap => first <= gap.first <= last and gap.cause.ran_out == kind)
}

// The nights at a turbine that the batteries or the card of the visit at `fitting` lasted, if they
// were found to have run out while they should still have had life.
pub fn Log.lasted_if_early(self, kind: SupplyKind, fitting: Size) -> Int? {
  require fitting < @entries.size
  claim every nights: Int {
    (result == nights) == ended_early(@entries, @gaps, kind, fitting, nights)
  }

  life = try @entries[fitting].fitted(kind)
  renewal = @entries[fitting + 1..].first_where(entry => entry.fitted(kind) is not none)
  since_fitted =
    @gaps.filter(gap => gap.cause.ran_out == kind and gap.first >= @entries[fitting].day)
  earliest = try since_fitted.map(gap => gap.first).min()
  if renewal is some(entry) and entry.day <= earliest { return none }

  lasted = @nights_out(fitting, earliest)
  if lasted < life { lasted } else { none }
}

// How many nights it stood at a turbine, from the visit at `since` up to the evening of `night`.
fn Log.nights_out(self, since: Size, night: DayNumber) -> Int {
  proved require since < @entries.size and @entries[since].day <= night
  claim result == count_nights_out(@entries, @entries[since].day, night)

  count = @count_before(night)
  var total = 0
  for i in since..count {
    invariant total == count_nights_out(
      @entries,
      @entries[since].day,
      if i < count { @entries[i].day } else { night },
    )

    until = if i + 1 < count { @entries[i + 1].day } else { night }
    proof count_to_next_visit(self, @entries[since].day, i, until)
    if @entries[i].left_at is not none { total += until - @entries[i].day }
  }

  total
}

// The first visit after `night` at which the microphone was tested.
pub fn Log.next_test(self, night: Int) -> Entry? {
  claim (result?.mic_test == :passed) == next_test_passed(@entries, night)
  claim (result is not none) == is_tested_after(@entries, night)

  @entries[@count_before(night)..].first_where(entry => entry.mic_test != :not_tested)
}

// Whether its latest test had failed, with the microphone left on.
pub fn Log.has_dead_mic(self, night: Int) -> Bool {
  claim result == was_left_with_dead_mic(@entries, night)

  latest = @entries[..@count_before(night)].last_where(entry => entry.mic_test != :not_tested)
  latest?.mic_test == :failed
}

// Whether it was visited between that night's dusk and dawn.
pub fn Log.is_disturbed(self, night: DayNumber) -> Bool {
  claim result == was_visited_in_the_dark(@entries, night)

  on_its_two_days = @entries[@count_before(night - 1)..@count_before(night + 1)]
  on_its_two_days.any(entry => entry.daylight.night(entry.day) == night)
}

// If it was out of action that night, the first night of the earliest finding that says so.
pub fn Log.out_of_action_since(self, night: Int) -> DayNumber? {
  claim (result is not none) == was_out_of_action(@entries, @gaps, night)

  last_visit = @entries[..@count_before(night)].last()?.day
  @gaps.filter(gap => gap.keeps_out_of_action(night, last_visit)).map(gap => gap.first).min()
}

fn Gap.keeps_out_of_action(self, night: Int, last_visit: DayNumber?) -> Bool {
  if @cause is not :other or night < @first { return false }
  if @last is some(last) { return night <= last }
  last_visit is not some(day) or day <= @first
}

pub fn Log.outcome(self, night: DayNumber) -> Outcome {
  claim (result == :covered) == listened(@entries, @gaps, night)
  claim (result == :no_recorder) == not was_out(@entries, night)
  claim (result.verdict == :lost) == was_silent(@entries, @gaps, night)
  claim (result.verdict == :doubtful) == is_in_doubt(@entries, @gaps, night)
  claim has_true_reason(@entries, @gaps, night, result)

  // No night is vouched for by a visit that was made before it.
  claim if result == :covered {
    any entry in @entries { entry.day > night and entry.mic_test == :passed }
  }

  // Whatever else is so, a night that a finding says was missed is never counted or hoped for.
  claim every gap in @gaps {
    if reaches(@entries, gap, night) { result.verdict is :lost | :empty }
  }

  if @turbine_on(night) is none { return :no_recorder }

  outcome = judge(
    has_power: @life_left(:battery, night) > 0,
    has_room: @life_left(:card, night) > 0,
    had_failed: @has_dead_mic(night),
    next_test: @next_test(night)?.mic_test else :not_tested,
  )

  if outcome.verdict != :lost and @out_of_action_since(night) is not none { return :out_of_action }
  if outcome is :covered | :untested and @is_disturbed(night) { :disturbed } else { outcome }
}

table judge(has_power: Bool, has_room: Bool, had_failed: Bool, next_test: MicTest) -> Outcome {
  false | false | _     | _                    => :flat_and_full
  false | true  | _     | _                    => :flat_battery
  true  | false | _     | _                    => :full_card
  true  | true  | true  | :passed              => :mic_recovered
  true  | true  | true  | _                    => :dead_mic
  true  | true  | false | :passed              => :covered
  true  | true  | false | :failed or :replaced => :mic_failed
  true  | true  | false | :not_tested          => :untested
}

// Tonight, unless a change of time zone or of the clock has left a visit on a later day. That visit
// has still been made, so a forecast has to begin after it.
pub fn Log.forecast_start(self, tonight: DayNumber) -> DayNumber {
  claim result >= tonight and every entry in @entries { entry.day <= result }
  claim result == tonight or any entry in @entries { entry.day == result }

  max(tonight, @entries.last()?.day else tonight)
}

// How many more nights a recorder will listen for if nobody visits it, counting `start`.
pub fn Log.nights_to_go(self, start: DayNumber) -> Int {
  proved require every entry in @entries { entry.day <= start }

  if @has_dead_mic(start) or @out_of_action_since(start) is not none { return 0 }
  life = max(0, min(@life_left(:battery, start), @life_left(:card, start)))

  // A change of time zone can leave a finding's first night still to come.
  found = @gaps.filter(gap => gap.first > start).map(gap => gap.first).min() else return life
  min(life, found - start)
}

// The best that any of the recorders did at this turbine, so a night never counts twice.
pub fn outcome_at(logs: [Log], turbine_id: Str, night: DayNumber) -> Outcome {
  claim (result == :covered) == any log in logs {
    stood_at(log.entries, turbine_id, night) and listened(log.entries, log.gaps, night)
  }

  claim (result == :no_recorder)
    == every log in logs { not stood_at(log.entries, turbine_id, night) }

  // Otherwise it's what one of the recorders there did, and none of the others did better.
  claim result == :no_recorder or any log in logs {
    stood_at(log.entries, turbine_id, night) and log.outcome(night) == result
  }

  claim every log in logs {
    if stood_at(log.entries, turbine_id, night) { promise(log.outcome(night)) <= promise(result) }
  }

  // A night isn't written off while any recorder there may have heard it.
  claim every log in logs {
    if result.verdict == :lost and stood_at(log.entries, turbine_id, night) {
      was_silent(log.entries, log.gaps, night)
    }
  }

  var best = Outcome.no_recorder
  for log in logs {
    if log.turbine_on(night) != turbine_id { continue }
    outcome = log.outcome(night)
    if Int(outcome) < Int(best) { best = outcome }
  }

  best
}
