// The brief's rule, said slowly and plainly about a list of visits in order and what was found. The
// claims in coverage.stet hold the code to it, so nothing here may call that code.
part of coverage

// The visit at `i` was the last one before that night.
spec fn is_latest(entries: [Entry], i: Int, night: Int) -> Bool {
  0 <= i < entries.size
    and entries[i].day <= night
    and (i + 1 == entries.size or entries[i + 1].day > night)
}

spec fn stood_at(entries: [Entry], turbine_id: Str, night: Int) -> Bool {
  any i in 0..entries.size {
    is_latest(entries, i, night) and entries[i].left_at == turbine_id
  }
}

spec fn was_out(entries: [Entry], night: Int) -> Bool {
  any i in 0..entries.size {
    is_latest(entries, i, night) and entries[i].left_at is not none
  }
}

spec fn count_nights_out(entries: [Entry], from: Int, until: Int) -> Int {
  range_list(from, until).count(night => was_out(entries, night))
}

// The finding says that the recorder missed that night, if it was out.
pub spec fn reaches(entries: [Entry], gap: Gap, night: Int) -> Bool {
  gap.first <= night and match (gap.cause, gap.last) {
    (:other, some(last)) => night <= last
    else => every entry in entries {
      not (gap.first < entry.day <= night and puts_right(entry, gap.cause))
    }
  }
}

spec fn puts_right(entry: Entry, cause: Cause) -> Bool {
  match cause {
    :batteries => entry.battery is not none
    :card => entry.card is not none
    :other => true
  }
}

spec fn was_found_spent(entries: [Entry], gaps: [Gap], kind: SupplyKind, night: Int) -> Bool {
  cause: Cause = if kind is :battery { :batteries } else { :card }
  any gap in gaps { gap.cause == cause and reaches(entries, gap, night) }
}

spec fn was_out_of_action(entries: [Entry], gaps: [Gap], night: Int) -> Bool {
  any gap in gaps { gap.cause == :other and reaches(entries, gap, night) }
}

// The last one to be fitted had been out for fewer nights than it lasts, and hadn't run out early.
spec fn had_life(entries: [Entry], gaps: [Gap], kind: SupplyKind, night: Int) -> Bool {
  not was_found_spent(entries, gaps, kind, night) and any i in 0..entries.size {
    entries[i].day <= night
      and entries[i].fitted(kind) is some(life)
      and (every j in i + 1..entries.size {
        entries[j].day > night or entries[j].fitted(kind) is none
      })
      and count_nights_out(entries, entries[i].day, night) < life
  }
}

// The finding is about the batteries or the card that the visit at `i` fitted.
spec fn is_about_fitting(entries: [Entry], gap: Gap, kind: SupplyKind, i: Int) -> Bool {
  gap.cause == (if kind is :battery { Cause.batteries } else { Cause.card })
    and entries[i].day <= gap.first
    and every j in i + 1..entries.size {
      entries[j].day > gap.first or entries[j].fitted(kind) is none
    }
}

// The earliest finding about that fitting came after `nights` at a turbine, short of its life.
spec fn ended_early(entries: [Entry], gaps: [Gap], kind: SupplyKind, i: Int, nights: Int) -> Bool {
  entries[i].fitted(kind) is some(life) and nights < life and any gap in gaps {
    is_about_fitting(entries, gap, kind, i)
      and (every other in gaps {
        other.first >= gap.first or not is_about_fitting(entries, other, kind, i)
      })
      and nights == count_nights_out(entries, entries[i].day, gap.first)
  }
}

spec fn next_test_passed(entries: [Entry], night: Int) -> Bool {
  any i in 0..entries.size {
    entries[i].day > night
      and entries[i].mic_test == :passed
      and (every j in 0..i {
        entries[j].day <= night or entries[j].mic_test == :not_tested
      })
  }
}

spec fn was_left_with_dead_mic(entries: [Entry], night: Int) -> Bool {
  any i in 0..entries.size {
    entries[i].day <= night
      and entries[i].mic_test == :failed
      and (every j in i + 1..entries.size {
        entries[j].day > night or entries[j].mic_test == :not_tested
      })
  }
}

spec fn was_visited_in_the_dark(entries: [Entry], night: Int) -> Bool {
  any entry in entries {
    (entry.day == night and entry.daylight == :after_dusk)
      or (entry.day == night + 1 and entry.daylight == :before_dawn)
  }
}

spec fn listened(entries: [Entry], gaps: [Gap], night: Int) -> Bool {
  was_out(entries, night)
    and had_life(entries, gaps, :battery, night)
    and had_life(entries, gaps, :card, night)
    and next_test_passed(entries, night)
    and not was_left_with_dead_mic(entries, night)
    and not was_visited_in_the_dark(entries, night)
    and not was_out_of_action(entries, gaps, night)
}

spec fn is_tested_after(entries: [Entry], night: Int) -> Bool {
  any entry in entries { entry.day > night and entry.mic_test != :not_tested }
}

// It's known to have heard nothing.
spec fn was_silent(entries: [Entry], gaps: [Gap], night: Int) -> Bool {
  was_out(entries, night)
    and (not had_life(entries, gaps, :battery, night)
      or not had_life(entries, gaps, :card, night)
      or was_out_of_action(entries, gaps, night)
      or (was_left_with_dead_mic(entries, night) and not next_test_passed(entries, night)))
}

spec fn is_in_doubt(entries: [Entry], gaps: [Gap], night: Int) -> Bool {
  was_out(entries, night)
    and not listened(entries, gaps, night)
    and not was_silent(entries, gaps, night)
}

// Whether the reason that a reader is given for a night is so.
spec fn has_true_reason(entries: [Entry], gaps: [Gap], night: Int, outcome: Outcome) -> Bool {
  (has_power, has_room) =
    (had_life(entries, gaps, :battery, night), had_life(entries, gaps, :card, night))
  (had_failed, passed) = (was_left_with_dead_mic(entries, night), next_test_passed(entries, night))
  (is_tested, was_visited) =
    (is_tested_after(entries, night), was_visited_in_the_dark(entries, night))
  match outcome {
    :covered => passed
    :untested => not had_failed and not is_tested and not was_visited
    :disturbed => was_visited and not had_failed and (passed or not is_tested)
    :mic_recovered => had_failed and passed
    :mic_failed => is_tested and not passed
    :out_of_action => was_out_of_action(entries, gaps, night)
      and has_power
      and has_room
      and (passed or not had_failed)
    :dead_mic => had_failed and has_power and has_room
    :flat_battery => not has_power and has_room
    :full_card => has_power and not has_room
    :flat_and_full => not has_power and not has_room
    :no_recorder => not was_out(entries, night)
  }
}

// How much a night is worth to a turbine. One that a test could still cover beats any other doubt.
spec fn promise(outcome: Outcome) -> Int {
  match outcome.verdict {
    :covered => 4
    :doubtful => if outcome == :untested { 3 } else { 2 }
    :lost => 1
    :empty => 0
  }
}

// Between two visits, a recorder is out on every night or on none.
proof fn count_to_next_visit(log: Log, from: Int, i: Int, until: Int) {
  require 0 <= i < log.entries.size and from <= log.entries[i].day <= until
  require i + 1 == log.entries.size or until <= log.entries[i + 1].day
  decreases until - log.entries[i].day
  claim count_nights_out(log.entries, from, until)
    == count_nights_out(log.entries, from, log.entries[i].day)
      + (if log.entries[i].left_at is none { 0 } else { until - log.entries[i].day })

  if until > log.entries[i].day { count_to_next_visit(log, from, i, until - 1) }
}

// A finding's last night is past when it's recorded, but a change of time zone can put it ahead
// again. Only then can a recorder that has stopped start again with no visit.
pub spec fn may_come_back(log: Log, start: Int, night: Int) -> Bool {
  any gap in log.gaps { gap.last is some(last) and start <= last < night }
}

// The list of recorders that stop soonest agrees with the calendar. If nobody visits, a night to
// come is lost just when it's beyond the recorder's nights to go.
pub proof fn stops_when_forecast(log: Log, tonight: DayNumber, night: DayNumber) {
  spec start = log.forecast_start(tonight)

  require log.turbine_on(start) is not none and start <= night

  claim (log.outcome(night).verdict == :lost) == (night >= start + log.nights_to_go(start))
    or (night > start + log.nights_to_go(start) and may_come_back(log, start, night))

  runs_down(log, :battery, start, night)
  runs_down(log, :card, start, night)
}

// After its last visit, a recorder uses up one night's life each night.
proof fn runs_down(log: Log, kind: SupplyKind, tonight: DayNumber, night: DayNumber) {
  require log.turbine_on(tonight) is not none and tonight <= night
  require every entry in log.entries { entry.day <= tonight }
  claim (log.life_left(kind, night) > 0)
    == (log.life_left(kind, tonight) > night - tonight
      and not was_found_spent(log.entries, log.gaps, kind, night))

  last = log.entries.size - 1
  if log.entries.find_last_where(entry => entry.fitted(kind) is not none) is some(fitting) {
    count_to_next_visit(log, log.entries[fitting].day, last, tonight)
    count_to_next_visit(log, log.entries[fitting].day, last, night)
  }
}

// One recorder's night is never credited to two turbines.
pub proof fn counts_at_one_turbine(log: Log, first: Str, second: Str, night: DayNumber) {
  claim first == second
    or outcome_at([log], first, night) == :no_recorder
    or outcome_at([log], second, night) == :no_recorder
}

// `later` has the same visits as `earlier`, and all of its findings.
spec fn only_adds_findings(earlier: Log, later: Log) -> Bool {
  identical(later.entries, earlier.entries) and every gap in earlier.gaps { later.gaps.has(gap) }
}

pub proof fn findings_only_take_nights_away(earlier: Log, later: Log, night: DayNumber) {
  spec before = earlier.outcome(night)
  spec after = later.outcome(night)

  require only_adds_findings(earlier, later)

  // A night is as it was, or else it's lost. An empty one stays empty.
  claim after == before or (after.verdict == :lost and before != :no_recorder)

  // It only changes if a new finding reaches it, and "something else" leaves a lost night's reason.
  claim after == before or any gap in later.gaps {
    not earlier.gaps.has(gap)
      and reaches(later.entries, gap, night)
      and (gap.cause != :other or before.verdict != :lost)
  }
}

// Nor does a turbine's night get better, however many recorders stood there.
pub proof fn findings_never_help_a_turbine(
  earlier: [Log],
  later: [Log],
  turbine_id: Str,
  night: DayNumber,
) {
  require later.size == earlier.size
  require every i in 0..later.size { only_adds_findings(earlier[i], later[i]) }
  claim promise(outcome_at(later, turbine_id, night))
    <= promise(outcome_at(earlier, turbine_id, night))

  prove every i in 0..later.size {
    promise(later[i].outcome(night)) <= promise(earlier[i].outcome(night))
  } by {
    findings_only_take_nights_away(earlier[i], later[i], night)
  }
}

// The same visits and findings, though a visit may leave the recorder at another turbine.
pub spec fn differ_only_in_turbines(earlier: Log, later: Log) -> Bool {
  later.entries.size == earlier.entries.size
    and (every i in 0..later.entries.size {
      (was, entry) = (earlier.entries[i], later.entries[i])
      entry == Entry { ..was, left_at: entry.left_at }
        and (entry.left_at is none) == (was.left_at is none)
    })
    and (every gap in earlier.gaps { later.gaps.has(gap) })
    and every gap in later.gaps { earlier.gaps.has(gap) }
}

// Which turbine a recorder stood at makes no difference to its own night.
pub proof fn any_turbine_gives_the_same_night(earlier: Log, later: Log, night: DayNumber) {
  require differ_only_in_turbines(earlier, later)
  claim later.outcome(night) == earlier.outcome(night)

  prove every it: Int { was_out(later.entries, it) == was_out(earlier.entries, it) }
  prove every from: Int {
    count_nights_out(later.entries, from, night) == count_nights_out(earlier.entries, from, night)
  }

  prove every gap: Gap {
    reaches(later.entries, gap, night) == reaches(earlier.entries, gap, night)
  }

  prove every kind: SupplyKind {
    had_life(later.entries, later.gaps, kind, night)
      == had_life(earlier.entries, earlier.gaps, kind, night)
  }
}
