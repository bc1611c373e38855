// Turns a turbine's outcomes into the runs of like nights that the calendars draw.
import time
import ../../../share/outcome { Outcome }
import ../../../src/nights { Period }
import ../words

// How a night is drawn. A case's name is also its class.
pub table Look | title: Str {
  covered      | "Covered"
  untested     | "Doubtful, not tested yet"
  disturbed    | "Doubtful, visited in the dark"
  suspect      | "Doubtful, microphone failed"
  lost         | "Lost"
  due          | "Should record"
  silent       | "Won't record"
  vacant       | "No recorder"
}

table look_of(outcome: Outcome, is_over: Bool) -> Look {
  :no_recorder                  | _     => :vacant
  :covered                      | true  => :covered
  :untested                     | true  => :untested
  :disturbed                    | _     => :disturbed
  :mic_failed or :mic_recovered | _     => :suspect
  _                             | true  => :lost
  :untested or :covered         | false => :due
  _                             | false => :silent
}

// A night is only drawn as covered or as lost once it's over, and then just when it was.
claim every outcome: Outcome {
  (look_of(outcome, true) == :covered) == (outcome.verdict == :covered)
    and (look_of(outcome, true) == :lost) == (outcome.verdict == :lost)
    and look_of(outcome, false) is not :covered | :lost
}

// `is_too_late` is for last night, if it isn't over yet and the recorder is silent.
pub data Run {
  key first: time.Date,
  last: time.Date,
  count: Int,
  outcome: Outcome,
  look: Look,
  is_too_late: Bool,
}

pub fn runs_of(outcomes: [Outcome], period: Period) -> List<Run> {
  var runs = List<Run>()
  for i, night in period.first_night.through(period.last_night) {
    outcome = outcomes[i]
    look = look_of(outcome, is_over: i < period.past_count)
    is_too_late = look is :silent and i < period.begun_count
    if runs.last() is some(run)
        and (run.outcome, run.look, run.is_too_late) == (outcome, look, is_too_late) {
      runs[runs.size - 1].last = night
      runs[runs.size - 1].count += 1
    } else {
      runs.push(Run { first: night, last: night, count: 1, outcome, look, is_too_late })
    }
  }

  runs
}

pub fn Run.dates(self) -> Text { words.short_dates(@first, @last) }

// As in "3 nights lost: the card was full".
pub fn Run.story(self) -> Text {
  nights = words.nights(@count)
  match @look {
    :vacant => "{nights} with no recorder"
    :due => "{nights} to come that should be recorded"
    :silent if @is_too_late => "{nights} that it's too late to save: {@outcome.reason}"
    :silent => "{nights} to come that will be lost without a visit: {cause_to_come(@outcome)}"
    else => "{nights} {@outcome.verdict.name}: {@outcome.reason}"
  }
}

// What hasn't run out yet can't be spoken of in the past.
table cause_to_come(outcome: Outcome) -> Str {
  :out_of_action => "the recorder is out of action"
  :flat_battery  => "the batteries will be flat"
  :full_card     => "the card will be full"
  :flat_and_full => "the batteries will be flat and the card will be full"
  else           => outcome.reason
}
