// What became of a night at a turbine.

pub table Verdict | title: Str {
  covered         | "Covered"
  doubtful        | "Doubtful"
  lost            | "Lost"
  empty           | "No recorder"
}

// These go from best to worst. An untested night is the only one that a later visit can cover.
pub table Outcome | verdict: Verdict | reason: Str {
  covered         | :covered         | "the next microphone test passed"
  untested        | :doubtful        | "the microphone hasn't been tested since"
  disturbed       | :doubtful        | "the recorder was visited in the dark"
  mic_recovered   | :doubtful        | "the microphone had failed, though it passed later"
  mic_failed      | :doubtful        | "the next microphone test failed"
  out_of_action   | :lost            | "the recorder was out of action"
  dead_mic        | :lost            | "the microphone had failed, and wasn't replaced"
  flat_battery    | :lost            | "the batteries were flat"
  full_card       | :lost            | "the card was full"
  flat_and_full   | :lost            | "the batteries were flat and the card was full"
  no_recorder     | :empty           | "no recorder stood here"
}
