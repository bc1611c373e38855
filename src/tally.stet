// Adds up a turbine's nights in a season.
import ../share/outcome { Outcome }
import ../share/outlook { Outlook }

// `untested` are the doubtful nights that a test could still cover. `due` are the nights to come
// that should be recorded if nobody visits. An early visit can pass a test before a night is over,
// and that night is due until it is.
pub data Tally { covered: Int, doubtful: Int, untested: Int, lost: Int, due: Int, to_come: Int }

// `outcomes` has each night of the season, and the first `past_count` of them are over.
pub fn Tally.new(outcomes: [Outcome], past_count: Size) -> Tally {
  require past_count <= outcomes.size
  claim result.covered == outcomes[..past_count].count(outcome => outcome is :covered)

  // No night is counted twice.
  claim result.covered + result.doubtful + result.lost + result.to_come <= outcomes.size

  (past, coming) = (outcomes[..past_count], outcomes[past_count..])
  Tally {
    covered: past.count(outcome => outcome == :covered),
    doubtful: past.count(outcome => outcome.verdict == :doubtful),
    untested: past.count(outcome => outcome == :untested),
    lost: past.count(outcome => outcome.verdict == :lost),
    due: coming.count(outcome => outcome is :untested | :covered),
    to_come: coming.size,
  }
}

pub fn Tally.outlook(self, needed: Int) -> Outlook {
  // Neither a doubtful night nor one to come ever makes up the number.
  claim (result == :enough) == (@covered >= needed)

  if @covered >= needed { return :enough }

  hoped_for = @covered + @untested
  if hoped_for >= needed { return :needs_test }
  if hoped_for + @due >= needed { return :on_course }
  if hoped_for + @to_come >= needed { :needs_visit } else { :short }
}

test "the outlook is the first thing that would get a turbine its nights" {
  tally =
    Tally([:covered, :mic_failed, :untested, :full_card, :no_recorder, :untested, :flat_battery], 5)
  expect tally == Tally { covered: 1, doubtful: 2, untested: 1, lost: 1, due: 1, to_come: 2 }
  expect [1, 2, 3, 4, 5].map(needed => tally.outlook(needed))
    == [:enough, :needs_test, :on_course, :needs_visit, :short]
}
