// Adds up a turbine's nights in a season.
import ../share/outcome { Outcome }
import ../share/outlook { Outlook }

// `untested` are the doubtful nights that a test could still cover. `due` are the nights to come
// that should be recorded if nobody visits. An early visit can pass a test before a night is over,
// and that night is due until it is. `savable` are the others that a visit could still get. One
// of those can only be disturbed already if the time zone has changed, and it isn't hoped for.
pub data Tally {
  covered: Int,
  doubtful: Int,
  untested: Int,
  lost: Int,
  due: Int,
  savable: Int,
  to_come: Int,
}

// `outcomes` has each night of the season. The first `past_count` of them are over, and the first
// `begun_count` are past their dusk.
pub fn Tally.new(outcomes: [Outcome], past_count: Size, begun_count: Size) -> Tally {
  require past_count <= begun_count <= outcomes.size
  claim result.adds_up(outcomes, past_count, begun_count)

  // No night is counted twice, and only those with no recorder are left out.
  claim result.covered + result.doubtful + result.lost + result.to_come
    == outcomes.size - outcomes[..past_count].count(outcome => outcome is :no_recorder)
  claim 0 <= result.untested <= result.doubtful and 0 <= result.due <= result.to_come
  claim 0 <= result.savable <= result.to_come - result.due

  // With all that a test or a visit could add, a turbine has every night but those past saving.
  claim result.covered + result.untested + result.due + result.savable
    == outcomes[..begun_count].count(it => it is :covered | :untested)
      + outcomes[begun_count..].count(it => it is not :disturbed)

  (past, coming) = (outcomes[..past_count], outcomes[past_count..])

  // Without these, the search for the last claim's proof can reach its limit.
  prove past.count(it => it == :covered) + past.count(it => it == :untested)
    == past.count(it => it is :covered | :untested)
  prove coming.count(it => it is :untested | :covered)
    == coming.count(it => it is :covered | :untested)
  prove past.count(it => it is :covered | :untested)
      + coming.count(it => it is :covered | :untested)
    == outcomes.count(it => it is :covered | :untested)
  spec ahead = outcomes[begun_count..]
  prove outcomes[..begun_count].count(it => it is :covered | :untested)
      + ahead.count(it => it is :covered | :untested)
    == outcomes.count(it => it is :covered | :untested)
  prove ahead.count(it => it is :covered | :untested)
      + ahead.count(it => it is not :untested | :covered | :disturbed)
    == ahead.count(it => it is not :disturbed)

  Tally {
    covered: past.count(outcome => outcome == :covered),
    doubtful: past.count(outcome => outcome.verdict == :doubtful),
    untested: past.count(outcome => outcome == :untested),
    lost: past.count(outcome => outcome.verdict == :lost),
    due: coming.count(outcome => outcome is :untested | :covered),
    savable: outcomes[begun_count..].count(
      outcome => outcome is not :untested | :covered | :disturbed
    ),
    to_come: coming.size,
  }
}

pub spec fn Tally.adds_up(self, outcomes: [Outcome], past_count: Int, begun_count: Int) -> Bool {
  (past, coming) = (outcomes[..past_count], outcomes[past_count..])
  @covered == past.count(it => it is :covered)
    and @doubtful == past.count(it => it is :untested | :disturbed | :mic_recovered | :mic_failed)
    and @untested == past.count(it => it is :untested)
    and @lost == past.count(
      it => it is :out_of_action | :dead_mic | :flat_battery | :full_card | :flat_and_full
    )
    and @due == coming.count(it => it is :covered | :untested)
    and @savable == outcomes[begun_count..].count(it => it is not :covered | :untested | :disturbed)
    and @to_come == coming.size
}

pub fn Tally.outlook(self, needed: Int) -> Outlook {
  proved require 0 <= @untested and 0 <= @due and 0 <= @savable
  spec missing = needed - @covered
  claim (result == :needs_test) == (0 < missing <= @untested)
  claim (result == :on_course) == (0 < missing - @untested <= @due)
  claim (result == :needs_visit) == (@due < missing - @untested <= @due + @savable)
  claim (result == :short) == (@due + @savable < missing - @untested)

  // Neither a doubtful night nor one to come ever makes up the number.
  claim (result == :enough) == (@covered >= needed)

  if @covered >= needed { return :enough }

  hoped_for = @covered + @untested
  if hoped_for >= needed { return :needs_test }
  if hoped_for + @due >= needed { return :on_course }
  if hoped_for + @due + @savable >= needed { :needs_visit } else { :short }
}

// A lead is never told to give up on a turbine that could still get its nights. `later` is any way
// that the season could end, where no disturbed night gets covered, and of those that have begun,
// only an untested one does.
pub proof fn short_is_beyond_saving(
  outcomes: [Outcome],
  past_count: Size,
  begun_count: Size,
  needed: Int,
  later: [Outcome],
) {
  require past_count <= begun_count <= outcomes.size and later.size == outcomes.size
  require every i in 0..begun_count { later[i] != :covered or outcomes[i] is :covered | :untested }
  require every i in begun_count..later.size { later[i] != :covered or outcomes[i] != :disturbed }
  claim if Tally(outcomes, past_count, begun_count).outlook(needed) == :short {
    later.count(outcome => outcome is :covered) < needed
  }

  // Without these, the search is long.
  prove later[begun_count..].count(it => it is :covered)
    <= outcomes[begun_count..].count(it => it is not :disturbed)
  prove later[..begun_count].count(it => it is :covered)
    <= outcomes[..begun_count].count(it => it is :covered | :untested)
}

test "the outlook is the first thing that would get a turbine its nights" {
  tally = Tally(
    [:covered, :mic_failed, :untested, :full_card, :no_recorder, :untested, :flat_battery],
    5,
    5,
  )
  expect tally
    == Tally { covered: 1, doubtful: 2, untested: 1, lost: 1, due: 1, savable: 1, to_come: 2 }
  expect [1, 2, 3, 4, 5].map(needed => tally.outlook(needed))
    == [:enough, :needs_test, :on_course, :needs_visit, :short]
}
