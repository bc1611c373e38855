// A new visit gets the wind farm's day and time at which it was begun, by the first entry in any of
// its fields. A day or a time that the surveyor gave is left alone. If the form couldn't be sure of
// what it filled in, the surveyor has to confirm it.
import editing { Draft }
import time
import ../../../share/time_source { TimeSource }
import ../../../src/visit_form { FilledIn }
import ../../../src/visits { Choices }
import ./farm_clock { farm_clock }
import ./visit_fields { WhenFields }

// Until the visit is begun, the form shows the last day and time that it heard.
pub fn preset_time(edit new: Draft<FilledIn>, choices: Choices) {
  new.day.set(choices.today)
  new.time.set(choices.time_now)
  new.is_untouched.set(true)
  new.is_day_from_clock.set(true)
  new.is_time_from_clock.set(true)
}

// Call this at every entry. Only the first has any effect.
pub fn begin(edit draft: Draft<FilledIn>, clock: farm_clock) {
  if not is_set(draft.is_untouched) { return }
  draft.is_untouched.set(false)

  // If the clock was never heard, the day and time that are showing stand as a guess.
  now = clock.now() else return
  draft.known_in.set(if now.is_sure { now.time_zone } else { none })
  if is_set(draft.is_day_from_clock) { draft.day.set(time.date(now.local)) }
  if is_set(draft.is_time_from_clock) {
    draft.time.set(time.TimeOfDay { ..time.time_of_day(now.local), second: 0, ms: 0 })
  }
}

pub view TimeFields(edit draft: Draft<FilledIn>, choices: Choices) {
  live is_begun = not is_set(@draft.is_untouched)
  live source = TimeSource.of(
    is_set(@draft.is_day_from_clock),
    is_set(@draft.is_time_from_clock),
    @draft.known_in.value(),
  )

  <WhenFields
    day={edit @draft.day}
    clock={edit @draft.time}
    choices={choices}
    on.give_day={@draft.is_day_from_clock.set(false)}
    on.give_time={@draft.is_time_from_clock.set(false)}
  />
  if @is_begun and @source.needs_confirming(choices.time_zone) {
    <div class="alert primary check-time" role="status">
      <p>
        "This page couldn't be sure of the wind farm's time when you began. Check the day and the time above."
      </p>
      <label>
        <input type="checkbox" checked={edit @draft.is_confirmed} required/>
        "The day and time are right"
      </label>
    </div>
  }
}

fn is_set(flag: Draft<Bool>) -> Bool { flag.value() is some(true) }
