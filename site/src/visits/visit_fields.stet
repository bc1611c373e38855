// The fields of a visit, for logging one and for correcting it.
import editing { Draft }
import locale
import time
import ../../../share/daylight
import ../../../share/mic_test { MicTest }
import ../../../share/supply_kind { SupplyKind }
import ../../../src/records { Notes, SurveyDate }
import ../../../src/visits { Choices }
import ../layout { Field }
import ../words

pub view RecorderField(edit id: Draft<Text>, choices: Choices) {
  <div>
    <label>
      "Recorder"
      <select value={edit @id} required>
        <option value="">"Choose…"</option>
        for recorder in choices.recorders {
          <option value={recorder.id}>{recorder.name}</option>
        }
      </select>
    </label>
  </div>
}

pub view PlaceField(choices: Choices, ...select) {
  <div>
    <label>
      "Where"
      <select ...>
        <option value="">"Base"</option>
        for listed in choices.turbines {
          <option value={listed.id}>{listed.turbine.name}</option>
        }
      </select>
    </label>
  </div>
}

pub view WhenFields(
  edit day: Draft<SurveyDate>,
  edit clock: Draft<time.TimeOfDay>,
  choices: Choices,
  on.give_day,
  on.give_time,
) {
  <div class="pair">
    <Field label="Date" type="date" value={edit @day} on.input={on.give_day()} required/>
    <Field label="Time" type="time" value={edit @clock} on.input={on.give_time()} required/>
  </div>
  if @day.value() is some(date) and @clock.value() is some(at) {
    <DarkNotice day={date} clock={at} choices={choices}/>
  }
}

// What was done at the visit.
pub view WorkFields(
  edit mic_test: Draft<MicTest>,
  edit battery_id: Draft<Text?>,
  edit card_id: Draft<Text?>,
  edit is_taken_away: Draft<Bool>,
  edit notes: Draft<Notes>,
  is_at_turbine: Bool,
  choices: Choices,
) {
  <fieldset class="tiles">
    <legend>"Microphone test"</legend>
    for test in MicTest.all {
      <label>
        <input type="radio" name="mic_test" value={test.name} checked={edit @mic_test} required/>
        {test.answer}
      </label>
    }
  </fieldset>
  <div class="pair">
    <SupplyField kind={:battery} id={edit @battery_id} choices={choices}/>
    <SupplyField kind={:card} id={edit @card_id} choices={choices}/>
  </div>
  if is_at_turbine {
    <fieldset class="tiles">
      <legend>"Afterwards"</legend>
      <label>
        <input type="radio" name="is_taken_away" value="false" checked={edit @is_taken_away}/>
        "I left it recording"
      </label>
      <label>
        <input type="radio" name="is_taken_away" value="true" checked={edit @is_taken_away}/>
        "I took it away"
      </label>
    </fieldset>
  }
  <div><label>"Notes" <textarea rows="2" value={edit @notes}></textarea></label></div>
}

// A day's round is often logged in the evening, when the time that the form offers would cost a
// night.
view DarkNotice(day: time.Date, clock: time.TimeOfDay, choices: Choices) {
  if daylight.at(clock, choices.dusk, choices.dawn).night(day.day_number()) is some(night) {
    date = locale.date(time.Date.from_day_number(night), :month_and_day)
    <p class="alert warning" role="status">
      "That time is in the dark, so this recorder won't cover the night of {date}. If you made the visit by day, give that time."
    </p>
  }
}

view SupplyField(kind: SupplyKind, edit id: Draft<Text?>, choices: Choices) {
  <div>
    <label>
      {kind.title}
      <select value={edit @id}>
        <option value="">"Not changed"</option>
        for supply in choices.supplies if supply.kind == kind {
          <option value={supply.id}>
            "Fresh {supply.details.name} ({words.nights(supply.details.nights)})"
          </option>
        }
      </select>
    </label>
  </div>
}
