// A new visit's "Where" is the place that the surveyor gave, or else where its recorder is now.
//
// A place that was given is never put right, even if the recorder is standing somewhere else. It
// has to reach the server, which then refuses the visit.
import calls { CallError }
import editing { Draft }
import ../../../src/forecast { Status }
import ../../../src/visit_form { FilledIn }
import ../../../src/visits { Choices }

// `turbine_id` is none for base.
pub data Placing { recorder_id: Text, turbine_id: Text? }

// Coming from a turbine's screen gives that turbine.
pub fn preset_place(edit new: Draft<FilledIn>, choices: Choices, turbine_id: Str) {
  given = choices.turbines.first_where(it => it.id == turbine_id)?.id
  new.turbine_id.set(given)
  new.follows_recorder.set(given is none)
}

pub fn give_place(edit draft: Draft<FilledIn>, turbine_id: Str) {
  editing.enter(edit draft.turbine_id, turbine_id)
  draft.follows_recorder.set(false)
}

// `recorder` is the one that's chosen.
pub helper new_visit_place(draft: Draft<FilledIn>, recorder: Status?) {
  // A visit that may or may not have been saved. If it took its recorder away, following that to
  // base would make sending it again log a different visit. So the form's view of where that
  // recorder is stands still, until the server has answered.
  var unanswered: Placing? = none

  live recorders_place: Text? = match @unanswered {
    some(sent) if sent.recorder_id == recorder?.id => sent.turbine_id
    else => recorder?.turbine_id
  }

  live is_given = draft.follows_recorder.value() is some(false)

  pub live placing = Placing {
    recorder_id: draft.recorder_id.text(),
    turbine_id: if @is_given { draft.turbine_id.value() } else { @recorders_place },
  }

  pub fn note_failure(sent: Placing, failure: CallError) {
    if failure.kind is :uncertain { @unanswered = sent }
    if failure.kind is :invalid { @unanswered = none }
  }
}
