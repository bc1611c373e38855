// One visit, with all that's been done to it since it was logged.
import calls
import icons { Icon }
import locale
import ../../../src/corrections
import ../../../src/history { PastCorrection, Wording }
import ../../../src/records { Report }
import ../layout { Shell }
import ./strike_out { StrikeOutButton }

view VisitScreen(id: Text) at "/visits/{id}" in Shell {
  live story = await Server.history.one(id)
  live visit = @story.visit
  live title = "{@visit.said.recorder} {@visit.work.title.lower_ascii()} at {@visit.said.place}"

  <title>{@title}</title>
  <main class="flow narrow">
    <header>
      <hgroup>
        <h1>{@title}</h1>
        <p>
          "By {@visit.surveyor} · "
          <a href="/recorders/{@visit.recorder_id}">"All visits to {@visit.said.recorder}"</a>
        </p>
      </hgroup>
      if @story.may_correct {
        <a class="button" href="/visits/{id}/correct"><Icon name={icons.pencil}/>"Correct"</a>
        if @visit.turbine_id is not none {
          <a class="button" href="/visits/{id}/move">
            <Icon name={icons.arrow_right_left}/>"Move this stay"
          </a>
        }
      }
      if @story.may_strike_out { <StrikeOutVisit id={id} report={@story.report}/> }
    </header>
    if @visit.is_struck_out {
      <p class="alert danger">"This visit has been struck out, so it doesn't count."</p>
    }
    <dl class="card facts">
      for (label, answer) in answers(@visit.said) key label {
        <div class.whole-row={label == "Notes"}><dt>{label}</dt><dd>{answer}</dd></div>
      }
    </dl>
    <section>
      <h2>"History"</h2>
      <ol class="list">
        <li>
          <div>
            "Logged by {@visit.surveyor}" <small>{locale.date_time(@story.logged_at)}</small>
          </div>
        </li>
        for i, correction in @story.corrections key i { <CorrectionRow correction={correction}/> }
        if @story.strike is some(strike) {
          <li>
            <div>
              "Struck out by {strike.by}"
              <small>{locale.date_time(strike.at)}</small>
              <p class="change">{strike.reason}</p>
            </div>
          </li>
        }
      </ol>
    </section>
  </main>
}

view StrikeOutVisit(id: Text, report: Report) {
  live decision = calls.deciding_on(report)

  <StrikeOutButton
    noun="visit"
    on.strike={await Server.corrections.strike_out(id, @decision.seen, value)}
  />
}

view CorrectionRow(correction: PastCorrection) {
  live later = answers(correction.later)

  <li>
    <div>
      "Corrected"
      <small>{locale.date_time(correction.at)}</small>
      for i, (label, was) in answers(correction.earlier) key i {
        if was != @later[i].1 {
          <p class="change">"{label}: " <del>{was}</del> " → {@later[i].1}"</p>
        }
      }
    </div>
  </li>
}

// Each of the form's questions, with its answer.
fn answers(said: Wording) -> List<(Text, Text)> {
  [
    ("Recorder", said.recorder),
    ("Where", said.place),
    ("Date", locale.date(said.day)),
    ("Time", locale.time(said.time)),
    ("Microphone test", said.mic_test.summary),
    ("Batteries", fresh_or_not(said.battery)),
    ("Memory card", fresh_or_not(said.card)),
    ("Afterwards", if said.is_left_recording { "Left recording" } else { "Not left at a turbine" }),
    ("Notes", if said.notes.is_blank() { "None" } else { said.notes }),
  ]
}

fn fresh_or_not(supply: Str) -> Text {
  if supply.is_empty() { "Not changed" } else { "Fresh {supply}" }
}
