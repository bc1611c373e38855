// Where a surveyor moves a whole stay to the turbine that it was really at.
import calls
import router
import widgets/toasts
import ../../../src/stays
import ../../../src/visits
import ../layout { Shell }
import ../words

view MoveScreen(id: Text) at "/visits/{id}/move" in Shell {
  live stay = await Server.stays.to_move(id)
  live choices = await Server.visits.choices()
  live decision = calls.deciding_on(@stay.visits)
  var turbine_id = ""
  live is_removed = @turbine_id != "" and not @choices.turbines.any(it => it.id == @turbine_id)

  <title>"Move this stay"</title>
  <main class="flow narrow">
    <hgroup>
      <h1>"Move this stay"</h1>
      <p>"Each of its visits gains a correction, and keeps what it said before in its history."</p>
    </hgroup>
    <dl class="card facts">
      <div><dt>"Recorder"</dt><dd>{@stay.recorder}</dd></div>
      <div><dt>"Logged at"</dt><dd>{@stay.turbine}</dd></div>
      <div><dt>"Dates"</dt><dd>{words.dates(@stay.first_day, @stay.last_day)}</dd></div>
      <div><dt>"Visits"</dt><dd>{@stay.visits.size.with_commas()}</dd></div>
    </dl>
    if @stay.refusal is some(reason) {
      <p class="alert warning" role="status">{reason}</p>
      <a href="/visits/{id}">"Back to the visit"</a>
    } else {
      <form
        class="visit-form"
        on.submit={
          await Server.stays.move(id, @decision.seen, @turbine_id)
          toasts.show("The stay has been moved.", kind: :success)
          router.push("/visits/{id}")
        }
      >
        <div>
          <label>
            "Right turbine"
            <select name="turbine_id" value={edit @turbine_id} required>
              <option value="">"Choose…"</option>
              for listed in @choices.turbines {
                <option value={listed.id}>{listed.turbine.name}</option>
              }

              // Otherwise the choice would go blank, and nobody would be told why.
              if @is_removed { <option value={@turbine_id}>"A turbine (removed)"</option> }
            </select>
          </label>
        </div>
        <footer>
          <button type="button" on.click={router.push("/visits/{id}")}>"Cancel"</button>
          <button class="primary">"Move it"</button>
        </footer>
      </form>
    }
  </main>
}
