// Asks why a visit shouldn't count, and strikes it out.
import calls
import icons { Icon }
import widgets/dialog
import ../../../src/corrections
import ../../../src/records { Report }
import ../layout { Field }

pub view StrikeOutButton(id: Text, report: Report) {
  live decision = calls.deciding_on(report)
  var is_asking = false

  <button on.click={@is_asking = true}><Icon name={icons.strikethrough}/>"Strike out"</button>
  if @is_asking {
    <dialog.Dialog aria-label="Strike out this visit?" on.close={@is_asking = false}>
      <form on.submit={await Server.corrections.strike_out(id, @decision.seen, form)}>
        <h2>"Strike out this visit?"</h2>
        <p>
          "It will stay in the log with your name and reason, but won't count. This can't be undone."
        </p>
        <Field label="Reason" name="reason" required autocomplete="off"/>
        <footer>
          <button type="button" on.click={@is_asking = false}>"Cancel"</button>
          <button class="danger">"Strike it out"</button>
        </footer>
      </form>
    </dialog.Dialog>
  }
}
