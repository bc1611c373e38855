// Asks why a visit or a finding shouldn't count.
import icons { Icon }
import widgets/dialog
import ../../../src/records { Reason }
import ../layout { Field }

pub view StrikeOutButton(noun: Str, on.strike: Reason) {
  var is_asking = false

  fn strike(reason: Reason) { await on.strike(reason) }

  <button on.click={@is_asking = true}><Icon name={icons.strikethrough}/>"Strike out"</button>
  if @is_asking {
    <dialog.Dialog aria-label="Strike out this {noun}?" on.close={@is_asking = false}>
      <form on.submit={await strike(form)}>
        <h2>"Strike out this {noun}?"</h2>
        <p>
          "It will stay in the log with your name and reason, but won't count. This can't be undone."
        </p>
        <Field label="Reason" name="reason" required autocomplete="off"/>
        <footer>
          <button type="button" on.click={@is_asking = false}>"Cancel"</button>
          <button class="danger">"Strike it out"</button>
        </footer>
      </form>
    </dialog.Dialog>
  }
}
