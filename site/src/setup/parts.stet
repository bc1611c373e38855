// The pieces that each part of the setup is made of.
import calls { Seen }
import icons { Icon }
import widgets/dialog

// A list of what's there already, beside the form that adds to it.
pub view Part(is_empty: Bool, empty: Str, rows: view(), adding: view()) {
  <div class="setup-part">
    if is_empty {
      <p class="empty">{empty}</p>
    } else {
      <ul class="list">rows()</ul>
    }
    <div class="card stack">adding()</div>
  </div>
}

// Whether a row's editor is open. The row opens it, and the editor closes itself.
pub helper row_editor() {
  var is_shown = false
  pub live is_open = @is_shown

  pub fn open() { @is_shown = true }
  pub fn close() { @is_shown = false }
}

// `on.remove` is only called once the person has said that they're sure. It's given `listed` as
// they saw it.
pub view Row<T: Copy + Owned + Equal>(
  listed: T,
  name: Str,
  detail: Str,
  on.remove: Seen<T>,
  editor: view(row_editor),
) {
  live decision = calls.deciding_on(listed)
  live editing = row_editor()

  <li tabindex="-1">
    <div>
      <strong>{name}</strong>
      if not detail.is_empty() { <small>{detail}</small> }
    </div>
    <button class="ghost small" aria-label="Edit {name}" on.click={@editing.open()}>
      <Icon name={icons.pencil}/>
      "Edit"
    </button>
    <button
      class="ghost small icon"
      aria-label="Remove {name}"
      data-tip="Remove"
      on.click={
        if await dialog.confirm("Remove {name}?", accept: "Remove", is_destructive: true) {
          await on.remove(@decision.seen)
        }
      }
    >
      <Icon name={icons.trash_2}/>
    </button>
    if @editing.is_open { editor(@editing) }
  </li>
}

pub view SaveOrCancel(on.cancel) {
  <footer>
    <button type="button" on.click={on.cancel()}>"Cancel"</button>
    <button class="primary">"Save"</button>
  </footer>
}
