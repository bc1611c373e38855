// The pieces that each part of the setup is made of.
import icons { Icon }
import widgets/dialog

// A list of what's there already, beside the form that adds to it.
pub view Part(is_empty: Bool, empty: Str, rows: view(), adding: view()) {
  <div class="setup-part">
    if is_empty {
      <p class="empty">{empty}</p>
    } else {
      <ul class="list">rows()</ul>
    }
    <div class="card stack">adding()</div>
  </div>
}

// `on.remove` is only called once the person has said that they're sure.
pub view Row(name: Str, detail: Str, on.edit, on.remove, children: view()) {
  <li tabindex="-1">
    <div>
      <strong>{name}</strong>
      if not detail.is_empty() { <small>{detail}</small> }
    </div>
    <button class="ghost small" aria-label="Edit {name}" on.click={on.edit()}>
      <Icon name={icons.pencil}/>
      "Edit"
    </button>
    <button
      class="ghost small icon"
      aria-label="Remove {name}"
      data-tip="Remove"
      on.click={
        if await dialog.confirm("Remove {name}?", accept: "Remove", is_destructive: true) {
          await on.remove()
        }
      }
    >
      <Icon name={icons.trash_2}/>
    </button>
    children()
  </li>
}

pub view SaveOrCancel(on.cancel) {
  <footer>
    <button type="button" on.click={on.cancel()}>"Cancel"</button>
    <button class="primary">"Save"</button>
  </footer>
}
