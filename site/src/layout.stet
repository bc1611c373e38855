// What goes around the screens.
import avatar { Avatar }
import drafts
import icons { Icon }
import router
import widgets/dialog
import widgets/menus
import widgets/toasts
import widgets/tooltips
import ../../src/account
import ./sign_in { SignInAgain }

// Goes around every screen, including the sign-in form.
pub view Layout(children: view()) {
  <title>"Nights the Detector Listened"</title>
  if Server.session_ended { <SignInAgain/> }

  // An invisible screen keeps its typing and its scroll position.
  <div class.signed-out={Server.session_ended}>children()</div>
  <dialog.ConfirmDialog/>
  <toasts.ToastList/>
  <tooltips.Tooltips/>

  // The last title wins, and the screen's may be private.
  if Server.session_ended { <title>"Sign in again"</title> }
}

// Goes around the screens that need an account.
pub view Shell(children: view()) in Layout {
  live name = await Server.account.my_name()
  live is_lead = await Server.account.is_lead()

  task live { await Server.follow_changes() }

  // A new day changes the figures, though nobody has saved anything.
  task follow_the_date {
    loop {
      await sleep(15m)
      Server.refresh()
    }
  }

  <div class="shell">
    <header class="dark">
      <a class="brand" href="/"><Bat/>"Nights the Detector Listened"</a>
      <nav>
        <NavLink href="/" sections={["", "turbines"]} icon={icons.moon_star} label="Calendar"/>
        <NavLink
          href="/recorders"
          sections={["recorders"]}
          icon={icons.audio_lines}
          label="Recorders"
        />
        <NavLink href="/visits" sections={["visits"]} icon={icons.notebook_pen} label="Visits"/>
        if @is_lead {
          <NavLink href="/setup" sections={["setup"]} icon={icons.settings_2} label="Setup"/>
          <NavLink href="/people" sections={["people"]} icon={icons.users} label="People"/>
        }
      </nav>
      <div class="row">
        <menus.Menu aria-label="Account menu" class="ghost">
          view label() {
            <Avatar name={@name}/>
            <span class="wide-only">{@name}</span>
          }
          <menus.MenuLink href="/account">"Your account"</menus.MenuLink>
          <menus.MenuItem on.click={Server.sign_out("/")}>"Sign out"</menus.MenuItem>
        </menus.Menu>
      </div>
    </header>
    <drafts.UnsavedDrafts/>
    children()
  </div>
}

// `sections` are the first parts of the addresses that the link stands for.
view NavLink(href: Href, sections: List<Text>, icon: icons.Drawing, label: Str) {
  live is_current = sections.has(router.segments().first() else "")

  <a href={href} aria-current={if @is_current { "page" }}>
    <Icon name={icon}/>{label}
  </a>
}

pub view Bat() {
  <svg class="bat" viewBox="0 0 48 24" aria-hidden="true">
    <path
      fill="currentColor"
      d="M24 22c-2-4-4-6-7-4-1-4-5-5-8-3-1-4-4-6-9-5 4-6 10-8 15-8 0 4 3 6 6 6V3l2 2.5h2L27 3v5c3 0 6-2 6-6 5 0 11 2 15 8-5-1-8 1-9 5-3-2-7-1-8 3-3-2-5 0-7 4z"
    />
  </svg>
}

// An input and its label. If what's typed is refused, Stet puts the reason after the label, inside
// the div.
pub view Field(label: Str, ...input) {<div><label>{label} <input .../></label></div>}
