// What the screens share.
import avatar { Avatar }
import drafts
import icons { Icon }
import router
import widgets/dialog
import widgets/menus
import widgets/toasts
import ../../src/account
import ../../src/people
import ./sign_in { SignInAgain }

// Goes around every screen, including the sign-in form.
pub view Layout(children: view()) {
  <title>"My Lines on Thursday"</title>
  if Server.session_ended { <SignInAgain/> }

  // An invisible screen keeps its typing and its scroll position.
  <div class.signed-out={Server.session_ended}>children()</div>
  <dialog.ConfirmDialog/>
  <toasts.ToastList/>

  // The last title wins, and the screen's may be private.
  if Server.session_ended { <title>"Sign in again"</title> }
}

// Goes around the screens that don't need an account.
pub view Plain(children: view()) in Layout { <main class="flow narrow">children()</main> }

// Goes around the screens that need one.
pub view Shell(children: view()) in Layout {
  live me = await Server.account.me()

  // Shows what the rest of the circle does meanwhile.
  task live { await Server.follow_changes() }

  <div class="shell">
    <header>
      <a class="brand" href="/"><Icon name={icons.feather}/>"My Lines on Thursday"</a>
      <nav>
        <a href="/" aria-current={current_if("")}><Icon name={icons.bookmark}/>"My lines"</a>
        <a href="/text" aria-current={current_if("text")}><Icon name={icons.book_open}/>"Text"</a>
        <a href="/evenings" aria-current={current_if("evenings")}>
          <Icon name={icons.calendar_days}/>"Evenings"
        </a>
        if @me.is_leader {
          <a href="/people" aria-current={current_if("people")}>
            <Icon name={icons.users}/>"People"
            <WaitingCount/>
          </a>
        }
      </nav>
      <div class="row"><AccountMenu name={@me.name}/></div>
    </header>
    <main class="flow"><drafts.UnsavedDrafts/> children()</main>
  </div>
}

fn current_if(section: Str) -> Literal? {
  if (router.segments().first() else "") == section { "page" } else { none }
}

view WaitingCount() {
  live count = Server.people.waiting_count()

  if @count is some(waiting) and waiting > 0 {
    <span class="badge primary waiting" title="Waiting to be let in">"{waiting}"</span>
  }
}

view AccountMenu(name: Str) {
  <menus.Menu class="ghost" aria-label="Your account">
    view label() {
      <Avatar name={name}/>
      <span class="wide-only">{name}</span>
    }
    <menus.MenuLink href="/notes">"My notes"</menus.MenuLink>
    <menus.MenuLink href="/account">"Account"</menus.MenuLink>
    <menus.MenuItem on.click={erase_drafts_and_sign_out()}>"Sign out"</menus.MenuItem>
  </menus.Menu>
}

// For someone who asks to sign out. Their unsaved notes are erased here, since
// `erase_unsent_at_sign_out` would also erase them when a session merely expires.
pub fn erase_drafts_and_sign_out() {
  for draft in copy drafts.all { drafts.discard(draft) }

  // This waits for unfinished saves itself, and holds even if the tab is closed meanwhile.
  Server.sign_out("/")
}

// An input and its label. If what's typed is refused, Stet puts the reason after the label, inside
// the div.
pub view Field(label: Str, ...input) {<div><label>{label} <input .../></label></div>}
