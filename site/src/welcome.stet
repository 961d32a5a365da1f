// What people see before they're in the circle.
import icons { Icon }
import ./layout { erase_drafts_and_sign_out }
import ./sign_in { SignInForm }

pub view Welcome() {
  <div class="stack welcome">
    <Masthead/>
    <p class="muted">
      "Reserve a passage to translate aloud, and see which evening it's likely to come up."
    </p>
  </div>
  <SignInForm/>
}

pub view Waiting() {
  // The circle's own screens take this one's place as soon as they're let in.
  task live { await Server.follow_changes() }

  <div class="stack welcome">
    <Masthead/>
    <p role="status">"The circle's leader hasn't let you in yet."</p>
    <p class="muted">"Tell them that you've joined. This page will open by itself."</p>
    <button on.click={erase_drafts_and_sign_out()}>"Sign out"</button>
  </div>
}

view Masthead() {
  <Icon name={icons.feather} class="quill"/>
  <p class="motto" lang="la">"Circulus Latinus Helsingiensis"</p>
  <h1>"My Lines on Thursday"</h1>
}
