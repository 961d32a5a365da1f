// A user's own account.
import editing { Draft }
import widgets/toasts
import ../../src/account { UserName }
import ../../src/reminders
import ./layout { Field, Shell }

view AccountScreen() at "/account" in Shell {
  live me = await Server.account.me()

  <title>"Your account"</title>
  <h1>"Your account"</h1>
  <div class="columns">
    <NameForm name={@me.name}/>
    <PasswordForm/>
    if @me.wants_reminders is some(is_wanted) { <Reminders is_wanted={is_wanted}/> }
  </div>
}

view NameForm(name: UserName) {
  var draft = Draft.of(name)

  <form
    class="card"
    edits={edit @draft}
    key={1}
    on.submit={
      await Server.account.rename(form)
      toasts.show("Your name has been saved.", kind: :success)
    }
  >
    <h2>"Name"</h2>
    <Field label="What the circle calls you" value={edit @draft} required/>
    <footer><button>"Save name"</button></footer>
  </form>
}

view PasswordForm() {
  var is_changed = false

  <form
    class="card"
    on.submit={
      @is_changed = false
      await Server.account.change_password(form)
      form.reset()
      @is_changed = true
    }
  >
    <h2>"Password"</h2>
    <Field
      label="Current password"
      name="old_password"
      type="password"
      required
      autocomplete="current-password"
    />
    <Field
      label="New password"
      name="new_password"
      type="password"
      required
      autocomplete="new-password"
    />
    <footer><button>"Change password"</button></footer>
    <p role="status">
      if @is_changed { "Your password has been changed." }
    </p>
  </form>
}

// The box shows what's being saved until the server replies, and goes back if that's refused.
view Reminders(is_wanted: Bool) {
  live is_checked = Server.reminders.set_wanted.pending.last()?.args.is_wanted else is_wanted

  <div class="card stack">
    <h2>"Reminders"</h2>
    <label>
      <input
        type="checkbox"
        checked={@is_checked}
        on.change={Server.reminders.set_wanted(checked)}
      />
      "Remind me before each evening"
    </label>
    <small class="muted">
      "A mail comes three days before, if you have lines to prepare or some have no reader."
    </small>
  </div>
}
