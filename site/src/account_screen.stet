// A user's own account.
import editing { Draft }
import widgets/toasts
import ../../src/account { UserName }
import ./layout { Field }
import ./shell { Shell }

view AccountScreen() at "/account" in Shell {
  live me = await Server.account.me()
  live wants_email = await Server.account.wants_email()

  <title>"Your account"</title>
  <h1>"Your account"</h1>
  <section class="setting">
    <hgroup><h2>"Name"</h2><p>"Everyone in the ring sees this."</p></hgroup>
    <NameForm name={@me.name}/>
  </section>
  <section class="setting">
    <hgroup>
      <h2>"Email"</h2>
      <p>
        "One on Monday morning, and one when your neighbors change. They never quote a promise."
      </p>
    </hgroup>
    <label>
      <input
        type="checkbox"
        role="switch"
        checked={@wants_email}
        on.change={await Server.account.set_wants_email(checked)}
      />
      "Send me emails"
    </label>
  </section>
  <section class="setting"><h2>"Password"</h2><PasswordForm/></section>
}

view NameForm(name: UserName) {
  var draft = Draft.of(name)

  <form
    class="row"
    edits={edit @draft}
    key={1}
    on.submit={
      await Server.account.rename(form)
      toasts.show("Your name is saved.", kind: :success)
    }
  >
    <div><input aria-label="Your name" value={edit @draft} required autocomplete="name"/></div>
    <button>"Save name"</button>
  </form>
}

view PasswordForm() {
  var is_changed = false

  <form
    on.submit={
      @is_changed = false
      await Server.account.change_password(form)
      form.reset()
      @is_changed = true
    }
  >
    <Field
      label="Current password"
      name="old_password"
      type="password"
      required
      autocomplete="current-password"
    />
    <Field
      label="New password"
      name="new_password"
      type="password"
      required
      autocomplete="new-password"
    />
    <button>"Change password"</button>
    <p role="status">
      if @is_changed { "Your password has been changed." }
    </p>
  </form>
}
