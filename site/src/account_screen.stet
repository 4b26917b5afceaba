// A user's own account.
import ../../src/account
import ./layout { Field }
import ./shell { Shell }

view AccountScreen() at "/account" in Shell {
  live wants_email = await Server.account.wants_email()

  <title>"Your account"</title>
  <h1>"Your account"</h1>
  <section class="setting">
    <hgroup>
      <h2>"Email"</h2>
      <p>
        "One on Monday morning, and one when your neighbors change. They never quote a promise."
      </p>
    </hgroup>
    <label>
      <input
        type="checkbox"
        role="switch"
        checked={@wants_email}
        on.change={await Server.account.set_wants_email(checked)}
      />
      "Send me emails"
    </label>
  </section>
  <section class="setting"><h2>"Password"</h2><PasswordForm/></section>
}

view PasswordForm() {
  var is_changed = false

  <form
    on.submit={
      @is_changed = false
      await Server.account.change_password(form)
      form.reset()
      @is_changed = true
    }
  >
    <Field
      label="Current password"
      name="old_password"
      type="password"
      required
      autocomplete="current-password"
    />
    <Field
      label="New password"
      name="new_password"
      type="password"
      required
      autocomplete="new-password"
    />
    <button>"Change password"</button>
    <p role="status">
      if @is_changed { "Your password has been changed." }
    </p>
  </form>
}
