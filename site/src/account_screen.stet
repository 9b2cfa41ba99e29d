// A user's own account.
import ../../src/account
import ./layout { Field, Shell }

view AccountScreen() at "/account" in Shell {
  live email = await Server.account.own_email()
  var is_changed = false

  <title>"Your account"</title>
  <h1>"Your account"</h1>
  <form
    class="card narrow-form"
    on.submit={
      @is_changed = false
      await Server.account.change_password(form)
      form.reset()
      @is_changed = true
    }
  >
    <Field
      label="Current password"
      name="old_password"
      type="password"
      required
      autocomplete="current-password"
    />
    <Field
      label="New password"
      name="new_password"
      type="password"
      required
      autocomplete="new-password"
    />
    <button class="primary">"Change password"</button>
    <p role="status">
      if @is_changed { "Your password has been changed." }
    </p>
  </form>
  <EmailForm email={@email}/>
}

// The server first answers by mailing a code. The form is then sent again with that.
view EmailForm(email: Str) {
  var needs_code = false
  var is_changed = false

  fn send(new_email: Text, password: Text, code: Text?) {
    @is_changed = false
    await Server.account.change_email(new_email, password, code)
    @needs_code = code is none
    @is_changed = code is not none
  }

  <form
    class="card narrow-form"
    on.submit={
      await send(form)
      if @is_changed { form.reset() }
    }
  >
    <p>
      "Your email address is "
      <strong id="email">{email}</strong>
      ". If you change it, you keep your meetings and any seat."
    </p>
    <Field
      label="New email"
      name="new_email"
      type="email"
      required
      readonly={@needs_code}
      autocomplete="email"
    />
    <Field
      label="Your password"
      name="password"
      type="password"
      required
      autocomplete="current-password"
    />
    <fieldset name="code">
      if @needs_code {
        <p role="status">"We've emailed a code to the new address."</p>
        <Field label="Code" name="code" required autocomplete="one-time-code" autofocus/>
      }
    </fieldset>
    if @needs_code {
      <div class="row">
        <button type="button" on.click={@needs_code = false}>"Start over"</button>
        <button class="primary">"Change email"</button>
      </div>
    } else {
      <button class="primary">"Send a code"</button>
    }
    <p role="status">
      if @is_changed { "Your email address has been changed." }
    </p>
  </form>
}
