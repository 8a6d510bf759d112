// A user's own account.
import ../../src/account
import ./layout { Field, Shell }

view AccountScreen() at "/account" in Shell {
  live name = await Server.account.my_name()

  <title>"Your account"</title>
  <main class="flow narrow">
    <h1>"Your account"</h1>
    <NameForm name={@name}/>
    <PasswordForm/>
  </main>
}

view NameForm(name: Str) {
  var is_changed = false

  // allow(unchecked-edit): nobody else can change this name, so no save of theirs can be undone.
  <form
    class="card"
    on.submit={
      @is_changed = false
      await Server.account.change_name(form)
      form.reset()
      @is_changed = true
    }
  >
    // It isn't `required`, or an empty name would get the browser's message in place of ours.
    <Field label="Name" name="name" value={name} autocomplete="name"/>
    <button class="primary">"Change name"</button>
    <p role="status">
      if @is_changed { "Your name has been changed." }
    </p>
  </form>
}

view PasswordForm() {
  var is_changed = false

  <form
    class="card"
    on.submit={
      @is_changed = false
      await Server.account.change_password(form)
      form.reset()
      @is_changed = true
    }
  >
    <Field
      label="Current password"
      name="old_password"
      type="password"
      required
      autocomplete="current-password"
    />
    <Field
      label="New password"
      name="new_password"
      type="password"
      required
      autocomplete="new-password"
    />
    <button class="primary">"Change password"</button>
    <p role="status">
      if @is_changed { "Your password has been changed." }
    </p>
  </form>
}
