// A user's own account.
import editing { Draft }
import widgets/toasts
import ../../src/account
import ./layout { Field, Shell }

view AccountScreen() at "/account" in Shell {
  live name = await Server.account.my_name()
  var draft = Draft.of(@name)

  <title>"Your account"</title>
  <header><h1>"Your account"</h1></header>
  <div class="columns">
    <form
      class="card"
      edits={edit @draft}
      key={1}
      on.submit={
        await Server.account.rename(form)
        toasts.show("Your name has been changed.", kind: :success)
      }
    >
      <h2>"Name"</h2>
      <Field label="Your name" value={edit @draft} required autocomplete="name"/>
      <button>"Change name"</button>
    </form>
    <PasswordForm/>
  </div>
}

view PasswordForm() {
  <form
    class="card"
    on.submit={
      await Server.account.change_password(form)
      form.reset()
      toasts.show("Your password has been changed.", kind: :success)
    }
  >
    <h2>"Password"</h2>
    <Field
      label="Current password"
      name="old_password"
      type="password"
      required
      autocomplete="current-password"
    />
    <Field
      label="New password"
      name="new_password"
      type="password"
      required
      autocomplete="new-password"
    />
    <button>"Change password"</button>
  </form>
}
