// A user's own account.
import editing { Draft }
import widgets/toasts
import ../../src/account
import ../../src/profile { Profile }
import ./layout { Field, Shell }

view AccountScreen() at "/account" in Shell {
  live mine = await Server.profile.mine()

  <title>"Your account"</title>
  <header>
    <h1>"Your account"</h1>
    <button on.click={Server.sign_out("/")}>"Sign out"</button>
  </header>
  <div class="columns">
    <ProfileForm saved={@mine}/>
    <PasswordForm/>
  </div>
}

view ProfileForm(saved: Profile) {
  var draft = Draft.of(saved)

  <form
    class="card"
    edits={edit @draft}
    key={1}
    on.submit={
      await Server.profile.update(form)
      toasts.show("Your details have been saved.", kind: :success)
    }
  >
    <h2>"Your details"</h2>
    <Field label="Name" value={edit @draft.name} required autocomplete="name"/>
    <Field label="Phone (optional)" type="tel" value={edit @draft.phone} autocomplete="tel"/>
    <p class="muted">
      "Your number is shown to the people in your car and to the hike's leader, until a day after it sets off. If you lead a hike, everyone who's going sees it."
    </p>
    <button class="primary">"Save details"</button>
  </form>
}

view PasswordForm() {
  var is_changed = false

  <form
    class="card"
    on.submit={
      @is_changed = false
      await Server.account.change_password(form)
      form.reset()
      @is_changed = true
    }
  >
    <h2>"Your password"</h2>
    <Field
      label="Current password"
      name="old_password"
      type="password"
      required
      autocomplete="current-password"
    />
    <Field
      label="New password"
      name="new_password"
      type="password"
      required
      autocomplete="new-password"
    />
    <button>"Change password"</button>
    <p role="status">
      if @is_changed { "Your password has been changed." }
    </p>
  </form>
}
