// Signing in and signing up. Either one loads the page afresh, at the same address, so someone who
// followed a link to a gig lands there.
import calls
import ../../src/account
import ./layout { Field }

pub view SignInForm() {
  var is_new = false

  <div class="card stack sign-in">
    if @is_new {
      <h2>"Get your wristband"</h2>
      <SignUpForm/>
    } else {
      <h2>"On the guest list?"</h2>
      <form on.submit={await Server.account.sign_in(form)}>
        <Field label="Nickname" name="name" required autocomplete="username"/>
        <Field
          label="Password"
          name="password"
          type="password"
          required
          autocomplete="current-password"
        />
        <button class="primary">"Sign in"</button>
      </form>
    }
    <button on.click={@is_new = not @is_new}>
      if @is_new { "I already have an account" } else { "I'm new here" }
    </button>
  </div>
}

view SignUpForm() {
  action sign_up(name: Text, password: Text) {
    skip if running

    await Server.account.sign_up(name, password) catch error {
      if error.kind is :uncertain {
        fail calls.invalid("Your account may have been created. Try signing in.")
      }

      if error.code == "taken" {
        fail calls.invalid("That nickname is taken. If it's yours, sign in.", field: "name")
      }

      if error.code == "bad-name" {
        fail calls.invalid("That nickname won't work. Try letters and numbers.", field: "name")
      }

      fail error
    }
  }

  <form on.submit={sign_up(form)}>
    <Field label="Nickname" name="name" required autocomplete="username" autofocus/>
    <Field label="Password" name="password" type="password" required autocomplete="new-password"/>
    <small class="muted">"We don't ask for an email, so a lost password can't be reset."</small>
    <button class="primary">"Sign up"</button>
  </form>
}

// For a session that ends while a screen is open. The same member signs in with no reload.
pub view SignInAgain() {
  // Escape does nothing, since there's no screen to go back to.
  <dialog aria-label="Sign in again" class="sign-in-again" on.cancel={}>
    <SignInForm/>

    // This follows the form so that it doesn't get the focus, where a typed space would press it.
    <div class="row">
      <p>"Your session has ended."</p>
      <button class="end" on.click={Nav.reload()}>"Continue as a visitor"</button>
    </div>
  </dialog>
}
