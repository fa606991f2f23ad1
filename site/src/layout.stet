// What the screens share.
import icons { Icon }
import widgets/dialog
import ./sign_in { SignInAgain }
import ./welcome { HowToPlay }

// Goes around every screen. The lights are down at a gig, so it's always dark.
pub view Layout(children: view()) {
  var shows_rules = false

  <title>"Carry the Crowd Surfer"</title>
  <div class="dark">
    if Server.session_ended { <SignInAgain/> }

    // An invisible screen keeps its typing and its scroll position.
    <div class="shell" class.signed-out={Server.session_ended}>
      <header>
        <a class="brand" href="/"><Icon name={icons.hand_metal}/>"Carry the Crowd Surfer"</a>
        <div class="row end">
          <button class="ghost" on.click={@shows_rules = true}>"Rules"</button>
          <a class="button ghost icon" href="/account" aria-label="Your account">
            <Icon name={icons.user}/>
          </a>
        </div>
      </header>
      <main class="flow">children()</main>
    </div>
    if @shows_rules {
      <dialog.Dialog aria-label="How to play" on.close={@shows_rules = false}>
        // If the button had the focus, a short screen would open at the last rule.
        <div class="stack rules" tabindex="-1" autofocus>
          <HowToPlay/>
          <button class="primary" on.click={@shows_rules = false}>"Got it"</button>
        </div>
      </dialog.Dialog>
    }
    <dialog.ConfirmDialog/>
  </div>

  // The last title wins, and the screen's may be private.
  if Server.session_ended { <title>"Sign in again"</title> }
}

// An input and its label. If what's typed is refused, Stet puts the reason after the label, inside
// the div.
pub view Field(label: Str, ...input) {<div><label>{label} <input .../></label></div>}
