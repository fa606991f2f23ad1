// Having a roadie cover for someone.
import ../../src/covering
import ../../src/gigs { Bill }

// This takes the place of the hand.
pub view Covered(code: Str, may_return: Bool) {
  <hgroup>
    <h2>"A roadie is covering for you"</h2>
    <p>"It plays from your hand until you're back."</p>
  </hgroup>
  if may_return {
    <button class="primary" on.click={await Server.covering.set_away(code, false)}>
      "Take my place back"
    </button>
  } else {
    <p class="alert">"You can come back as soon as this lift holds or drops."</p>
  }
}

pub view StepAway(code: Str) {
  <button class="small end" on.click={await Server.covering.set_away(code, true)}>
    "Have a roadie cover for me"
  </button>
}

pub view Stragglers(bill: Bill) {
  live seats = Server.covering.stragglers(bill.code)

  for seat in @seats else [] {
    name = bill.line[seat].name
    <div class="alert warning row">
      <p>"{name} has kept you waiting for over a minute."</p>
      <button
        class="small end"
        aria-label="Send a roadie to {name}"
        on.click={await Server.covering.send_roadie(bill.code, seat)}
      >
        "Send a roadie"
      </button>
    </div>
  }
}
