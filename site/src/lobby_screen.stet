// A gig before the deal, where the host lines everyone up.
import browser { window }
import calls { Seen }
import icons { Icon }
import router
import widgets/dialog
import widgets/toasts
import ../../share/game { Surfer, Venue, max_bottles_per_drop, min_crew }
import ../../src/gigs { Bill }
import ../../src/lobby
import ../../src/playing
import ./lineup { Lineup, with_pending_moves }
import ./scene { Scene }

pub view Lobby(bill: Bill) {
  live is_host = bill.line.any(member => member.is_you and member.is_host)
  live missing = min_crew - bill.line.size

  <title>"{bill.host}'s gig"</title>
  <header>
    <hgroup>
      <h1>"{bill.host}'s gig"</h1>
      <p role="status">
        if @missing > 0 {
          "It takes three to carry a surfer, so you need {@missing} more."
        } else if @is_host {
          "Deal when everyone's here. Nobody can join after that."
        } else {
          "Waiting for {bill.host} to deal."
        }
      </p>
    </hgroup>
    if @is_host {
      <button class="ghost" on.click={await call_off(bill.code)}>"Call it off"</button>
      <button class="primary" disabled={@missing > 0} on.click={await deal(bill)}>
        "Deal the cards"
      </button>
    } else {
      <button on.click={await Server.lobby.leave(bill.code)}>"Leave the line"</button>
    }
  </header>
  <Scene bill={bill}/>
  <div class="panels">
    <Lineup bill={bill} is_host={@is_host}/>
    <div class="stack">
      <Ticket code={bill.code}/>
      <Choices bill={bill} is_host={@is_host}/>
    </div>
  </div>
}

fn deal(bill: Bill) {
  // allow(unchecked-edit): the host watches the line fill up, so each arrival is expected.
  await Server.playing.deal(Seen.of(Bill { ..bill, line: with_pending_moves(bill.line) }))
}

fn call_off(code: Text) {
  if await dialog.confirm("Call off this gig?", accept: "Yes, call it off", is_destructive: true) {
    await Server.lobby.call_off(code)
    router.push("/")
  }
}

view Ticket(code: Str) {
  fn copy_link() {
    if await Clipboard.write("{window.location.origin}/gigs/{code}") {
      toasts.show("The link is ready to paste.", kind: :success)
    } else {
      toasts.show("The link couldn't be copied. Share this page's address instead.", kind: :error)
    }
  }

  <div class="card row">
    <div>
      <small class="muted">"Friends join with this code"</small>
      <p class="gig-code">{code}</p>
    </div>
    <button class="end" on.click={await copy_link()}><Icon name={icons.link}/>"Copy link"</button>
    // A toast goes with the lobby, so that it can't lie over the hand.
    <toasts.ToastList/>
  </div>
}

view Choices(bill: Bill, is_host: Bool) {
  <div class="card stack">
    <h2>"Venue"</h2>
    <div class="choices">
      for venue in Venue.all {
        <Choice
          label={venue.label}
          detail="{venue.lift_count(bill.line.size)} lifts"
          aria-pressed={venue == bill.venue}
          disabled={not is_host}
          on.click={await Server.lobby.choose_venue(bill.code, venue)}
        />
      }
    </div>
    <h2>"Surfer"</h2>
    <div class="choices">
      for surfer in Surfer.all {
        <Choice
          label={surfer.label}
          detail={surfer.difficulty}
          aria-pressed={surfer == bill.surfer}
          disabled={not is_host}
          on.click={await Server.lobby.choose_surfer(bill.code, surfer)}
        />
      }
    </div>
    <h2>"Water"</h2>
    <div class="choices water">
      for bottles in 0..=max_bottles_per_drop {
        <Choice
          label={bottles.with_noun("bottle", "bottles")}
          detail="for each drop"
          aria-pressed={bottles == bill.bottles_per_drop}
          disabled={not is_host}
          on.click={await Server.lobby.choose_water(bill.code, bottles)}
        />
      }
    </div>
  </div>
}

view Choice(label: Str, detail: Str, ...button) {
  <button ...><strong>{label}</strong> " " <small>{detail}</small></button>
}
