// A gig has one address from start to finish, so its link is also its invitation.
import tab
import ../../src/gigs { Invitation }
import ../../src/lobby
import ./ending_screen { Ending }
import ./layout { Layout }
import ./lobby_screen { Lobby }
import ./ride_screen { RideScreen }
import ./second_press { SecondPressGuard }

view GigScreen(code: Text) at "/gigs/{code}" in Layout {
  live shown = await Server.gigs.open(code)

  task live { await Server.follow_changes() }

  // A hidden tab doesn't follow changes, but its title should still say when it's the player's
  // lift.
  task watch_while_hidden {
    run while not tab.visible and @shown is :lobby(_) | :riding(_, _, _)

    loop {
      await sleep(5s)
      Server.refresh()
    }
  }

  <SecondPressGuard/>
  match @shown {
    :invitation(invitation) => <Invited code={code} invitation={invitation}/>
    :lobby(bill) => <Lobby bill={bill}/>
    :riding(bill, sight, may_return) => <RideScreen
      bill={bill}
      sight={sight}
      may_return={may_return}
    />
    :ended(bill, sight, recap, encore) => <Ending
      bill={bill}
      sight={sight}
      recap={recap}
      encore={encore}
    />
  }
}

view Invited(code: Str, invitation: Invitation) {
  <title>"{invitation.host}'s gig"</title>
  <div class="card stack invitation">
    <h1>"{invitation.host}'s gig"</h1>
    if invitation.refusal is some(reason) {
      <p>{reason}</p>
      <a class="button" href="/">"Back to your gigs"</a>
    } else {
      <p>
        "The surfer has {invitation.crew_size.with_noun("pair", "pairs")} of hands to land on so far. Lend yours?"
      </p>
      <button class="primary" on.click={await Server.lobby.join(code)}>"Get in line"</button>
    }
  </div>
}
