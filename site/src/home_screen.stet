// The first screen, where a player hosts a gig, joins one, or goes back to one.
import calls
import ../../src/account
import ../../src/hosting
import ../../src/my_gigs
import ./gig_lists { OpenGigs, PastGigs }
import ./layout { Layout }
import ./own_record { OwnRecord }
import ./pieces { go_to_gig }
import ./poster { Poster }

view HomeScreen() at "/" in Layout {
  live name = await Server.account.my_name()
  live listings = await Server.my_gigs.list()
  live record = await Server.my_gigs.record()

  task live { await Server.follow_changes() }

  <h1>"Hey, {@name}"</h1>
  <Poster/>
  <div class="columns">
    <div class="card stack">
      <hgroup>
        <h2>"Start something"</h2>
        <p>"Line up your friends, or practice with a couple of roadies."</p>
      </hgroup>
      <button class="primary" on.click={go_to_gig(await Server.hosting.host())}>
        "Host a gig"
      </button>
    </div>
    <div class="card stack">
      <hgroup><h2>"Got a code?"</h2><p>"It's on your host's screen."</p></hgroup>
      <form class="row" on.submit={find_gig(form)}>
        <div>
          <input
            name="code"
            aria-label="Gig code"
            placeholder="Gig code"
            required
            autocomplete="off"
            autocapitalize="characters"
            data-never-store=""
          />
        </div>
        <button>"Find the gig"</button>
      </form>
    </div>
  </div>
  <OpenGigs listings={@listings}/>
  <OwnRecord record={@record}/>
  <PastGigs listings={@listings}/>
}

// People add spaces, dashes and full stops, and some of those can't go in an address.
fn find_gig(code: Text) {
  var cleaned = ""
  for character in code.upper_ascii().chars {
    if character is 'A'..='Z' | '0'..='9' { cleaned.push_char(character) }
  }

  if cleaned.is_empty() {
    fail calls.invalid("Enter the code's letters and numbers.", field: "code")
  }

  go_to_gig(cleaned)
}
