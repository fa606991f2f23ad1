// What happens at a gig before the cards are dealt.
import calls
import server/backend { After, Tx, User }
import ./gig { Gig }
import ./state { State }

// A code gets read aloud, so it has nothing that looks like something else. With no vowels, it
// can't spell anything either.
const code_characters = "BCDFGHJKMNPQRSTVWXZ3456789"
const code_size = 6

fn random_code() -> Text {
  var code = ""
  for _ in 0..code_size {
    code.push_char(Char(code_characters[Random.below(code_characters.size)]))
  }

  code
}

// Returns the new gig's code.
export mutation host(_user: User) -> After<NewGig, Text> { After(NewGig { code: random_code() }) }

data NewGig { code: Text }

NewGig is backend.Change {
  fn save(self, user: User, edit db: State, edit tx: Tx) -> Text {
    if db.gigs.has(@code) { fail calls.invalid("That didn't work. Please try again.") }
    db.gigs.insert(@code, Gig { host_id: user.id, created: tx.now })
    @code
  }
}
