// Starting a gig, either afresh or as an encore.
import calls
import server/backend { After, Tx, User }
import ./access
import ./gig { Gig }
import ./state { State }

// A code gets read aloud, so it has nothing that looks like something else. With no vowels, it
// can't spell anything either.
const code_characters = "BCDFGHJKMNPQRSTVWXZ3456789"
const code_size = 6

fn random_code() -> Text {
  var code = ""
  for _ in 0..code_size {
    code.push_char(Char(code_characters[Random.below(code_characters.size)]))
  }

  code
}

// Returns the new gig's code.
export mutation host(_user: User) -> After<NewGig, Text> { After(NewGig { code: random_code() }) }

data NewGig { code: Text }

NewGig is backend.Change {
  fn save(self, user: User, edit db: State, edit tx: Tx) -> Text {
    add_gig(edit db, @code, Gig(db.fan(user.id), tx.now))
    @code
  }
}

// Gigs are kept for good, so with no limit, one account could soon fill the server.
const max_gigs_per_day = 100

fn add_gig(edit db: State, code: Str, take gig: Gig) {
  if db.hosted_in_last_day(gig.host_id, gig.created) >= max_gigs_per_day {
    fail calls.invalid("You've hosted {max_gigs_per_day} gigs in the last day. Try again later.")
  }

  if db.gigs.has(code) {
    fail calls.invalid("That gig drew a code that's in use. Try again.")
  }

  db.gigs.insert(code, gig)
}

// The first of a crew to ask for an encore hosts it, and the rest join that one. Returns its code.
export mutation encore(_user: User, code: Text) -> After<Encore, Text> {
  After(Encore { code, new_code: random_code() })
}

data Encore { code: Text, new_code: Text }

Encore is backend.Change {
  fn save(self, user: User, edit db: State, edit tx: Tx) -> Text {
    ended = access.ended_gig(db, user, @code)
    if ended.encore_code is some(code) and db.gigs.has(code) {
      var next = access.invited_gig(db, code)
      next.admit(db.fan(user.id))
      db.gigs.put(code, next)
      return code
    }

    add_gig(edit db, @new_code, ended.encore(db.fan(user.id), tx.now))
    db.gigs.put(@code, Gig { ..ended, encore_code: @new_code })
    @new_code
  }
}
