// What happens at a gig before the cards are dealt.
import calls
import server/backend { User }
import ../share/game { BottlesPerDrop, Surfer, Venue }
import ./access
import ./gig { Gig }
import ./state { State }

export mutation join(user: User, edit db: State, code: Text) {
  var gig = access.invited_gig(db, code)
  gig.admit(db.fan(user.id))
  db.gigs.put(code, gig)
}

export mutation leave(user: User, edit db: State, code: Text) {
  var gig = access.undealt_gig(db, user, code)
  gig.remove(user.id)
  db.gigs.put(code, gig)
}

// ## For the host

fn set_up(edit db: State, user: User, code: Str, change: fn(edit Gig) fails calls.CallError) {
  var gig = access.gig_to_set_up(db, user, code)
  change(edit gig)
  db.gigs.put(code, gig)
}

export mutation choose_venue(user: User, edit db: State, code: Text, venue: Venue) {
  set_up(edit db, user, code, it => { it.venue = venue })
}

export mutation choose_surfer(user: User, edit db: State, code: Text, surfer: Surfer) {
  set_up(edit db, user, code, it => { it.surfer = surfer })
}

export mutation choose_water(user: User, edit db: State, code: Text, bottles: BottlesPerDrop) {
  set_up(edit db, user, code, it => { it.bottles_per_drop = bottles })
}

export mutation add_roadie(user: User, edit db: State, code: Text) {
  set_up(edit db, user, code, it => it.add_roadie())
}

export mutation move(user: User, edit db: State, code: Text, fan_id: Text, before_id: Text?) {
  set_up(edit db, user, code, it => it.move(fan_id, before_id))
}

// A person who is removed still has the code, so they're barred too, even if they've just left.
export mutation remove(user: User, edit db: State, code: Text, fan_id: Text) {
  // A rule in state.stet then keeps them out for good.
  claim if succeeds and db.names.has(fan_id) {
    db.gigs.row(code) is some(saved)
      and saved.barred_ids.has(fan_id)
      and every fan in saved.line { fan.id != fan_id }
  }

  is_person = db.names.has(fan_id)
  set_up(edit db, user, code, it => {
    it.remove(fan_id)
    if is_person and not it.barred_ids.has(fan_id) { it.barred_ids.push(fan_id) }
  })
}

export mutation call_off(user: User, edit db: State, code: Text) {
  _ = access.gig_to_set_up(db, user, code)
  db.gigs.remove(code)
}
