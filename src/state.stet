// What the server saves, and the rules that every change to it has to follow.
import server/members
import server/private_rows { Private }
import server/saved_state
import server/store
import ./gig { Fan, Gig }
import ./ride { Ride }
import ./rules

pub type Nickname = Text
  where not it.is_blank() and it.char_count() <= 16, "Enter a nickname of up to 16 characters."

pub data GigIndexes {
  player: store.Index<(Text, Moment)>,
  host: store.Index<(Text, Moment)>,
  roadies_due: store.Due,
}

pub GigIndexes is store.Indexes<Text, Gig> {
  fn add_keys(edit self, _code: Text, gig: Gig) {
    for fan in gig.line {
      if fan.presence != :roadie { @player.add((fan.id, gig.created)) }
    }

    @host.add((gig.host_id, gig.created))
    @roadies_due.add(gig.roadies_due)
  }
}

pub type State {
  pub names: store.Table<Text, Nickname> = store.Table(),                        // by user id
  pub gigs: store.Table<Text, Gig, store.InMemory, GigIndexes> = store.Table(),  // by code

  // By code, which is also a ride's owner. Only access.stet and the rules can look inside one.
  pub rides: store.Table<Text, Private<Ride>> = store.Table(),
}

pub State is store.Tables

pub fn State.name_of(self, user_id: Str) -> Text {
  @names.get(user_id) else panic("signing up saves a name")
}

pub fn State.fan(self, user_id: Str) -> Fan { Fan { id: user_id, name: @name_of(user_id) } }

// How many of the gigs that someone hosts were started less than 24 hours ago.
pub fn State.hosted_in_last_day(self, host_id: Str, now: Moment) -> Int {
  @gigs.all_by(it => it.host).under(host_id).after((host_id, now - 24h)).count()
}

// How many of a gig's attempts are finished. It has no ride until it's dealt.
fn State.attempt_count(self, code: Str, reader: private_rows.Reader) -> Int {
  stored = @rides.get(code) else return 0
  ride = stored.read(reader) else panic("a ride's owner is its code")
  ride.attempt_count()
}

pub const database = saved_state.Database<State>.new()

pub const store_options: saved_state.Options = saved_state.Options {
  members: members.Options { token_transport: :cookie, names: :words },
}

pub State is saved_state.Stored {
  keeps_members = true

  // If a change breaks one of these, nothing is saved. Those with `keeps_rule` are also proved for
  // every mutation, and for the roadies' moves.
  fn rules(before: State, after: State, edit tx: saved_state.Tx) {
    State { names, gigs, rides } = after

    only_own_name = names.all_changes(before.names, (id, _, _) => id == tx.user_id)
    kept_only_own_name = tx.keeps_rule("nobody sets someone else's name", only_own_name)
    proved require kept_only_own_name

    host_decides =
      gigs.all_changes(before.gigs, (_, was, now) => rules.host_decides(was, now, tx.user_id))
    kept_host_decides = tx.keeps_rule("only the host sets a gig up, and deals", host_decides)
    proved require kept_host_decides

    within_limit = gigs.all_changes(before.gigs, (_, was, now) => {
      gig = now else return true

      // Backdating a gig would take it out of the count.
      if was is some(old_gig) { return gig.created == old_gig.created }
      gig.created == tx.now and before.hosted_in_last_day(gig.host_id, tx.now) < 100
    })

    kept_within_limit =
      tx.keeps_rule("nobody starts a gig who hosts 100 from the last day", within_limit)
    proved require kept_within_limit

    own_place = gigs.all_changes(
      before.gigs,
      (_, was, now) => rules.leaves_others_in_line(was, now, tx.user_id),
    )
    kept_own_place = tx.keeps_rule("only the host moves anyone else in the line", own_place)
    proved require kept_own_place

    same_people = gigs.all_changes(
      before.gigs,
      (_, was, now) => rules.leaves_others_themselves(was, now, tx.user_id),
    )
    kept_same_people = tx.keeps_rule(
      "nobody else puts a person in line, renames them or makes them a roadie",
      same_people,
    )
    proved require kept_same_people

    stays_out = gigs.all_changes(before.gigs, (_, was, now) => rules.keeps_barred_out(was, now))
    kept_stays_out = tx.keeps_rule("someone who was removed is never in that line again", stays_out)
    proved require kept_stays_out

    deal_is_final = gigs.all_changes(before.gigs, (_, was, now) => rules.deal_is_final(was, now))
    kept_deal_is_final = tx.keeps_rule("a gig stays as it was dealt", deal_is_final)
    proved require kept_deal_is_final

    is_patient = gigs.all_changes(
      before.gigs,
      (_, was, now) => rules.waits_before_covering(was, now, tx.user_id, tx.now),
    )
    kept_is_patient =
      tx.keeps_rule("nobody is covered for unasked until a lift has waited a minute", is_patient)
    proved require kept_is_patient

    one_return = gigs.all_changes(before.gigs, (code, was, now) => {
      reader = private_rows.read_as(code)
      after.attempt_count(code, reader) > before.attempt_count(code, reader)
        or (rules.returns_once(was, now) and rules.restarts_minute_once(was, now, tx.user_id))
    })

    kept_one_return =
      tx.keeps_rule("nobody comes back or restarts the minute twice in one attempt", one_return)
    proved require kept_one_return

    is_prompt =
      gigs.all_changes(before.gigs, (_, was, now) => rules.keeps_roadies_turn(was, now, tx.user_id))
    kept_is_prompt = tx.keeps_rule("nobody puts off the roadies' turn", is_prompt)
    proved require kept_is_prompt

    stays_spent = rides.all_changes(before.rides, (code, stored, new_stored) => {
      reader = private_rows.read_as(code)
      was = (stored else return true).read(reader) else return false
      now = (new_stored else return false).read(reader) else return false
      was.stays_spent_in(now) and now.route == was.route
    })

    kept_stays_spent =
      tx.keeps_rule("a spent card never returns, and the weights never change", stays_spent)
    proved require kept_stays_spent

    fair_play = rides.all_changes(before.rides, (code, stored, new_stored) => {
      (gig, reader) = (gigs.get(code) else return false, private_rows.read_as(code))
      ride = (new_stored else return false).read(reader) else return false
      was = stored else return rules.is_first_deal(before.gigs.get(code), gig, ride)
      was.read(reader) is some(old_ride) and rules.is_own_move(gig, old_ride, ride, tx.user_id)
    })

    tx.guard_rule("a ride is dealt once, and then changes only by a player's own move", fair_play)
  }
}
