// What the server saves, and the rules that every change to it has to follow.
import server/members
import server/private_rows { Private }
import server/saved_state
import server/store
import ./gig { Fan, Gig }
import ./ride { Ride }
import ./rules

pub type Nickname = Text
  where not it.is_blank() and it.char_count() <= 16, "Enter a nickname of up to 16 characters."

pub data GigIndexes {
  player: store.Index<(Text, Moment)>,
  host: store.Index<(Text, Moment)>,
  roadies_due: store.Due,
}

pub GigIndexes is store.Indexes<Text, Gig> {
  fn add_keys(edit self, _code: Text, gig: Gig) {
    for fan in gig.line {
      if fan.presence != :roadie { @player.add((fan.id, gig.created)) }
    }

    @host.add((gig.host_id, gig.created))
    @roadies_due.add(gig.roadies_due)
  }
}

pub type State {
  pub names: store.Table<Text, Nickname> = store.Table(),                        // by user id
  pub gigs: store.Table<Text, Gig, store.InMemory, GigIndexes> = store.Table(),  // by code

  // By code, which is also a ride's owner. Only access.stet and the rules can look inside one.
  pub rides: store.Table<Text, Private<Ride>> = store.Table(),
}

pub State is store.Tables

pub fn State.name_of(self, user_id: Str) -> Text {
  @names.get(user_id) else panic("signing up saves a name")
}

pub fn State.fan(self, user_id: Str) -> Fan { Fan { id: user_id, name: @name_of(user_id) } }

// How many of the gigs that someone hosts were started less than 24 hours ago.
pub fn State.hosted_in_last_day(self, host_id: Str, now: Moment) -> Int {
  @gigs.all_by(it => it.host).under(host_id).after((host_id, now - 24h)).count()
}

pub const database = saved_state.Database<State>.new()

pub const store_options: saved_state.Options = saved_state.Options {
  members: members.Options { token_transport: :cookie, names: :words },
}

pub State is saved_state.Stored {
  keeps_members = true

  // If a change breaks one of these, nothing is saved. Those with `keeps_rule` are also proved for
  // every mutation, and for the roadies' moves. Each is worked out in rules.stet, under its name.
  fn rules(before: State, after: State, edit tx: saved_state.Tx) {
    State { names, gigs, rides } = after

    only_own_name = tx.keeps_rule(
      "nobody sets someone else's name",
      names.all_changes(before.names, (id, _, _) => rules.only_own_name(id, tx.user_id)),
    )
    proved require only_own_name

    host_decides = tx.keeps_rule(
      "only the host sets a gig up, and deals",
      gigs.all_changes(before.gigs, (_, was, now) => rules.host_decides(was, now, tx.user_id)),
    )
    proved require host_decides

    within_limit = tx.keeps_rule(
      "nobody starts a gig who hosts 100 from the last day",
      gigs.all_changes(before.gigs, (_, was, now) => rules.within_limit(was, now, before, tx.now)),
    )
    proved require within_limit

    keeps_order = tx.keeps_rule(
      "only the host moves anyone else in the line",
      gigs.all_changes(before.gigs, (_, was, now) => rules.keeps_order(was, now, tx.user_id)),
    )
    proved require keeps_order

    same_people = tx.keeps_rule(
      "nobody else puts a person in line, renames them or makes them a roadie",
      gigs.all_changes(before.gigs, (_, was, now) => rules.same_people(was, now, tx.user_id)),
    )
    proved require same_people

    stays_barred = tx.keeps_rule(
      "someone who was removed is never in that line again",
      gigs.all_changes(before.gigs, (_, was, now) => rules.stays_barred(was, now)),
    )
    proved require stays_barred

    deal_is_final = tx.keeps_rule(
      "a gig stays as it was dealt",
      gigs.all_changes(before.gigs, (_, was, now) => rules.deal_is_final(was, now)),
    )
    proved require deal_is_final

    waits_a_minute = tx.keeps_rule(
      "nobody is covered for unasked until a lift has waited a minute",
      gigs.all_changes(
        before.gigs,
        (_, was, now) => rules.waits_a_minute(was, now, tx.user_id, tx.now),
      ),
    )
    proved require waits_a_minute

    returns_once = tx.keeps_rule(
      "nobody comes back or restarts the minute twice in one attempt",
      gigs.all_changes(before.gigs, (code, was, now) => {
        rules.returns_once(was, now, before, after, code, tx.user_id)
      }),
    )
    proved require returns_once

    keeps_roadies_turn = tx.keeps_rule(
      "nobody puts off the roadies' turn",
      gigs.all_changes(
        before.gigs,
        (_, was, now) => rules.keeps_roadies_turn(was, now, tx.user_id),
      ),
    )
    proved require keeps_roadies_turn

    stays_spent = tx.keeps_rule(
      "a spent card never returns, and the weights never change",
      rides.all_changes(before.rides, (code, was, now) => rules.stays_spent(was, now, code)),
    )
    proved require stays_spent

    tx.guard_rule(
      "a ride is dealt once, and then changes only by a player's own move",
      rides.all_changes(before.rides, (code, was, now) => {
        rules.is_fair_play(was, now, before, after, code, tx.user_id)
      }),
    )
  }
}
