// What the server saves, and the rules that every change to it has to follow.
import server/members
import server/private_rows { Private }
import server/saved_state
import server/store
import ./gig { Gig }
import ./ride { Ride }

pub type Nickname = Text
  where not it.is_blank() and it.char_count() <= 16, "Enter a nickname of up to 16 characters."

pub type State {
  pub names: store.Table<Text, Nickname> = store.Table(),  // by user id
  pub gigs: store.Table<Text, Gig> = store.Table(),        // by code

  // By code, which is also a ride's owner. Only access.stet and the rules can look inside one.
  pub rides: store.Table<Text, Private<Ride>> = store.Table(),
}

pub State is store.Tables

pub fn State.name_of(self, user_id: Str) -> Text {
  @names.get(user_id) else panic("signing up saves a name")
}

pub const database = saved_state.Database<State>.new()

pub const store_options: saved_state.Options = saved_state.Options {
  members: members.Options { token_transport: :cookie, names: :words },
}

pub State is saved_state.Stored {
  keeps_members = true

  fn rules(before: State, after: State, edit tx: saved_state.Tx) {
    State { names, gigs, rides: _ } = after

    only_own_name = names.all_changes(before.names, (id, _, _) => id == tx.user_id)
    tx.guard_rule("nobody sets someone else's name", only_own_name)

    hosts_own = gigs.all_new_values(before.gigs, gig => gig.host_id, id => id == tx.user_id)
    tx.guard_rule("nobody makes someone else a host", hosts_own)
  }
}
