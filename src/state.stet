// What the server saves, and the rules that it follows. Rows are held in memory, and each change is
// synced to a log on disk before the reply is sent.
import server/members
import server/private_rows { Private }
import server/saved_state
import server/store
import ./captains { Captain }
import ./dock { Dock }
import ./guests { Guests }
import ./roles { Role }

// A form shows the message that follows each `where`.
pub type UserName = Text
  where not it.is_blank() and it.char_count() <= 100, "Enter a name of up to 100 characters."

pub data CaptainIndexes { boat_name: store.Index<Text> }

pub CaptainIndexes is store.Indexes<Text, Captain> {
  fn add_keys(edit self, _id: Text, captain: Captain) {
    @boat_name.add_unique(captain.listing.boat_key())
  }
}

pub type State {
  // By user id. Show these to others, and not email addresses.
  pub names: store.Table<Text, UserName> = store.Table(),
  pub captains: store.Table<Text, Captain, store.InMemory, CaptainIndexes> = store.Table(),

  // This is saved whole. It has only who is at the dock now, so it doesn't grow with time.
  pub dock: Dock = Dock(),
  pub guests: store.Table<Int, Private<Guests>> = store.Table(),  // by the party's number
}

pub State is store.Tables

pub const database = saved_state.Database<State>.new()

// Users sign in with an email address that they've shown is theirs. Their session is in a cookie.
pub const store_options: saved_state.Options = saved_state.Options {
  members: members.Options {
    token_transport: :cookie,
    names: :confirmed_emails,
    // So that an admin who leaves can be removed by another.
    top_role: Role.admin.rank(),
  },
}

pub State is saved_state.Stored {
  keeps_members = true
  keeps_jobs = true
  staff_role = Role.steward.rank()  // The lowest rank for an export that takes `Staff`.

  // Almost any change can free a captain or a party. Offers are made here so that no mutation can
  // forget to.
  fn add_to_change(_before: State, edit after: State, edit tx: saved_state.Tx) {
    after.dock.make_offers(tx.now)
    for number in after.guests.all().keys() {
      if not after.dock.has_party(number) { after.guests.remove(number) }
    }
  }

  // This runs after every change, whichever mutation, job or sign-up made it. If a rule is broken,
  // nothing is saved. state.tests breaks each one on purpose.
  fn rules(before: State, after: State, edit tx: saved_state.Tx) {
    // A new table won't compile until it's listed here.
    State { names, captains, dock: _, guests: _ } = after
    is_steward = tx.role >= Role.steward.rank()

    only_own_name = names.all_changes(before.names, (member_id, _, _) => member_id == tx.user_id)
    tx.guard_rule("only a steward can set someone else's name", only_own_name or is_steward)

    only_own_listing = captains.all_changes(before.captains, (id, _, _) => {
      id == tx.user_id and tx.role == Role.captain.rank()
    })

    tx.guard_rule(
      "only its captain or a steward can change a listing",
      only_own_listing or is_steward,
    )
  }
}
