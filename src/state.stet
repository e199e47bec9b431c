// What the server saves, and the rules that every change has to follow. Rows are held in memory,
// and each change is synced to a log on disk before the reply is sent.
import server/members
import server/saved_state
import server/store
import ../share/buyer_details { name_key, Details }
import ./roles
import ./roles { Role }

pub type UserName = Text
  where not it.is_blank() and it.char_count() <= 100, "Enter a name of up to 100 characters."

pub data Buyer { details: Details }

pub data BuyerIndexes { name: store.Index<Text> }

pub BuyerIndexes is store.Indexes<Text, Buyer> {
  fn add_keys(edit self, _id: Text, buyer: Buyer) { @name.add_unique(name_key(buyer.details.name)) }
}

pub type State {
  // By user id. These are shown to colleagues, and email addresses aren't.
  pub names: store.Table<Text, UserName> = store.Table(),
  pub buyers: store.Table<Text, Buyer, store.InMemory, BuyerIndexes> = store.Table(),  // by id
}

pub State is store.Tables

pub const database = saved_state.Database<State>.new()

// People sign in with an email address that they've shown is theirs. Their session is in a cookie.
pub const store_options: saved_state.Options = saved_state.Options {
  members: members.Options {
    token_transport: :cookie,
    names: :confirmed_emails,
    top_role: Role.owner.rank(),  // so that an owner who leaves can be disabled by another
  },
}

pub State is saved_state.Stored {
  keeps_members = true
  keeps_jobs = true
  staff_role = Role.owner.rank()

  // This runs after every change. If a rule is broken, nothing is saved.
  fn rules(before: State, after: State, edit tx: saved_state.Tx) {
    State { names, buyers } = after
    is_owner = roles.is_owner(tx.role)

    only_own_name = names.all_changes(before.names, (id, _, _) => id == tx.user_id)
    tx.guard_rule("only the owner can set someone else's name", only_own_name or is_owner)

    none_deleted = buyers.all_changes(before.buyers, (_, _, buyer) => buyer is not none)
    tx.guard_rule("only the owner deletes a buyer", none_deleted or is_owner)
  }
}
