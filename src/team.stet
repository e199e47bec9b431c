// What everyone may know about their colleagues, and the names that tell them apart. Email
// addresses are for the owner, in people.stet.
import calls
import server/backend { User }
import ../share/buyer_details { name_key }
import ./account
import ./state { database, State, UserName }

pub data Colleague { key id: Text, name: Text, open_count: Int }

// The people who can sign in, and so can be given a follow-up.
export query active(_user: User) -> List<Colleague> {
  db = database.state()
  present = database.members().list().items.filter(it => not it.disabled and not it.invited)
  colleagues = present.map(member => Colleague {
    id: member.id,
    name: account.name_of(db, member.id),
    open_count: account.open_count(db, member.id),
  })

  colleagues.sorted_by(colleague => colleague.name[..])
}

// Anyone can respell their own name, even if an earlier release let a colleague take it too.
pub fn set_name(edit db: State, id: Str, name: UserName) {
  claim succeeds
    == (has_name(old db, id, name) or every other: Text { not has_name(old db, other, name) })
  claim if succeeds {
    db.names.row(id) == name and db.names.differs_only_at(old db.names, id)
  }

  is_own = db.names.get(id) is some(own) and name_key(own) == name_key(name)
  if not is_own and is_taken(db, name) { fail calls.invalid("That name is taken.") }
  db.names.put(id, name)
}

// Gives the first of "Owner", "Owner 2", "Owner 3" and so on that nobody has.
pub fn free_name_for_owner(db: State) -> UserName {
  claim every id: Text { not has_name(db, id, result) }

  var name: UserName = "Owner", number = 1
  while is_taken(db, name) {
    number += 1
    name = "Owner {number}"
  }

  name
}

// People who are invited or disabled have names too.
fn is_taken(db: State, name: Str) -> Bool {
  claim result == any id: Text { has_name(db, id, name) }

  everyone = db.names.all().to_list()
  prove every (id, theirs) in everyone { db.names.row(id) == theirs }
  everyone.any(((_, theirs)) => name_key(theirs) == name_key(name))
}

spec fn has_name(db: State, id: Str, name: Str) -> Bool {
  db.names.row(id) is some(theirs) and name_key(theirs) == name_key(name)
}
