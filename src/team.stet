// What everyone may know about their colleagues, and the names that tell them apart. Email
// addresses are for the owner, in people.stet.
import calls
import server/backend { User }
import ../share/naming { UserName, enter_a_name, is_same_spelling, name_key, shows_something }
import ./account
import ./name_order
import ./state { database, State }

pub data Colleague { key id: Text, name: Text, open_count: Int }

// The people who can sign in, and so can be given a follow-up.
export query active(_user: User) -> List<Colleague> {
  db = database.state()
  present = database.members().list().items.filter(it => not it.disabled and not it.invited)
  colleagues = present.map(member => Colleague {
    id: member.id,
    name: account.name_of(db, member.id),
    open_count: account.open_count(db, member.id),
  })

  colleagues.sorted_by(colleague => name_order.rank_of(colleague.name))
}

// Anyone can keep their own name, even if an earlier release let it be blank or a colleague's too.
pub fn set_name(edit db: State, id: Str, name: UserName) {
  claim succeeds
    == (((old db).names.row(id) is some(own) and is_same_spelling(own, name))
      or (shows_something(name)
        and every other: Text { other == id or not has_name(old db, other, name) }))
  claim if succeeds {
    db.names.row(id) == name and db.names.differs_only_at(old db.names, id)
  }

  is_own = db.names.get(id) is some(own) and is_same_spelling(own, name)
  if not is_own {
    if not shows_something(name) { fail calls.invalid(enter_a_name) }
    if is_taken(db, name, apart_from: id) { fail calls.invalid("That name is taken.") }
  }

  db.names.put(id, name)
}

// Gives the first of "Owner", "Owner 2", "Owner 3" and so on that nobody has.
pub fn free_name_for_owner(db: State) -> UserName {
  claim shows_something(result) and every id: Text { not has_name(db, id, result) }

  var name: UserName = "Owner", number = 1
  while is_taken(db, name) {
    invariant shows_something(name)

    number += 1
    name = "Owner {number}"
  }

  name
}

// People who are invited or disabled have names too.
fn is_taken(db: State, name: Str, apart_from: Str? = none) -> Bool {
  claim result == any id: Text { apart_from != id and has_name(db, id, name) }

  everyone = db.names.all().to_list()
  prove every (id, theirs) in everyone { db.names.row(id) == theirs }
  everyone.any(((id, theirs)) => apart_from != id and name_key(theirs) == name_key(name))
}

spec fn has_name(db: State, id: Str, name: Str) -> Bool {
  db.names.row(id) is some(theirs) and name_key(theirs) == name_key(name)
}
