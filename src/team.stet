// What everyone may know about their colleagues. Email addresses are for the owner, in people.stet.
import server/backend { User }
import ./account
import ./state { database }

pub data Colleague { key id: Text, name: Text, open_count: Int }

// The people who can sign in, and so can be given a follow-up.
export query active(_user: User) -> List<Colleague> {
  db = database.state()
  present = database.members().list().items.filter(it => not it.disabled and not it.invited)
  colleagues = present.map(member => Colleague {
    id: member.id,
    name: account.name_of(db, member.id),
    open_count: account.open_count(db, member.id),
  })

  colleagues.sorted_by(colleague => colleague.name[..])
}
