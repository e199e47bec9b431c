// Deleting a buyer who was entered by mistake, with all that the book has on them.
import calls { Seen }
import server/backend { Staff }
import ./access
import ./state { State }

// What the owner was told that they'd be deleting.
pub data AtStake { id: Text, name: Text, order_count: Int }

fn describe(db: State, id: Str, name: Str) -> AtStake {
  AtStake { id, name, order_count: db.orders.count_under(id) }
}

export query at_stake(staff: Staff, db: State, id: Text) -> AtStake {
  describe(db, id, access.buyer_for_owner(db, staff, id).details.name)
}

export mutation delete_buyer(staff: Staff, edit db: State, seen: Seen<AtStake>) {
  id = seen.value.id
  if not db.buyers.has(id) { return }
  seen.check_unchanged(describe(db, id, access.buyer_for_owner(db, staff, id).details.name))
  db.buyers.remove(id)
  db.open_follow_ups.remove(id)
  db.weeks.remove(id)
  _ = db.orders.remove_range(:under(id))
  _ = db.closures.remove_range(:under(id))
  _ = db.check_ins.remove_range(:under(id))
  _ = db.closed_follow_ups.remove_range(:under(id))
  _ = db.explanations.remove_range(:under(id))
}
