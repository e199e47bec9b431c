// A follow-up is one seller's job of finding out why a buyer has gone quiet. The owner opens it,
// and it ends when the buyer orders, when they're marked lost, or when the owner calls it off.
import calls
import time { Date }
import server/backend { Staff, Tx }
import ../share/rhythm { min_orders }
import ./access
import ./account
import ./calendar
import ./order_days { last_order }
import ./standing { current_loss, is_back, is_flagged, latest_closed_id }
import ./state { ClosedFollowUp, Ending, FollowUp, State }

// The owner's screen may be out of date, so this works out afresh whether the buyer is flagged.
export mutation assign(staff: Staff, edit db: State, edit tx: Tx, buyer_id: Text, seller_id: Text) {
  claim succeeds
    == ((old db).buyers.has(buyer_id)
      and can_sign_in(old tx, seller_id)
      and not (old db).open_follow_ups.has(buyer_id)
      and is_flagged(old db, buyer_id, calendar.farm_date(old tx.now)))
  claim if succeeds { db.open_follow_ups.row(buyer_id)?.seller_id == seller_id }

  name = access.buyer_for_owner(db, staff, buyer_id).details.name
  check_can_sign_in(tx, seller_id)
  if db.open_follow_ups.get(buyer_id) is some(open) {
    fail calls.invalid("{name} has already been assigned to {account.name_of(db, open.seller_id)}.")
  }

  today = calendar.farm_date(tx.now)
  if not is_flagged(db, buyer_id, today) {
    fail calls.invalid("{name} {why_not_flagged(db, buyer_id)}")
  }

  id = tx.new_id()
  if db.closed_follow_ups.has((buyer_id, id)) { panic("a new id has never been used") }
  follow_up = FollowUp {
    id,
    seller_id,
    opened_on: today,
    last_order: last_order(db, buyer_id) else panic("a flagged buyer has ordered"),
  }

  db.open_follow_ups.insert(buyer_id, follow_up)
}

fn why_not_flagged(db: State, buyer_id: Str) -> Literal {
  if not has_enough_orders(db, buyer_id) {
    "has fewer than three orders, so they have no rhythm to fall behind."
  } else if current_loss(db, buyer_id) is not none {
    "has been marked lost."
  } else {
    "isn't beyond their usual gap any more."
  }
}

export mutation hand_over(
  _: Staff,
  edit db: State,
  edit tx: Tx,
  buyer_id: Text,
  id: Text,
  seller_id: Text,
) {
  claim succeeds
    == ((old db).open_follow_ups.row(buyer_id)?.id == id and can_sign_in(old tx, seller_id))
  claim if succeeds { db.open_follow_ups.row(buyer_id)?.seller_id == seller_id }

  follow_up = still_open(db, buyer_id, id)
  check_can_sign_in(tx, seller_id)
  db.open_follow_ups.put(buyer_id, FollowUp { ..follow_up, seller_id })
}

export mutation call_off(_: Staff, edit db: State, buyer_id: Text, id: Text) {
  _ = still_open(db, buyer_id, id)
  db.open_follow_ups.remove(buyer_id)
}

// Returns the follow-up that someone saw on their screen, or else tells them what became of it.
pub fn still_open(db: State, buyer_id: Str, id: Str) -> FollowUp {
  if db.open_follow_ups.get(buyer_id) is some(open) and open.id == id { return open }
  closed = db.closed_follow_ups.get((buyer_id, id))
    else fail calls.invalid("That follow-up has been called off.")
  who = account.name_of(db, closed.closed_by)
  fail calls.invalid(match closed.ending {
    :ordered => "{who} has entered an order from them, which closed this follow-up."
    :lost => "{who} has already marked them lost."
  })
}

pub fn close(
  edit db: State,
  tx: Tx,
  buyer_id: Str,
  follow_up: FollowUp,
  ending: Ending,
  order: Date?,
) {
  closed_on = calendar.farm_date(tx.now)
  closed = ClosedFollowUp { follow_up, ending, closed_on, closed_by: tx.user_id, order }
  db.open_follow_ups.remove(buyer_id)
  db.closed_follow_ups.insert((buyer_id, follow_up.id), closed)
}

// Opens the buyer's latest follow-up again, if it has that ending and they haven't ordered again.
// Returns whether it did.
pub fn reopen_latest(edit db: State, buyer_id: Str, ending: Ending) -> Bool {
  id = latest_closed_id(db, buyer_id) else return false
  closed = db.closed_follow_ups.get((buyer_id, id)) else return false
  last = last_order(db, buyer_id) else return false
  if closed.ending != ending or is_back(db, buyer_id, closed) { return false }
  if db.open_follow_ups.has(buyer_id) or not has_enough_orders(db, buyer_id) { return false }

  db.closed_follow_ups.remove((buyer_id, id))
  db.open_follow_ups.insert(buyer_id, FollowUp { ..closed.follow_up, id, last_order: last })
  true
}

fn has_enough_orders(db: State, buyer_id: Str) -> Bool {
  db.orders.count_under(buyer_id) >= min_orders
}

fn check_can_sign_in(tx: Tx, seller_id: Str) {
  if tx.members.get(seller_id) is not some(member) or member.disabled or member.invited {
    fail calls.invalid("That person can't sign in, so choose someone else.")
  }
}

spec fn can_sign_in(tx: Tx, user_id: Str) -> Bool {
  tx.members.get(user_id) is some(member) and not member.disabled and not member.invited
}
