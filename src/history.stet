// What has happened with one buyer, as a single list.
import time { Date }
import server/backend { User }
import ./access
import ./account
import ./state { State }
import ../share/terms { CallResult, LossReason }
import ./losses

// A loss has no reason for someone who may not read it.
pub type Event = order | call(CallResult) | assigned(seller: Text) | lost(LossReason?)

// `who` is the name of whoever entered it.
pub data Entry {
  key id: Text,
  day: Date,
  event: Event,
  who: Text = "",
  note: Text = "",
  may_remove: Bool = false,
}

pub data History { entries: List<Entry>, has_more: Bool }

// Gives the newest `count` entries.
export query newest(user: User, db: State, buyer_id: Text, count: Size) -> History {
  _ = access.buyer(db, user, buyer_id)

  // The sort is stable, so a day's entries stay in the order in which one leads to the next.
  var entries = assignment_entries(db, buyer_id)
    + call_entries(db, user, buyer_id)
    + loss_entries(db, user, buyer_id)
    + order_entries(db, user, buyer_id)
  entries.sort_by(entry => entry.day.day_number())
  entries.reverse()
  has_more = entries.size > count
  entries.truncate(count)
  History { entries, has_more }
}

fn order_entries(db: State, user: User, buyer_id: Str) -> List<Entry> {
  is_followed_up = db.open_follow_ups.has(buyer_id)
  db.orders.all().under(buyer_id).map(row => {
    (day, order) = (row.key().1, row.value())
    Entry {
      id: "order {day}",
      day,
      event: :order,
      who: account.name_of(db, order.entered_by),
      note: order.note,
      may_remove: not is_followed_up and access.may_remove(user.id, user.role, order.entered_by),
    }
  })
}

fn call_entries(db: State, user: User, buyer_id: Str) -> List<Entry> {
  db.check_ins.all().under(buyer_id).map(row => {
    ((_, day, id), call) = (row.key(), row.value())
    Entry {
      id,
      day,
      event: :call(call.outcome),
      who: account.name_of(db, call.entered_by),
      note: call.note,
      may_remove: access.may_remove(user.id, user.role, call.entered_by),
    }
  })
}

fn assignment_entries(db: State, buyer_id: Str) -> List<Entry> {
  var all = db.closed_follow_ups.all().under(buyer_id).map(row => row.value().follow_up)
  if db.open_follow_ups.get(buyer_id) is some(open) { all.push(open) }
  all.map(follow_up => Entry {
    id: "assigned {follow_up.id}",
    day: follow_up.opened_on,
    event: :assigned(account.name_of(db, follow_up.seller_id)),
  })
}

fn loss_entries(db: State, user: User, buyer_id: Str) -> List<Entry> {
  lost = db.closed_follow_ups.all().under(buyer_id).values().filter(it => it.ending is :lost)
  lost.map(closed => {
    why = losses.why(db, user, buyer_id, closed.follow_up.id)
    Entry {
      id: "lost {closed.follow_up.id}",
      day: closed.closed_on,
      event: :lost(why?.reason),
      who: account.name_of(db, closed.closed_by),
      note: why?.note else "",
    }
  })
}
