// What has happened with one buyer, as a single list.
import time { Date }
import server/backend { User }
import ./access
import ./account
import ./state { State }
import ../share/terms { CallResult }

pub type Event = order | call(CallResult)

// `who` is the name of whoever entered it.
pub data Entry { key id: Text, day: Date, event: Event, who: Text, note: Text, may_remove: Bool }

pub data History { entries: List<Entry>, has_more: Bool }

// Gives the newest `count` entries.
export query newest(user: User, db: State, buyer_id: Text, count: Size) -> History {
  _ = access.buyer(db, user, buyer_id)

  // The sort is stable, so a day's entries stay in the order in which one leads to the next.
  var entries = call_entries(db, user, buyer_id) + order_entries(db, user, buyer_id)
  entries.sort_by(entry => entry.day.day_number())
  entries.reverse()
  has_more = entries.size > count
  entries.truncate(count)
  History { entries, has_more }
}

fn order_entries(db: State, user: User, buyer_id: Str) -> List<Entry> {
  is_followed_up = db.open_follow_ups.has(buyer_id)
  db.orders.all().under(buyer_id).map(row => {
    (day, order) = (row.key().1, row.value())
    Entry {
      id: "order {day}",
      day,
      event: :order,
      who: account.name_of(db, order.entered_by),
      note: order.note,
      may_remove: not is_followed_up and access.may_remove(user.id, user.role, order.entered_by),
    }
  })
}

fn call_entries(db: State, user: User, buyer_id: Str) -> List<Entry> {
  db.check_ins.all().under(buyer_id).map(row => {
    ((_, day, id), call) = (row.key(), row.value())
    Entry {
      id,
      day,
      event: :call(call.outcome),
      who: account.name_of(db, call.entered_by),
      note: call.note,
      may_remove: access.may_remove(user.id, user.role, call.entered_by),
    }
  })
}
