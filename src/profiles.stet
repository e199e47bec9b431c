// What the screens show about a buyer: their details, their rhythm, and what's being done about it.
import time { Date }
import server/backend { User }
import ../share/buyer_details { Details }
import ../share/terms { CallResult }
import ./account
import ./standing { Standing, standing_of }
import ./state { Buyer, State }
import ./access
import ./order_days

// `seller` is their name.
pub data OpenFollowUp {
  id: Text,
  seller_id: Text,
  seller: Text,
  opened_on: Date,
  may_mark_lost: Bool,
}

pub data LastCall { day: Date, outcome: CallResult, who: Text, note: Text }

pub data Profile {
  key id: Text,
  details: Details,
  standing: Standing,
  follow_up: OpenFollowUp?,
  last_call: LastCall?,
}

pub fn profile_of(db: State, user: User, id: Str, buyer: Buyer, today: Date) -> Profile {
  claim result.id == id and result.details == buyer.details
  claim result.standing == standing_of(db, id, today)

  follow_up = db.open_follow_ups.get(id).map(open => OpenFollowUp {
    id: open.id,
    seller_id: open.seller_id,
    seller: account.name_of(db, open.seller_id),
    opened_on: open.opened_on,
    may_mark_lost: access.may_mark_lost(user.id, user.role, open),
  })

  Profile {
    id,
    details: buyer.details,
    standing: standing_of(db, id, today),
    follow_up,
    last_call: call_since_last_order(db, id),
  }
}

fn call_since_last_order(db: State, id: Str) -> LastCall? {
  ((_, day, _), call) = try db.check_ins.all().under(id).reversed().limit(1).to_list().first()
  if order_days.last_order(db, id) is some(ordered_on) and day <= ordered_on { return none }
  LastCall {
    day,
    outcome: call.outcome,
    who: account.name_of(db, call.entered_by),
    note: call.note,
  }
}
