// Marking a buyer lost, and taking that back.
import calls
import time { Date }
import server/backend { Staff, Tx, User }
import server/private_rows { Private }
import ../share/buyer_details { Note }
import ../share/terms { LossReason }
import ./access
import ./account
import ./follow_ups
import ./roles
import ./standing
import ./state { Explanation, State }

pub data Why { reason: LossReason, note: Text }

// `id` is the follow-up's. `why` is none for someone who may not read it.
pub data Loss { id: Text, day: Date, who: Text, why: Why? }

// Gives none unless the buyer is lost now.
export query current(user: User, db: State, buyer_id: Text) -> Loss? {
  _ = access.buyer(db, user, buyer_id)
  closed = try standing.current_loss(db, buyer_id)
  Loss {
    id: closed.follow_up.id,
    day: closed.closed_on,
    who: account.name_of(db, closed.closed_by),
    why: why(db, user, buyer_id, closed.follow_up.id),
  }
}

pub fn why(db: State, user: User, buyer_id: Str, id: Str) -> Why? {
  access.explanation(db, user, buyer_id, id).map(it => Why { reason: it.reason, note: it.note })
}

// `id` is the follow-up that the person was looking at, which an order may have closed since.
export mutation mark_lost(
  user: User,
  edit db: State,
  edit tx: Tx,
  buyer_id: Text,
  id: Text,
  reason: LossReason,
  note: Note,
) {
  claim succeeds
    == ((old db).buyers.has(buyer_id)
      and (old db).open_follow_ups.row(buyer_id) is some(open)
      and open.id == id
      and (open.seller_id == old tx.user_id or roles.is_owner(old tx.role))
      and (reason is not :other or not note.is_blank()))
  claim if succeeds {
    db.closed_follow_ups.row((buyer_id, id))?.ending == :lost
      and db.explanations.row((buyer_id, id)) == Private(tx.user_id, Explanation { reason, note })
  }

  _ = access.buyer(db, user, buyer_id)
  follow_up = follow_ups.still_open(db, buyer_id, id)
  access.check_may_mark_lost(db, tx, follow_up)
  if reason is :other and note.is_blank() {
    fail calls.invalid("Say in a few words what happened.", field: "note")
  }

  follow_ups.close(edit db, tx, buyer_id, follow_up, :lost, none)
  db.explanations.insert((buyer_id, id), Private(tx.user_id, Explanation { reason, note }))
}

// This is for a mistake, or for another try. The follow-up goes back to the seller who had it.
export mutation reopen(staff: Staff, edit db: State, buyer_id: Text, id: Text) {
  _ = access.buyer_for_owner(db, staff, buyer_id)
  if standing.current_loss(db, buyer_id) is none or standing.latest_closed_id(db, buyer_id) != id {
    fail calls.invalid("They aren't marked lost any more.")
  }

  if not follow_ups.reopen_latest(edit db, buyer_id, :lost) {
    fail calls.invalid("They have fewer than three orders now, so they can't be followed up.")
  }

  db.explanations.remove((buyer_id, id))
}
