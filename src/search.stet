// Searching the notes in every buyer's history.
import time { Date }
import server/backend { User }
import server/store
import ./access
import ./account
import ./history { Event }
import ./losses { Why }
import ./name_order
import ./state { State }
import ./wanted { LengthProblem, has_all }

const max_listed = 50

// A call has its own id, and a loss has its follow-up's.
pub type Source = order | call(id: Text) | loss(id: Text)

// Says which entry of which buyer's history is meant.
pub data Place { buyer_id: Text, day: Date, source: Source }

// `who` is the name of whoever entered it.
pub data Hit { key place: Place, buyer: Text, event: Event, who: Text, note: Text }

// `count` includes the matches that aren't listed.
pub type Answer = found(count: Int, hits: List<Hit>) | not_searched(LengthProblem)

// Why buyers were lost, as far as one person may read that. The keys are those of the follow-ups.
type Reasons = Map<(Text, Text), Why>

export query notes(user: User, db: State, typed: Text) -> Answer {
  if wanted.length_problem(typed) is some(problem) { return :not_searched(problem) }

  // The rest of the search is given only these reasons, so no other can change even its count.
  // The copy shares the tables' rows, so it's cheap.
  book = State { ..copy db, explanations: store.Table() }
  find(book, user, reasons_for(db, user), wanted.words_of(typed))
}

fn reasons_for(db: State, user: User) -> Reasons {
  readable(db.closed_follow_ups.all().keys().map(key => (key, losses.why(db, user, key.0, key.1))))
}

fn readable(asked: [((Text, Text), Why?)]) -> Reasons {
  var reasons = Reasons()
  for (key, why) in asked {
    if why is some(known) { reasons[key] = known }
  }

  reasons
}

fn find(db: State, user: User, reasons: Reasons, words: [Text]) -> Answer {
  var buyers = access.buyers(db, user)
  buyers.sort_by(((_, buyer)) => name_order.key(buyer.details.name))

  // The sort is stable, so it keeps the order of the buyers and of each one's entries.
  var places = buyers.flat_map(((id, _)) => matches_of(db, reasons, id, words))
  places.sort_by_int(place => -place.day.day_number())
  count = places.size
  places.truncate(max_listed)
  :found(count, places.map(place => describe(db, reasons, place)))
}

// A day's entries are in the same order as in history.stet.
fn matches_of(db: State, reasons: Reasons, buyer_id: Str, words: [Text]) -> List<Place> {
  var places = List<Place>()
  for row in db.orders.all().under(buyer_id).reversed() {
    if row.read(order => has_all(order.note, words)) {
      places.push(Place { buyer_id, day: row.key().1, source: :order })
    }
  }

  for row in db.closed_follow_ups.all().under(buyer_id).reversed() {
    id = row.key().1
    if reasons.get((buyer_id, id)) is some(why) and has_all(why.note, words) {
      places.push(Place { buyer_id, day: row.value().closed_on, source: :loss(id) })
    }
  }

  for row in db.check_ins.all().under(buyer_id).reversed() {
    if row.read(call => has_all(call.note, words)) {
      (_, day, id) = row.key()
      places.push(Place { buyer_id, day, source: :call(id) })
    }
  }

  places
}

fn describe(db: State, reasons: Reasons, place: Place) -> Hit {
  Place { buyer_id, day, source } = place
  (event, entered_by, note): (Event, Text, Text) = match source {
    :order => {
      order = db.orders.get((buyer_id, day)) else panic("it was just found")
      (:order, order.entered_by, order.note)
    }
    :call(id) => {
      call = db.check_ins.get((buyer_id, day, id)) else panic("it was just found")
      (:call(call.outcome), call.entered_by, call.note)
    }
    :loss(id) => {
      closed = db.closed_follow_ups.get((buyer_id, id)) else panic("it was just found")
      why = reasons.get((buyer_id, id)) else panic("it was just found")
      (:lost(why.reason), closed.closed_by, why.note)
    }
  }

  buyer = db.buyers.get(buyer_id) else panic("it was just found")
  Hit { place, buyer: buyer.details.name, event, who: account.name_of(db, entered_by), note }
}
