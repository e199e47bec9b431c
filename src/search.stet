// Searching the notes in every buyer's history.
import time { Date }
import server/backend { User }
import server/store
import ./access
import ./account
import ./history { Event }
import ./losses { Why }
import ./name_order
import ./state { State }
import ./wanted { LengthProblem, has_all }

const max_listed = 50

// A call has its own id, and a loss has its follow-up's.
pub type Source = order | call(id: Text) | loss(id: Text)

// Says which entry of which buyer's history is meant.
pub data Place { buyer_id: Text, day: Date, source: Source }

// `who` is the name of whoever entered it.
pub data Hit { key place: Place, buyer: Text, event: Event, who: Text, note: Text }

// `count` includes the matches that aren't listed.
pub type Answer = found(count: Int, hits: List<Hit>) | not_searched(LengthProblem)

// Why buyers were lost, as far as one person may read that. The keys are those of the follow-ups.
type Reasons = Map<(Text, Text), Why>

export query notes(user: User, db: State, typed: Text) -> Answer {
  claim succeeds and (result is :found(_, _)) == (wanted.length_problem(typed) is none)
  claim if succeeds and result is :found(count, hits) {
    is_right(db, reasons_for(db, user), wanted.words_of(typed), count, hits)
  }

  if wanted.length_problem(typed) is some(problem) { return :not_searched(problem) }

  // The rest of the search is given only these reasons, so no other can change even its count.
  // The copy shares the tables' rows, so it's cheap.
  book = State { ..copy db, explanations: store.Table() }
  find(book, user, reasons_for(db, user), wanted.words_of(typed))
}

fn reasons_for(db: State, user: User) -> Reasons {
  claim every key: (Text, Text) {
    if db.closed_follow_ups.has(key) { result.get(key) == losses.why(db, user, key.0, key.1) }
  }

  readable(db.closed_follow_ups.all().keys().map(key => (key, losses.why(db, user, key.0, key.1))))
}

fn readable(asked: [((Text, Text), Why?)]) -> Reasons {
  proved require asked.all_distinct(it => it.0)
  claim every (key, why) in asked { result.get(key) == why }

  var reasons = Reasons()
  for done, (key, why) in asked {
    invariant every i in 0..asked.size {
      reasons.get(asked[i].0) == if i < done { asked[i].1 } else { none }
    }

    if why is some(known) { reasons[key] = known }
  }

  reasons
}

fn find(db: State, user: User, reasons: Reasons, words: [Text]) -> Answer {
  claim result is :found(count, hits) and is_right(db, reasons, words, count, hits)

  // The sort is stable, so it keeps the order of the buyers and of each one's entries.
  var places = all_matches(db, user, reasons, words)
  places.sort_by_int(place => -place.day.day_number())
  hits = places[..min(places.size, max_listed)].map(place => describe(db, reasons, place))
  :found(places.size, hits)
}

fn all_matches(db: State, user: User, reasons: Reasons, words: [Text]) -> List<Place> {
  claim result.all_distinct(it => it)
  claim every place: Place {
    result.has(place) == (db.buyers.has(place.buyer_id) and is_match(db, reasons, words, place))
  }

  var buyers = access.buyers(db, user), places = List<Place>()
  buyers.sort_by(((_, buyer)) => name_order.rank_of(buyer.details.name))
  for done, (id, _) in buyers {
    invariant places.all_distinct(it => it)
    invariant every place: Place {
      places.has(place)
        == (is_match(db, reasons, words, place)
          and any i in 0..done { buyers[i].0 == place.buyer_id })
    }

    places.append(matches_of(db, reasons, id, words))
  }

  places
}

// A day's entries are in the same order as in history.stet.
fn matches_of(db: State, reasons: Reasons, buyer_id: Str, words: [Text]) -> List<Place> {
  claim result.all_distinct(it => it)
  claim every place: Place {
    result.has(place) == (place.buyer_id == buyer_id and is_match(db, reasons, words, place))
  }

  var places = List<Place>()
  for row in db.orders.all().under(buyer_id).reversed() {
    invariant places.all_distinct(it => it)
    invariant every place: Place {
      places.has(place)
        == (place.buyer_id == buyer_id
          and is_match(db, reasons, words, place)
          and place.source is :order
          and _rest.rows_left().get((buyer_id, place.day)) is none)
    }

    if row.read(order => has_all(order.note, words)) {
      places.push(Place { buyer_id, day: row.key().1, source: :order })
    }
  }

  for row in db.closed_follow_ups.all().under(buyer_id).reversed() {
    invariant places.all_distinct(it => it)
    invariant every place: Place {
      places.has(place)
        == (place.buyer_id == buyer_id
          and is_match(db, reasons, words, place)
          and (place.source is :order
            or (place.source is :loss(id) and _rest.rows_left().get((buyer_id, id)) is none)))
    }

    id = row.key().1
    if reasons.get((buyer_id, id)) is some(why) and has_all(why.note, words) {
      places.push(Place { buyer_id, day: row.value().closed_on, source: :loss(id) })
    }
  }

  for row in db.check_ins.all().under(buyer_id).reversed() {
    invariant places.all_distinct(it => it)
    invariant every place: Place {
      places.has(place)
        == (place.buyer_id == buyer_id
          and is_match(db, reasons, words, place)
          and (place.source is not :call(id)
            or _rest.rows_left().get((buyer_id, place.day, id)) is none))
    }

    if row.read(call => has_all(call.note, words)) {
      (_, day, id) = row.key()
      places.push(Place { buyer_id, day, source: :call(id) })
    }
  }

  places
}

fn describe(db: State, reasons: Reasons, place: Place) -> Hit {
  proved require note_at(db, reasons, place) is not none
  claim result.place == place and note_at(db, reasons, place) == result.note

  Place { buyer_id, day, source } = place
  (event, entered_by, note): (Event, Text, Text) = match source {
    :order => {
      order = db.orders.get((buyer_id, day)) else panic("it was just found")
      (:order, order.entered_by, order.note)
    }
    :call(id) => {
      call = db.check_ins.get((buyer_id, day, id)) else panic("it was just found")
      (:call(call.outcome), call.entered_by, call.note)
    }
    :loss(id) => {
      closed = db.closed_follow_ups.get((buyer_id, id)) else panic("it was just found")
      why = reasons.get((buyer_id, id)) else panic("it was just found")
      (:lost(why.reason), closed.closed_by, why.note)
    }
  }

  buyer = db.buyers.get(buyer_id) else panic("it was just found")
  Hit { place, buyer: buyer.details.name, event, who: account.name_of(db, entered_by), note }
}

// Each entry is listed once, with the note that the book has for it, which has all the words. A
// match is only left out of a full list, and then none that's listed is older.
spec fn is_right(db: State, reasons: Reasons, words: [Text], count: Int, hits: [Hit]) -> Bool {
  hits.all_distinct(hit => hit.place)
    and (every hit in hits {
      db.buyers.has(hit.place.buyer_id)
        and note_at(db, reasons, hit.place) == hit.note
        and has_all(hit.note, words)
    })
    and hits.size == min(count, 50)
    and (every i in 1..hits.size { hits[i - 1].place.day >= hits[i].place.day })
    and every place: Place {
      if db.buyers.has(place.buyer_id) and is_match(db, reasons, words, place) {
        hits.any(hit => hit.place == place)
          or (count > 50 and every hit in hits { hit.place.day >= place.day })
      }
    }
}

spec fn is_match(db: State, reasons: Reasons, words: [Text], place: Place) -> Bool {
  note_at(db, reasons, place) is some(note) and has_all(note, words)
}

spec fn note_at(db: State, reasons: Reasons, place: Place) -> Text? {
  Place { buyer_id, day, source } = place
  match source {
    :order => db.orders.row((buyer_id, day))?.note
    :call(id) => db.check_ins.row((buyer_id, day, id))?.note
    :loss(id) if db.closed_follow_ups.row((buyer_id, id))?.closed_on == day =>
      reasons.get((buyer_id, id))?.note
    :loss(_) => none
  }
}
