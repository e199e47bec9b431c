// The buyers who are beyond their usual gap, and those who are being followed up.
import time { Date }
import server/backend { Now, User }
import ../share/rhythm { Rhythm }
import ./access
import ./profiles { Profile, profile_of }
import ./calendar
import ./standing { is_lost, standing_of }
import ./state { State }

pub data Flagged { key id: Text, profile: Profile, rhythm: Rhythm }

pub data Ranking { flagged: List<Flagged> = [], steady_count: Int = 0, buyer_count: Int = 0 }

// Gives the furthest beyond first.
export query ranking(user: User, db: State, now: Now) -> Ranking {
  spec date = calendar.farm_date(now)

  // It has every flagged buyer, once, and nobody else.
  claim succeeds and every id: Text {
    if db.buyers.has(id) and standing_of(db, id, date).status is :quiet | :late {
      result.flagged.any(it => it.id == id)
    }
  }

  claim succeeds and result.flagged.all_distinct(it => it.id)
  claim succeeds and every it in result.flagged { is_rightly_listed(db, it, date) }

  // Nobody ranks above a buyer who comes before them.
  claim succeeds and every i in 0..result.flagged.size {
    every j in 0..i {
      not result.flagged[i].rhythm.ranks_above(result.flagged[j].rhythm)
    }
  }

  today = calendar.farm_date(now)
  buyers = access.buyers(db, user)
  var found = Ranking {}
  for done, (id, buyer) in buyers {
    invariant every it in found.flagged { is_rightly_listed(db, it, today) }
    invariant every i in 0..done {
      if standing_of(db, buyers[i].0, today).status is :quiet | :late {
        found.flagged.any(it => it.id == buyers[i].0)
      }
    }

    invariant every it in found.flagged {
      any i in 0..done { buyers[i].0 == it.id }
    }

    invariant found.flagged.all_distinct(it => it.id)

    profile = profile_of(db, user, id, buyer, today)
    found.buyer_count += 1
    if profile.standing.status is :steady { found.steady_count += 1 }
    if profile.standing.status is :quiet | :late and profile.standing.rhythm is some(rhythm) {
      found.flagged.push(Flagged { id, profile, rhythm })
    }
  }

  put_in_order(edit found.flagged)
  found
}

fn put_in_order(edit flagged: [Flagged]) {
  claim is_permutation(flagged, old flagged)
  claim every i in 0..flagged.size {
    every j in 0..i { not flagged[i].rhythm.ranks_above(flagged[j].rhythm) }
  }

  flagged.sort_with((a, b) => a.rhythm.ranks_above(b.rhythm))
}

spec fn is_rightly_listed(db: State, listed: Flagged, today: Date) -> Bool {
  Profile { id, details, standing, .. } = listed.profile
  id == listed.id
    and db.buyers.row(id)?.details == details
    and standing == standing_of(db, id, today)
    and standing.rhythm == listed.rhythm
    and standing.status is :quiet | :late
    and db.orders.count_under(id) >= 3
    and not is_lost(db, id)
}

// Gives first those who haven't been called, and then those whose last call was longest ago.
export query followed_up(user: User, db: State, now: Now) -> List<Profile> {
  today = calendar.farm_date(now)
  ids = db.open_follow_ups.all().keys()
  open = ids.map(id => profile_of(db, user, id, access.buyer(db, user, id), today))
  open.sorted_by(profile => {
    waiting_since = profile.last_call?.day else profile.follow_up?.opened_on else today
    (profile.last_call is not none, waiting_since.day_number())
  })
}
