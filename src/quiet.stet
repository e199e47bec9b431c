// The buyers who are beyond their usual gap, and those who are being followed up.
import server/backend { Now, User }
import ../share/rhythm { Rhythm }
import ./access
import ./profiles { Profile, profile_of }
import ./calendar
import ./state { State }

pub data Flagged { key id: Text, profile: Profile, rhythm: Rhythm }

pub data Ranking { flagged: List<Flagged> = [], steady_count: Int = 0, buyer_count: Int = 0 }

// Gives the furthest beyond first.
export query ranking(user: User, db: State, now: Now) -> Ranking {
  today = calendar.farm_date(now)
  var found = Ranking {}
  for (id, buyer) in access.buyers(db, user) {
    profile = profile_of(db, user, id, buyer, today)
    found.buyer_count += 1
    if profile.standing.status is :steady { found.steady_count += 1 }
    if profile.standing.status is :quiet | :late and profile.standing.rhythm is some(rhythm) {
      found.flagged.push(Flagged { id, profile, rhythm })
    }
  }

  found.flagged.sort_with((a, b) => a.rhythm.ranks_above(b.rhythm))
  found
}

// Gives first those who haven't been called, and then those whose last call was longest ago.
export query followed_up(user: User, db: State, now: Now) -> List<Profile> {
  today = calendar.farm_date(now)
  ids = db.open_follow_ups.all().keys()
  open = ids.map(id => profile_of(db, user, id, access.buyer(db, user, id), today))
  open.sorted_by(profile => {
    waiting_since = profile.last_call?.day else profile.follow_up?.opened_on else today
    (profile.last_call is not none, waiting_since.day_number())
  })
}
