// The buyers who are beyond their usual gap, with the furthest first.
import server/backend { Now, User }
import ../share/rhythm { Rhythm }
import ./access
import ./buyers { Profile, profile_of }
import ./calendar
import ./state { State }

pub data Flagged { key id: Text, profile: Profile, rhythm: Rhythm }

pub data Ranking { flagged: List<Flagged> = [], steady_count: Int = 0, buyer_count: Int = 0 }

export query ranking(user: User, db: State, now: Now) -> Ranking {
  today = calendar.farm_date(now)
  var found = Ranking {}
  for (id, buyer) in access.buyers(db, user) {
    profile = profile_of(db, id, buyer, today)
    found.buyer_count += 1
    if profile.standing.status is :steady { found.steady_count += 1 }
    if profile.standing.status is :quiet | :late and profile.standing.rhythm is some(rhythm) {
      found.flagged.push(Flagged { id, profile, rhythm })
    }
  }

  found.flagged.sort_with((a, b) => a.rhythm.ranks_above(b.rhythm))
  found
}
