// A farm for scenes to begin with. They start on Monday 1 March 2027, at 10:00 in Poland.
import time { Date }
import server/scenarios { TestClient }
import ../share/buyer_details { Details }
import ../share/terms { Status }
import ./account { signed_in }
import ./buyers
import ./main { play }
import ./orders
import ./people { invited }
import ./follow_ups

pub data Farm {
  owner: TestClient,
  ania: TestClient,
  ania_id: Text,
  marek: TestClient,
  marek_id: Text,
}

pub fn new_farm() -> Farm {
  ((ania, ania_id), (marek, marek_id)) = (invited("Ania"), invited("Marek"))
  Farm { owner: signed_in("owner"), ania, ania_id, marek, marek_id }
}

pub fn at_the_farm(scene: fn(Farm)) { play(() => scene(new_farm())) }

// Counts back from the day on which the scene started.
pub fn days_ago(days: Int) -> Date {
  Date { year: 2027, month: 3, day: 1 }.plus_days(-days) else panic("that's too far")
}

// Has Ania enter a buyer who ordered that many days ago, and returns their id.
pub fn Farm.buyer(self, name: Str, ordered: [Int] = []) -> Text {
  id = @ania.send(Server.buyers.add(Details { name }))
  for days in ordered { @ania.send(Server.orders.record(id, days_ago(days), "")) }
  id
}

// They used to order weekly, and last did so on 9 February.
pub fn Farm.quiet_buyer(self, name: Str) -> Text { @buyer(name, ordered: [20, 27, 34]) }

// Assigns a quiet buyer to Ania, and returns their id and the follow-up's.
pub fn Farm.followed_up(self, name: Str) -> (Text, Text) {
  id = @quiet_buyer(name)
  @owner.send(Server.follow_ups.assign(id, @ania_id))
  follow_up_id = @owner.send(Server.buyers.profile(id)).follow_up?.id else panic("it's open")
  (id, follow_up_id)
}

// Returns the name of whoever has the buyer's open follow-up.
pub fn Farm.seller_of(self, buyer_id: Str) -> Text? {
  @owner.send(Server.buyers.profile(buyer_id)).follow_up?.seller
}

// Gives the buyer's status, and their usual gap and silence in days.
pub fn Farm.rhythm_of(self, buyer_id: Str) -> (Status, F64, Int) {
  standing = @owner.send(Server.buyers.profile(buyer_id)).standing
  rhythm = standing.rhythm else panic("they have three orders")
  (standing.status, F64(rhythm.usual_gap) / 2.0, rhythm.silence)
}
