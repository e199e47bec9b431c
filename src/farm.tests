// A farm for scenes to begin with, and the helpers that several features' tests share. A scene
// starts on Monday 1 March 2027, at 10:00 in Poland.
import calls { Edit }
import random
import time { Date }
import unicode
import server/scenarios { TestClient }
import ../share/buyer_details { Details }
import ../share/terms { LossReason, Status }
import ../share/week { off_on }
import ./account { signed_in }
import ./buyers
import ./days_off
import ./farm_calendar
import ./follow_ups
import ./losses
import ./main { play }
import ./orders
import ./people { invited }

pub data Farm {
  owner: TestClient,
  ania: TestClient,
  ania_id: Text,
  marek: TestClient,
  marek_id: Text,
}

pub fn new_farm() -> Farm {
  ((ania, ania_id), (marek, marek_id)) = (invited("Ania"), invited("Marek"))
  Farm { owner: signed_in("owner"), ania, ania_id, marek, marek_id }
}

pub fn at_the_farm(scene: fn(Farm)) { play(() => scene(new_farm())) }

// Write a date as the page shows it, with one of these three.
pub fn january(day: time.Day) -> Date { Date { year: 2027, month: 1, day } }

pub fn february(day: time.Day) -> Date { Date { year: 2027, month: 2, day } }

// This one runs on into the months on either side, so that a test can work the day out.
pub fn march(day: Int) -> Date {
  Date { year: 2027, month: 3, day: 1 }.plus_days(day - 1) else panic("that's too far")
}

// This is for a buyer's past when it's drawn or looped over. It counts back from 1 March.
pub fn days_ago(days: Size) -> Date { march(1 - days) }

// Has Ania enter a buyer who ordered that many days ago, and returns their id.
pub fn Farm.buyer(self, name: Str, ordered: [Int] = []) -> Text {
  id = @ania.send(Server.buyers.add(Details { name }))
  for days in ordered { @ania.send(Server.orders.record(id, days_ago(days), "")) }
  id
}

// They used to order weekly, and last did so on 9 February.
pub fn Farm.quiet_buyer(self, name: Str) -> Text { @buyer(name, ordered: [20, 27, 34]) }

// Returns the new follow-up's id.
fn Farm.assign_to_ania(self, buyer_id: Str) -> Text {
  @owner.send(Server.follow_ups.assign(buyer_id, @ania_id))
  @owner.send(Server.buyers.profile(buyer_id)).follow_up?.id else panic("it's open")
}

// Assigns a quiet buyer to Ania, and returns their id and the follow-up's.
pub fn Farm.followed_up(self, name: Str) -> (Text, Text) {
  id = @quiet_buyer(name)
  (id, @assign_to_ania(id))
}

// Assigns the buyer to Ania, has `writer` mark them lost, and returns the follow-up's id.
pub fn Farm.lose(self, buyer_id: Str, reason: LossReason, note: Str, writer: TestClient) -> Text {
  id = @assign_to_ania(buyer_id)
  writer.send(Server.losses.mark_lost(buyer_id, id, reason, note))
  id
}

// Has Ania lose a quiet buyer, and returns their id.
pub fn Farm.lost_buyer(self, name: Str, reason: LossReason, note: Str = "") -> Text {
  id = @quiet_buyer(name)
  _ = @lose(id, reason, note, writer: @ania)
  id
}

// These two take days as in "Sat Sun". `from` is what the screen showed before the change.
pub fn Farm.set_days_off(self, buyer_id: Str, to: Str, from: Str = "") {
  _ = @marek.send(Server.days_off.set(buyer_id, Edit.of(off_on(from), off_on(to))))
}

pub fn Farm.set_farm_days_off(self, to: Str, from: Str = "") {
  _ = @owner.send(Server.farm_calendar.set_weekly(Edit.of(off_on(from), off_on(to))))
}

// Returns the name of whoever has the buyer's open follow-up.
pub fn Farm.seller_of(self, buyer_id: Str) -> Text? {
  @owner.send(Server.buyers.profile(buyer_id)).follow_up?.seller
}

// Gives the buyer's status, and their usual gap and silence in days.
pub fn Farm.rhythm_of(self, buyer_id: Str) -> (Status, F64, Int) {
  standing = @owner.send(Server.buyers.profile(buyer_id)).standing
  rhythm = standing.rhythm else panic("they have three orders")
  (standing.status, F64(rhythm.usual_gap) / 2.0, rhythm.silence)
}

// Spaces, zero-width characters, a soft hyphen, direction marks, fillers, a variation selector, a
// tag, control characters and blank signs.
const unseen = "   \u{A0}\u{2009}\u{3000}\u{200B}\u{200D}\u{2060}\u{FEFF}\u{AD}\u{200E}\u{202C}"
  + "\u{34F}\u{3164}\u{115F}\u{FE0F}\u{E0041}\u{1}\u{7F}\u{FFF9}\u{FFFC}\u{2800}\u{1D159}"

// Changes the capitals, and puts unseen characters anywhere, even between a letter and its mark.
pub fn respelled(edit dice: random.Rng, name: Str) -> Text {
  choices = unseen.chars.list()
  var spelling = ""
  for letter in (if dice.below(2) == 0 { unicode.nfd(name) } else { name }).chars {
    if dice.below(4) == 0 { spelling.push_char(choices[dice.below(choices.size)]) }
    spelling.push_char(if dice.below(3) == 0 { unicode.upper_char(letter) } else { letter })
  }

  if dice.below(2) == 0 { spelling.push_char(choices[dice.below(choices.size)]) }
  spelling
}
