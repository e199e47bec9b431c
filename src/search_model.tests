// The search, against a plain model that opens buyer after buyer and reads each one's history. Most
// entries fall on a few days, so the order within a day matters, and often decides the 50th.
import random
import time { Date }
import unicode
import server/scenarios { TestClient }
import ../share/terms { CallResult, LossReason }
import ./buyers
import ./check_ins
import ./farm { Farm, at_the_farm, days_ago }
import ./follow_ups
import ./history { Event }
import ./losses
import ./orders
import ./search

const vocabulary: List<Text> = ["kurki", "KURKI", "żółte", "Zolte", "10%", "kg", "2kg", "ą", "a"]

data Shown { buyer: Text, day: Date, event: Event, who: Text, note: Text }

fn plain(text: Str) -> Text {
  var lower = unicode.lower(text)
  for pair in "ą=a ć=c ę=e ł=l ń=n ó=o ś=s ź=z ż=z".words() {
    (marked, bare) = pair.cut('=')
    lower = lower.replace(marked, bare else panic("it's a pair"))
  }

  lower
}

// `buyers` has their names and ids, in the order of the Buyers list.
fn read_every_history(person: TestClient, buyers: [(Text, Text)], typed: Str) -> List<Shown> {
  var matches = List<Shown>()
  for (buyer, id) in buyers {
    for entry in person.send(Server.history.newest(id, 1_000)).entries {
      if plain(typed).words().all(word => plain(entry.note).contains(word)) {
        matches.push(Shown {
          buyer,
          day: entry.day,
          event: entry.event,
          who: entry.who,
          note: entry.note,
        })
      }
    }
  }

  List.filled_by(41, days => days_ago(days)).flat_map(day => matches.filter(it => it.day == day))
}

fn draw_words(edit dice: random.Rng, count: Int) -> Text {
  List.filled_by(count, _ => vocabulary[dice.below(vocabulary.size)]).join(" ")
}

// A step may be refused, as a second order on one day is.
fn take_step(farm: Farm, edit dice: random.Rng, person: TestClient, buyer: Str) {
  note = draw_words(edit dice, dice.below(6))
  day = days_ago([0, 0, 1, 19, 25, 40][dice.below(6)])
  open = farm.owner.send(Server.buyers.profile(buyer)).follow_up?.id else ""
  entries = farm.owner.send(Server.history.newest(buyer, 1_000)).entries
  _ = match dice.below(20) {
    0 | 1 => person.post_call(Server.orders.record(buyer, day, note))
    2 => person.post_call(Server.orders.remove(buyer, day))
    3 => {
      entry = entries[dice.below(entries.size)]
      person.post_call(Server.check_ins.remove(buyer, entry.day, entry.id))
    }
    4..=6 => farm.owner.post_call(Server.follow_ups.assign(buyer, farm.ania_id))
    7..=9 =>
      person.post_call(Server.losses.mark_lost(buyer, open, LossReason.all[dice.below(8)], note))
    10 => {
      lost = farm.owner.send(Server.losses.current(buyer))?.id else ""
      farm.owner.post_call(Server.losses.reopen(buyer, lost))
    }
    else =>
      person.post_call(Server.check_ins.record(buyer, day, CallResult.all[dice.below(3)], note))
  }
}

test "a search gives what its user would find by reading every history" (seed: u32) with scenarios {
  set_time_limit(5m)
  at_the_farm(farm => {
    team = [copy farm.owner, copy farm.ania, copy farm.marek]
    added = ["Zajazd", "Łąka", "bistro", "Lody", "Sklep"].map(
      name => (Text(name), farm.quiet_buyer(name))
    )
    listed = [2, 1, 3, 4, 0].map(i => added[i])
    var dice = random.new(seed)
    for step in 0..200 {
      take_step(farm, edit dice, team[dice.below(3)], listed[dice.below(5)].1)
      if step % 25 != 24 { continue }

      // The last search is in most notes, so it has more matches than are listed.
      typed = if step == 199 { "k k" } else { draw_words(edit dice, 1 + dice.below(2)) + " k" }
      for person in team {
        expected = read_every_history(person, listed, typed)
        :found(count, hits) = person.send(Server.search.notes(typed)) else panic("it's long enough")
        shown = hits.map(it => Shown {
          buyer: it.buyer,
          day: it.place.day,
          event: it.event,
          who: it.who,
          note: it.note,
        })

        expect count == expected.size and shown == expected[..min(50, count)]
      }
    }
  })
}
