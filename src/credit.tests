// Which order a follow-up gets, as orders are entered late, removed or corrected.
import random
import test_tabs { css }
import time { Date }
import server/scenarios { move_clock }
import ../share/order_sheet { SheetOrder }
import ../share/terms { Outcome }
import ./check_ins
import ./farm { Farm, at_the_farm, days_ago, february, march }
import ./follow_ups
import ./importing
import ./losses
import ./orders
import ./results

test "correcting the order before a follow-up doesn't take away its result" with scenarios {
  at_the_farm(farm => {
    (buyer, _) = farm.followed_up("Bistro")
    farm.ania.send(Server.check_ins.record(buyer, march(1), :spoke, ""))
    farm.ania.send(Server.orders.record(buyer, march(1), ""))
    farm.ania.send(Server.orders.remove(buyer, february(9)))
    farm.ania.send(Server.orders.record(buyer, february(10), ""))
    expect farm.owner.send(Server.results.within(:month)).map(it => (it.outcome, it.day))
      == [(Outcome.after_call, march(1))]
  })
}

type DaysTaken = Int where 0 <= it < 6
type Earlier = Int where 1 <= it <= 35
type Correction = enter(Earlier) | import_line(Earlier) | remove(Earlier)
type Corrections = List<Correction> where 1 <= it.size <= 8

fn correct(farm: Farm, buyer: Str, correction: Correction) {
  match correction {
    :enter(days) => {
      farm.owner.send(Server.orders.remove(buyer, days_ago(days)))
      farm.marek.send(Server.orders.record(buyer, days_ago(days), ""))
    }
    :import_line(days) => {
      line = SheetOrder { buyer: "Bistro", day: days_ago(days) }
      _ = farm.owner.send(Server.importing.add_orders([line]))
    }
    :remove(days) => farm.owner.send(Server.orders.remove(buyer, days_ago(days)))
  }
}

test "no change to the orders from before a follow-up changes how it turned out" (
  outcome: Outcome,
  days_taken: DaysTaken,
  corrections: Corrections,
) with scenarios {
  set_time_limit(5m)
  at_the_farm(farm => {
    ((buyer, id), today) = (farm.followed_up("Bistro"), march(1 + days_taken))
    move_clock(24h * days_taken)
    if outcome is :after_call {
      farm.ania.send(Server.check_ins.record(buyer, today, :spoke, ""))
    }

    if outcome is :lost | :came_back {
      farm.ania.send(Server.losses.mark_lost(buyer, id, :price, ""))
    }

    if outcome is not :lost { farm.ania.send(Server.orders.record(buyer, today, "")) }
    for correction in corrections {
      correct(farm, buyer, correction)
      expect farm.owner.send(Server.results.within(:month)).map(it => (it.outcome, it.day))
        == [(outcome, today)]
    }
  })
}

test "an order counts for one follow-up, even if an earlier one's is removed" with scenarios {
  at_the_farm(farm => {
    (buyer, _) = farm.followed_up("Bistro")
    farm.ania.send(Server.orders.record(buyer, february(14), ""))
    farm.owner.send(Server.follow_ups.assign(buyer, farm.marek_id))
    farm.marek.send(Server.check_ins.record(buyer, march(1), :spoke, ""))
    farm.marek.send(Server.orders.record(buyer, march(1), ""))
    farm.ania.send(Server.orders.remove(buyer, february(14)))
    expect farm.owner.send(Server.results.within(:month)).map(it => it.seller) == ["Marek"]
  })
}

test "a follow-up keeps its result when the buyer's next one begins and ends"
    with scenarios, test_tabs {
  at_the_farm(farm => {
    (buyer, _) = farm.followed_up("Bistro")
    farm.ania.send(Server.check_ins.record(buyer, march(1), :spoke, ""))
    farm.ania.send(Server.orders.record(buyer, march(1), ""))
    move_clock(24h * 14)
    farm.owner.send(Server.follow_ups.assign(buyer, farm.marek_id))
    tab = farm.owner.open_tab("/results")
    tab.click("All time")
    anias: List<Text> = ["Bistro", "Ordered after a call", "1 Mar 2027", "Ania", "1", ""]
    expect tab.texts(css("tbody td")) == anias

    farm.marek.send(Server.orders.record(buyer, march(15), ""))
    tab.reload()
    mareks: List<Text> = ["Bistro", "Ordered without a call", "15 Mar 2027", "Marek", "0", ""]
    expect tab.texts(css("tbody td")) == mareks + anias
  })
}

// Gives each result's seller, outcome and day in March.
fn credits(farm: Farm) -> Text {
  finished = farm.owner.send(Server.results.within(:all_time))
  finished.map(it => Text("{it.seller} {it.outcome.name} {it.day.day}")).join(", ")
}

// Ania enters an order on 2 March. Marek gets the buyer on 16 March, and the next day enters an
// order for `mareks_day`.
fn order_twice(farm: Farm, buyer: Str, mareks_day: Date) {
  move_clock(24h)
  farm.ania.send(Server.orders.record(buyer, march(2), ""))
  move_clock(24h * 14)
  farm.owner.send(Server.follow_ups.assign(buyer, farm.marek_id))
  move_clock(24h)
  farm.marek.send(Server.orders.record(buyer, mareks_day, ""))
}

// The same, for a buyer to whom Ania spoke on 1 March.
fn won_back_twice(farm: Farm, mareks_day: Date) -> Text {
  (buyer, _) = farm.followed_up("Bistro")
  farm.ania.send(Server.check_ins.record(buyer, march(1), :spoke, ""))
  order_twice(farm, buyer, mareks_day)
  buyer
}

test "correcting an order to a later day keeps its seller's result" with scenarios, test_tabs {
  at_the_farm(farm => {
    (buyer, removes_first) = (won_back_twice(farm, march(17)), each(true, false))
    if removes_first { farm.ania.send(Server.orders.remove(buyer, march(2))) }
    farm.ania.send(Server.orders.record(buyer, march(3), ""))
    if not removes_first { farm.ania.send(Server.orders.remove(buyer, march(2))) }
    tab = farm.owner.open_tab("/results")
    tab.click("All time")
    expect tab.texts(css("tbody td")) == [
      "Bistro", "Ordered without a call", "17 Mar 2027", "Marek", "0", "",
      "Bistro", "Ordered after a call", "3 Mar 2027", "Ania", "1", "",
    ]
  })
}

test "a follow-up doesn't get the order that closed the next one" with scenarios {
  at_the_farm(farm => {
    buyer = won_back_twice(farm, march(10))
    farm.ania.send(Server.orders.remove(buyer, march(2)))
    expect credits(farm) == "Marek after_call 10"  // Ania called during that silence.
    farm.ania.send(Server.orders.record(buyer, march(3), ""))
    expect credits(farm) == "Ania after_call 3, Marek without_call 10"
  })
}

test "a follow-up doesn't get an order from the day on which the next was assigned" with scenarios {
  at_the_farm(farm => {
    buyer = won_back_twice(farm, march(17))
    farm.ania.send(Server.orders.remove(buyer, march(2)))
    farm.ania.send(Server.orders.record(buyer, march(16), ""))
    expect credits(farm) == "Marek after_call 16"
    farm.ania.send(Server.orders.record(buyer, march(15), ""))
    expect credits(farm) == "Ania after_call 15, Marek without_call 16"
  })
}

test "when two follow-ups' orders are removed, the earlier gets the one that's left"
    with scenarios {
  at_the_farm(farm => {
    (buyer, _) = farm.followed_up("Bistro")
    order_twice(farm, buyer, march(17))
    farm.marek.send(Server.orders.record(buyer, march(10), ""))
    farm.marek.send(Server.orders.remove(buyer, march(17)))
    expect credits(farm) == "Ania without_call 2, Marek without_call 10"
    farm.ania.send(Server.orders.remove(buyer, march(2)))
    expect credits(farm) == "Ania without_call 10"
    farm.ania.send(Server.orders.record(buyer, march(3), ""))
    expect credits(farm) == "Ania without_call 3, Marek without_call 10"
  })
}

test "a follow-up stays closed with no row if an earlier one got the only order since"
    with scenarios {
  at_the_farm(farm => {
    (buyer, _) = farm.followed_up("Bistro")
    order_twice(farm, buyer, march(17))
    farm.ania.send(Server.orders.remove(buyer, march(2)))
    farm.ania.send(Server.orders.record(buyer, march(3), ""))
    farm.marek.send(Server.orders.remove(buyer, march(17)))
    expect credits(farm) == "Ania without_call 3" and farm.seller_of(buyer) is none
    expect farm.rhythm_of(buyer) == (:quiet, 7.0, 14)
    farm.owner.send(Server.follow_ups.assign(buyer, farm.marek_id))
    expect farm.seller_of(buyer) == "Marek"
  })
}

test "a lost buyer's return can share its order with a later follow-up" with scenarios {
  at_the_farm(farm => {
    buyer = farm.lost_buyer("Bistro", :price)
    order_twice(farm, buyer, march(17))
    expect credits(farm) == "Ania came_back 2, Marek without_call 17"
    farm.ania.send(Server.orders.remove(buyer, march(2)))
    expect credits(farm) == "Ania came_back 17, Marek without_call 17"
  })
}

test "the order that closes a follow-up in an import is the buyer's newest line" with scenarios {
  at_the_farm(farm => {
    (buyer, _) = farm.followed_up("Bistro")
    move_clock(24h * 4)
    lines = [february(23), march(4), march(2)].map(day => SheetOrder { buyer: "Bistro", day })
    _ = farm.owner.send(Server.importing.add_orders(lines))
    asking = Server.results.within(:all_time)
    expect farm.owner.send(asking).map(it => (it.seller, it.day)) == [("Ania", march(2))]
    farm.owner.send(Server.orders.remove(buyer, march(4)))
    expect farm.owner.send(asking).map(it => (it.seller, it.day)) == [("Ania", february(23))]
    expect farm.seller_of(buyer) is none
  })
}

// A follow-up is assigned on each Monday in March, and its order is up to three days from that.
test "however the orders' dates are corrected, each follow-up is dated by its own" (seed: u32)
    with scenarios {
  set_time_limit(5m)
  at_the_farm(farm => {
    buyer = farm.buyer("Bistro", ordered: List.filled_by(9, i => 5 + i))
    var dice = random.new(seed), days = List<Date>()
    for week in 0..4 {
      farm.owner.send(Server.follow_ups.assign(buyer, farm.ania_id))
      days.push(march(7 * week - dice.below(3) + 2))
      move_clock(24h)
      farm.marek.send(Server.orders.record(buyer, days[week], ""))
      move_clock(24h * 6)
      for _ in 0..3 {
        (which, removes_first) = (dice.below(week + 1), dice.below(2) == 0)
        corrected = march(7 * which + dice.below(5))
        if corrected == days[which] { continue }
        if removes_first { farm.marek.send(Server.orders.remove(buyer, days[which])) }
        farm.marek.send(Server.orders.record(buyer, corrected, ""))
        if not removes_first { farm.marek.send(Server.orders.remove(buyer, days[which])) }
        days[which] = corrected
        expect farm.owner.send(Server.results.within(:all_time)).map(it => it.day) == days
      }
    }
  })
}
