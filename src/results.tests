import test_tabs { css }
import server/scenarios { move_clock }
import ./check_ins
import ./farm { at_the_farm, days_ago, february, march }
import ./follow_ups
import ./losses
import ./orders
import ./state { Order }
import ../share/terms { CallResult }

test "an order counts as after a call only if one got through during the silence" with scenarios {
  at_the_farm(farm => {
    // The last order was on 9 February, and the new one is on 6 March.
    (called, result, outcome) = each(
      (february(9), CallResult.spoke, Outcome.without_call),
      (february(10), CallResult.left_message, Outcome.after_call),
      (february(19), CallResult.no_answer, Outcome.without_call),
      (march(6), CallResult.spoke, Outcome.after_call),
      (march(7), CallResult.spoke, Outcome.without_call),
    )

    (buyer, _) = farm.followed_up("Bistro")
    move_clock(24h * 10)
    for day in [march(11), march(6)] { farm.marek.send(Server.orders.record(buyer, day, "")) }

    farm.ania.send(Server.check_ins.record(buyer, called, result, ""))
    finished = farm.owner.send(Server.results.within(:month)).last() else panic("it's listed")
    expect finished.outcome == outcome and finished.day == march(6)
  })
}

test "the silence begins at the previous order, even if its date has been corrected"
    with scenarios {
  at_the_farm(farm => {
    (buyer, _) = farm.followed_up("Bistro")
    farm.ania.send(Server.check_ins.record(buyer, february(8), :spoke, ""))
    for day in [february(24), february(7)] { farm.ania.send(Server.orders.record(buyer, day, "")) }

    farm.ania.send(Server.orders.remove(buyer, february(9)))
    expect farm.owner.send(Server.results.within(:month)) is [finished]
      and finished.outcome is :after_call
  })
}

type Near = Int where 0 <= it < 6

test "a lost buyer comes back with their own first order from the day of the loss" (
  ordered: List<(Near, Near)>,
  lost: Near,
) {
  names = ["a", "b", "b1", "ba", "c", "d"]
  var db = State {}
  for (buyer, days) in ordered {
    db.orders.put((names[buyer], days_ago(days)), Order { note: "", entered_by: "ania" })
  }

  since = ordered.filter(((buyer, days)) => names[buyer] == "b" and days <= lost)
  expect came_back_on(db, "b", days_ago(lost)) == since.map(((_, days)) => days_ago(days)).min()
}

test "a loss is dated when it's marked, and counts the calls until then" with scenarios {
  at_the_farm(farm => {
    (buyer, id) = farm.followed_up("Bistro")
    move_clock(24h)
    farm.ania.send(Server.check_ins.record(buyer, march(2), :spoke, ""))
    farm.ania.send(Server.losses.mark_lost(buyer, id, :price, ""))
    expect farm.owner.send(Server.results.within(:month)) is [lost]
      and lost.day == march(2)
      and lost.calls == 1
  })
}

test "the results are only for the owner" with scenarios, test_tabs {
  at_the_farm(farm => {
    expect farm.ania.send(Server.results.within(:year)) fails e and e.kind is :forbidden
    expect not farm.ania.open_tab("/").is_visible("Results")
    expect farm.owner.open_tab("/results").is_visible("No follow-ups ended in this period")
  })
}

test "the owner sees who ordered again and who was lost, and why" with scenarios, test_tabs {
  at_the_farm(farm => {
    (won, id) = farm.followed_up("Won")
    farm.owner.send(Server.follow_ups.hand_over(won, id, farm.marek_id))
    for day in [february(26), february(25)] {
      farm.marek.send(Server.check_ins.record(won, day, :spoke, ""))
    }

    farm.ania.send(Server.orders.record(won, february(27), ""))
    farm.ania.send(Server.orders.record(farm.followed_up("Unprompted").0, february(26), ""))
    farm.ania.send(Server.orders.record(farm.lost_buyer("Back", :menu), march(1), ""))
    _ = (farm.lost_buyer("Lost A", :quality, "Bruised"), farm.lost_buyer("Lost B", :quality))
    _ = (farm.lost_buyer("Lost C", :price), farm.followed_up("Still open"))

    tab = farm.owner.open_tab("/results")
    expect tab.texts(css(".stats dt + dd")) == ["1", "1", "1", "3"]
    expect tab.texts(css(".reasons li")) == ["Quality 2", "Price 1"]
    expect tab.attribute(css(".reasons li:last-child .lost"), "style")?.contains("50%") == true
    expect tab.texts(css(".sellers li")) == ["Ania 2 of 5 came back", "Marek 1 of 1 came back"]
    expect tab.attribute(css(".sellers li:first-child .lost"), "style")?.contains("60%") == true
    expect tab.texts(css("tbody td")) == [
      "Back", "Lost, then came back", "1 Mar 2027", "Ania", "0", "Dropped mushrooms",
      "Lost A", "Lost", "1 Mar 2027", "Ania", "0", "Quality Bruised",
      "Lost B", "Lost", "1 Mar 2027", "Ania", "0", "Quality",
      "Lost C", "Lost", "1 Mar 2027", "Ania", "0", "Price",
      "Won", "Ordered after a call", "27 Feb 2027", "Marek", "2", "",
      "Unprompted", "Ordered without a call", "26 Feb 2027", "Ania", "0", "",
    ]
  })
}

const readme_orders = """
  Bistro Kurka; 01.12.2026; restaurant; Tarnów
  Bistro Kurka; 08.12.2026
  Bistro Kurka; 15.12.2026
  Sklep u Zosi; 10.12.2026; shop; Bochnia
  """

test "the steps in README.md lead from an import to a result" with scenarios, test_tabs {
  at_the_farm(farm => {
    tab = farm.owner.open_tab("/")
    tab.click("Import past orders")
    tab.type("Orders", readme_orders)
    for target in ["Import orders", "Quiet"] { tab.click(target) }
    expect tab.texts(css(".quiet h3, .late h3")) == ["Bistro Kurka"]
    for target in ["Assign Bistro Kurka", "To Owner"] { tab.click(target) }
    tab.click(css("nav a[href='/follow-ups']"))
    for label in ["Log call", "Save call", "They ordered", "Save order"] {
      tab.click(css("button", text: label))
    }

    tab.click("Results")
    expect tab.texts(css("tbody td"))
      == ["Bistro Kurka", "Ordered after a call", "1 Mar 2027", "Owner", "1", ""]
  })
}

test "a period of 30 days is today and the 29 before it" with scenarios, test_tabs {
  at_the_farm(farm => {
    for days in [29, 30] {
      buyer = farm.buyer("Ordered {days} days ago", ordered: [50, 57, 64])
      farm.owner.send(Server.follow_ups.assign(buyer, farm.ania_id))
      farm.ania.send(Server.orders.record(buyer, days_ago(days), ""))
    }

    tab = farm.owner.open_tab("/results")
    expect tab.count(css(".row-link")) == 2
    tab.click("30 days")
    expect tab.texts(css(".row-link")) == ["Ordered 29 days ago"]
  })
}
