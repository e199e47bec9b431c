import tasks
import test_tabs { css, wait }
import server/scenarios { stored_rows }
import ./buyers
import ./farm { Farm, at_the_farm, days_ago }
import ./follow_ups
import ./orders
import ./quiet

fn status_of(farm: Farm, buyer: Str) -> Text {
  farm.owner.send(Server.buyers.profile(buyer)).standing.status.name
}

test "a lost buyer leaves the quiet list, until they order again" with scenarios {
  at_the_farm(farm => {
    (buyer, id) = farm.followed_up("Bistro")
    farm.ania.send(Server.losses.mark_lost(buyer, id, :price, ""))
    expect farm.ania.send(Server.quiet.ranking()).flagged.is_empty()
    expect farm.owner.send(Server.follow_ups.assign(buyer, farm.marek_id)) fails e
      and e.message == "Bistro has been marked lost."
    farm.marek.send(Server.orders.record(buyer, days_ago(41), ""))
    expect status_of(farm, buyer) == "lost"
    farm.marek.send(Server.orders.record(buyer, days_ago(0), ""))
    expect status_of(farm, buyer) == "steady"
    farm.marek.send(Server.orders.remove(buyer, days_ago(0)))
    expect status_of(farm, buyer) == "lost" and farm.seller_of(buyer) is none
  })
}

test "only the follow-up's seller or the owner marks a buyer lost, with a reason" with scenarios {
  at_the_farm(farm => {
    (buyer, id) = farm.followed_up("Bistro")
    expect farm.marek.send(Server.losses.mark_lost(buyer, id, :price, "")) fails e
      and e.message == "Ania has this follow-up, so only they or the owner can mark it lost."
    expect farm.ania.send(Server.losses.mark_lost(buyer, id, :other, " ")) fails e
      and e.message == "Say in a few words what happened."
    farm.owner.send(Server.losses.mark_lost(buyer, id, :other, "They grow their own"))
    expect farm.ania.send(Server.losses.mark_lost(buyer, id, :price, "")) fails e
      and e.message == "Owner has already marked them lost."
  })
}

test "nobody can mark a buyer lost once a colleague has entered an order" with scenarios {
  at_the_farm(farm => {
    (buyer, id) = farm.followed_up("Bistro")
    farm.marek.send(Server.orders.record(buyer, days_ago(19), ""))

    // They're still quiet, so they can have a second follow-up, which the old screen doesn't show.
    if each(false, true) {
      farm.owner.send(Server.follow_ups.assign(buyer, farm.ania_id))
    }

    for person in [copy farm.ania, copy farm.owner] {
      expect person.send(Server.losses.mark_lost(buyer, id, :price, "")) fails e
        and e.message == "Marek has entered an order from them, which closed this follow-up."
    }
  })
}

test "when an order and a loss come at once, the buyer doesn't end up lost" with scenarios {
  at_the_farm(farm => {
    (buyer, id) = farm.followed_up("Bistro")
    simulate(only: [], () => {
      (ordering, losing) = tasks.all(
        () => farm.marek.post_call(Server.orders.record(buyer, days_ago(0), "")),
        () => farm.ania.post_call(Server.losses.mark_lost(buyer, id, :price, "")),
      )

      expect ordering.status() == 200
      expect losing.status() == 200 or losing.contains("Marek has entered an order")
      expect stored_rows("explanations").size == if losing.status() == 200 { 1 } else { 0 }
    })

    expect status_of(farm, buyer) == "steady" and farm.seller_of(buyer) is none
  })
}

test "the reason is for the owner and whoever wrote it" with scenarios {
  at_the_farm(farm => {
    (buyer, id) = farm.followed_up("Bistro")
    farm.ania.send(Server.losses.mark_lost(buyer, id, :delivery, "Marek was late twice"))
    asking = Server.losses.current(buyer)
    expect farm.ania.send(asking)?.why?.note == "Marek was late twice"
    expect farm.owner.send(asking)?.why?.note == "Marek was late twice"
    expect farm.marek.send(asking) is some(loss) and loss.why is none
  })
}

test "only the owner reopens a lost follow-up, and not after an order" with scenarios {
  at_the_farm(farm => {
    (buyer, id) = farm.followed_up("Bistro")
    farm.ania.send(Server.losses.mark_lost(buyer, id, :price, ""))
    expect farm.ania.send(Server.losses.reopen(buyer, id)) fails e and e.kind is :forbidden
    farm.owner.send(Server.losses.reopen(buyer, id))
    expect farm.seller_of(buyer) == "Ania" and stored_rows("explanations").is_empty()

    farm.ania.send(Server.losses.mark_lost(buyer, id, :quality, ""))
    farm.marek.send(Server.orders.record(buyer, days_ago(0), ""))
    expect farm.owner.send(Server.losses.reopen(buyer, id)) fails e
      and e.message == "They aren't marked lost any more."
  })
}

// ## Through the page

test "a seller marks a buyer lost, and the owner reopens it" with scenarios, test_tabs {
  at_the_farm(farm => {
    (buyer, _) = farm.followed_up("Bistro")
    mareks = farm.marek.open_tab("/buyers/{buyer}")
    expect not mareks.is_visible("Mark Bistro lost")
    tab = farm.ania.open_tab("/follow-ups")
    tab.click("Mark Bistro lost")
    tab.click("Quality")
    tab.type("What happened?", "Bruised caps")
    tab.click("Mark as lost")
    expect tab.is_visible("Nobody to call")

    wait(3s)
    expect mareks.texts(css(".event"))[..2] == ["Lost", "Assigned to Ania"]
    expect not mareks.received_text().contains("Bruised")
      and not mareks.screen().contains("Quality")
    expect not mareks.is_visible("Reopen the follow-up")
    office = farm.owner.open_tab("/buyers/{buyer}")
    expect office.texts(css(".event"))[0] == "Lost: Quality" and office.is_visible("Bruised caps")
    office.click("Reopen the follow-up")
    expect office.texts(css("header .badges")) == ["Quiet"] and farm.seller_of(buyer) == "Ania"
  })
}

test "a seller who is marking a buyer lost is told that an order has just come"
    with scenarios, test_tabs {
  at_the_farm(farm => {
    (buyer, _) = farm.followed_up("Bistro")
    tab = farm.ania.open_tab("/follow-ups")
    tab.click("Mark Bistro lost")
    tab.click("Price")
    farm.marek.send(Server.orders.record(buyer, days_ago(0), ""))
    wait(3s)
    tab.click("Mark as lost")
    expect tab.is_visible("Marek has entered an order from them, which closed this follow-up.")
    expect status_of(farm, buyer) == "steady"
  })
}
