import test_tabs { css }
import server/scenarios { stored_rows }
import ./check_ins
import ./closures
import ./farm { at_the_farm, days_ago }
import ./losses
import ./orders

test "deleting a buyer removes all that's theirs, and nothing else" with scenarios, test_tabs {
  at_the_farm(farm => {
    (_, (buyer, id)) = (farm.buyer("Sklep", ordered: [1]), farm.followed_up("Bistro"))
    farm.ania.send(Server.closures.add(buyer, days_ago(1), days_ago(0), ""))
    farm.ania.send(Server.check_ins.record(buyer, days_ago(1), :spoke, ""))
    if each(false, true) {
      farm.ania.send(Server.losses.mark_lost(buyer, id, :price, ""))
    }

    tab = farm.owner.open_tab("/buyers/{buyer}")
    tab.click("Delete buyer")
    expect tab.has_text(css("dialog"), "Their 3 orders")
    tab.click("Delete for good")
    expect tab.texts(css(".row-link")) == ["Sklep"] and stored_rows("orders").size == 1
    for table in ["closures", "check_ins", "open_follow_ups", "closed_follow_ups", "explanations"] {
      expect stored_rows(table).is_empty()
    }

    expect farm.ania.send(Server.orders.record(buyer, days_ago(0), "")) fails e
      and e.message == "That buyer isn't in the book."
  })
}

test "a seller can't delete a buyer, nor the owner one who has just ordered"
    with scenarios, test_tabs {
  at_the_farm(farm => {
    buyer = farm.buyer("Bistro")
    deleting =
      Server.deleting.delete_buyer(Seen.of(farm.owner.send(Server.deleting.at_stake(buyer))))
    expect not farm.ania.open_tab("/buyers/{buyer}").is_visible("Delete buyer")
    expect farm.ania.send(deleting) fails e and e.kind is :forbidden
    farm.ania.send(Server.orders.record(buyer, days_ago(0), ""))
    expect farm.owner.send(deleting) fails e and e.message.contains("changed since you saw it")
  })
}
