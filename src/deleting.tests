import test_tabs { css }
import server/scenarios { StoredRow, stored_rows }
import ./check_ins
import ./closures
import ./farm { at_the_farm, february, march }
import ./losses
import ./orders

test "deleting a buyer removes all that's theirs, and nothing else" with scenarios, test_tabs {
  at_the_farm(farm => {
    (_, (buyer, id)) = (farm.buyer("Sklep", ordered: [1]), farm.followed_up("Bistro"))
    farm.ania.send(Server.closures.add(buyer, february(28), march(1), ""))
    farm.ania.send(Server.check_ins.record(buyer, february(28), :spoke, ""))
    farm.set_days_off(buyer, "Sun")
    if each(false, true) {
      farm.ania.send(Server.losses.mark_lost(buyer, id, :price, ""))
    }

    tab = farm.owner.open_tab("/buyers/{buyer}")
    tab.click("Delete buyer")
    expect tab.has_text(css("dialog"), "Their 3 orders")
    tab.click("Delete for good")
    expect tab.texts(css(".row-link")) == ["Sklep"] and stored_rows("orders").size == 1
    for table in [
      "closures", "weeks", "check_ins", "open_follow_ups", "closed_follow_ups", "explanations",
    ] {
      expect stored_rows(table).is_empty()
    }

    expect farm.ania.send(Server.orders.record(buyer, march(1), "")) fails e
      and e.message == "That buyer isn't in the book."
  })
}

test "a seller can't delete a buyer, nor the owner one who has just ordered"
    with scenarios, test_tabs {
  at_the_farm(farm => {
    buyer = farm.buyer("Bistro")
    deleting =
      Server.deleting.delete_buyer(Seen.of(farm.owner.send(Server.deleting.at_stake(buyer))))
    expect not farm.ania.open_tab("/buyers/{buyer}").is_visible("Delete buyer")
    expect farm.ania.send(deleting) fails e and e.kind is :forbidden
    farm.ania.send(Server.orders.record(buyer, march(1), ""))
    expect farm.owner.send(deleting) fails e and e.message.contains("changed since you saw it")
  })
}

fn entries() -> List<StoredRow> {
  tables = ["buyers", "orders", "closures", "check_ins", "closed_follow_ups", "explanations"]
  tables.flat_map(table => stored_rows(table))
}

// This finds the buttons by itself, so it also tries one that's added later.
test "no single press on a buyer's page erases what someone entered" with scenarios, test_tabs {
  at_the_farm(farm => {
    (buyer, id) = farm.followed_up("Bistro")
    farm.ania.send(Server.check_ins.record(buyer, march(1), :spoke, "They'll think about it"))
    farm.ania.send(Server.closures.add(buyer, march(6), march(7), "Holiday"))
    if each(false, true) {
      farm.ania.send(Server.losses.mark_lost(buyer, id, :price, "Too dear"))
    }

    (before, tab) = (entries(), farm.owner.open_tab("/buyers/{buyer}"))
    labeled = tab.texts(css("main button")).filter(text => not text.is_empty())
    var buttons = labeled.map(text => css("main button", text: text))
    for list in [".history", ".closures"] {
      for row in 1..=tab.count(css("{list} li")) {
        icon = css("{list} li:nth-child({row}) button")
        if tab.count(icon) > 0 { buttons.push(icon) }
      }
    }

    expect buttons.size == tab.count(css("main button"))
    for button in buttons {
      tab.click(button)
      expect entries() == before
      tab.press("escape")
    }

    expect entries() == before
  })
}
