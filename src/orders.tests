import tasks
import test_tabs { css, wait }
import server/scenarios { kill, move_clock, start, stored_rows }
import ./farm { at_the_farm, february, march }
import ./history

test "an order is dated today unless the seller says otherwise" with scenarios, test_tabs {
  at_the_farm(farm => {
    tab = farm.marek.open_tab("/buyers/{farm.buyer("Bistro", ordered: [3, 10])}")
    tab.click("Record order")
    tab.type("Note", "5 kg of oyster")
    tab.click("Save order")
    expect tab.texts(css(".history time")) == ["1 Mar 2027", "26 Feb 2027", "19 Feb 2027"]
    expect tab.texts(css(".history small")) == ["Marek", "Ania", "Ania"]
    expect tab.texts(css(".history .note")) == ["5 kg of oyster"]
  })
}

test "a page that's left open overnight offers the new day" with scenarios, test_tabs {
  at_the_farm(farm => {
    tab = farm.ania.open_tab("/buyers/{farm.buyer("Bistro")}")
    move_clock(14h)  // It's midnight in Poland, but not yet in UTC.
    wait(5s)
    tab.click("Record order")
    expect tab.value("Ordered on") == "2027-03-02"
    tab.click("Save order")
    expect tab.texts(css(".history time")) == ["2 Mar 2027"]
  })
}

test "every dialog that's open at midnight moves on to the new day" with scenarios, test_tabs {
  at_the_farm(farm => {
    id = farm.buyer("Bistro")
    (button, field) = each(
      ("Record order", "Ordered on"),
      ("Log call", "Called on"),
      ("Add closure", "First day closed"),
      ("Record orders", "Ordered on"),
    )

    tab = farm.ania.open_tab(if button == "Record orders" { "/" } else { "/buyers/{id}" })
    tab.click(button)

    // This one keeps the date of the order before.
    if button == "Record orders" and each(false, true) {
      tab.type(field, each("2027-03-01", "2027-02-26"))
      tab.type("Who ordered?", "bis")
      tab.press_in("Who ordered?", "enter")
      tab.click("Save order")
    }

    move_clock(14h)
    wait(5s)
    expect tab.value(field) == "2027-03-02"
  })
}

test "an order with a wrong date is refused, with the reason" with scenarios {
  at_the_farm(farm => {
    id = farm.buyer("Bistro", ordered: [2])
    (day, reason) = each(
      (march(2), "That day hasn't come yet."),
      (february(27), "Ania has already entered their order for that day."),
      (Date { year: 27, month: 3, day: 1 }, "Check the year. 0027-03-01 is too long ago."),
    )
    expect farm.marek.send(Server.orders.record(id, day, "")) fails e and e.message == reason
  })
}

test "a seller removes their own order, and only the owner another's" with scenarios, test_tabs {
  at_the_farm(farm => {
    id = farm.buyer("Bistro", ordered: [1, 2])
    expect not farm.marek.open_tab("/buyers/{id}").is_visible("Remove the order of 28 Feb 2027")
    expect farm.marek.send(Server.orders.remove(id, february(28))) fails e and e.kind is :forbidden

    tab = farm.ania.open_tab("/buyers/{id}")
    tab.click("Remove the order of 28 Feb 2027")
    tab.click("Remove")
    expect tab.texts(css(".history time")) == ["27 Feb 2027"]
    farm.owner.send(Server.orders.remove(id, february(27)))
    expect farm.ania.send(Server.history.newest(id, 9)).entries.is_empty()
  })
}

test "an order whose reply is lost is saved once, and outlasts a crash" with scenarios, test_tabs {
  at_the_farm(farm => {
    id = farm.buyer("Bistro")
    tab = farm.ania.open_tab("/buyers/{id}")
    tab.click("Record order")
    tab.set_network(:lost_reply(1), only: "/_calls/orders/record")
    tab.click("Save order")
    wait(10s)
    expect not tab.is_visible("Save order")
    kill()
    start([])
    expect farm.ania.send(Server.history.newest(id, 9)).entries.size == 1
  })
}

test "a long history is shown a part at a time" with scenarios, test_tabs {
  at_the_farm(farm => {
    tab = farm.ania.open_tab("/buyers/{farm.buyer("Bistro", ordered: List.filled_by(13, i => i))}")
    expect tab.count(css(".history li")) == 12
    tab.click("Show earlier")
    expect tab.count(css(".history li")) == 13 and not tab.is_visible("Show earlier")
  })
}

test "two sellers enter the same order at once, and it's saved once" with scenarios {
  at_the_farm(farm => {
    (id, _) = farm.followed_up("Bistro")
    (sellers, ordering) =
      ([copy farm.ania, copy farm.marek], Server.orders.record(id, march(1), ""))
    simulate(only: [], () => {
      replies = tasks.map_index(2, i => sellers[i].post_call(ordering))
      expect replies.count(reply => reply.status() == 200) == 1
      expect replies.count(reply => reply.contains("has already entered")) == 1
    })

    expect stored_rows("orders").size == 4 and stored_rows("closed_follow_ups").size == 1
  })
}
