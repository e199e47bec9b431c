import test_tabs { css, wait }
import server/scenarios { move_clock, stored_rows }
import ./account
import ./farm { at_the_farm, february, january, march }
import ./history { Event }
import ./orders
import ./people
import ./results
import ./buyers

test "the owner assigns a quiet buyer, hands them over, and calls it off" with scenarios {
  at_the_farm(farm => {
    (buyer, id) = farm.followed_up("Bistro")
    expect farm.seller_of(buyer) == "Ania"
    farm.owner.send(Server.follow_ups.hand_over(buyer, id, farm.marek_id))
    expect farm.seller_of(buyer) == "Marek"
    farm.owner.send(Server.follow_ups.call_off(buyer, id))
    expect farm.seller_of(buyer) is none

    // A screen that still shows the first follow-up can't touch the second.
    farm.owner.send(Server.follow_ups.assign(buyer, farm.ania_id))
    expect farm.owner.send(Server.follow_ups.call_off(buyer, id)) fails e
      and e.message == "That follow-up has been called off."
  })
}

test "a seller can't assign, hand over or call off" with scenarios {
  at_the_farm(farm => {
    ((buyer, id), other) = (farm.followed_up("Bistro"), farm.quiet_buyer("Sklep"))
    for call in [
      Server.follow_ups.assign(other, farm.ania_id),
      Server.follow_ups.hand_over(buyer, id, farm.marek_id),
      Server.follow_ups.call_off(buyer, id),
    ] {
      expect farm.ania.send(call) fails e and e.kind is :forbidden
    }
  })
}

test "only a flagged buyer is assigned, once, to someone who can sign in" with scenarios {
  at_the_farm(farm => {
    farm.owner.send(Server.people.set_disabled(farm.marek_id, true))
    farm.owner.send(Server.people.invite("Ola", "ola@example.com", :seller))
    invitee = farm.owner.send(Server.people.list()).first_where(it => it.is_invited)?.id
      else panic("Ola is listed")
    (quiet, ania) = (farm.quiet_buyer("Quiet"), farm.ania_id)
    for (buyer, seller, reason) in [
      (farm.buyer("New", ordered: [90, 91]), copy ania, "fewer than three orders"),
      (farm.buyer("Steady", ordered: [7, 14, 21]), copy ania, "isn't beyond their usual gap"),
      (farm.followed_up("Taken").0, copy ania, "already been assigned to Ania"),
      (copy quiet, copy farm.marek_id, "can't sign in"),
      (copy quiet, copy invitee, "can't sign in"),
      (copy quiet, "nobody", "can't sign in"),
    ] {
      expect farm.owner.send(Server.follow_ups.assign(buyer, seller)) fails e
        and e.message.contains(reason)
    }
  })
}

test "an order entered by anyone closes the follow-up" with scenarios {
  at_the_farm(farm => {
    for person in [copy farm.ania, copy farm.marek, copy farm.owner] {
      name = person.send(Server.account.me()).name
      (buyer, id) = farm.followed_up("Bistro {name}")
      person.send(Server.orders.record(buyer, february(10), ""))
      expect farm.seller_of(buyer) is none
      expect farm.owner.send(Server.follow_ups.hand_over(buyer, id, farm.marek_id)) fails e
        and e.message == "{name} has entered an order from them, which closed this follow-up."
    }
  })
}

test "whatever fails, an order is never saved with its follow-up left open" with scenarios {
  set_time_limit(2m)
  at_the_farm(farm => {
    (buyer, _) = farm.followed_up("Bistro")
    reply = simulate(() => farm.marek.post_call(Server.orders.record(buyer, march(1), "")))
    is_saved = stored_rows("orders").size == 4
    expect is_saved == stored_rows("open_follow_ups").is_empty()
    expect is_saved == (stored_rows("closed_follow_ups").size == 1)
    if reply.end is :status(200) { expect is_saved }
  })
}

test "past orders can't be added or removed while a follow-up is open" with scenarios {
  at_the_farm(farm => {
    (buyer, _) = farm.followed_up("Bistro")
    expect farm.marek.send(Server.orders.record(buyer, february(8), "")) fails e
      and e.message.contains("before their last order, on 9 February 2027")
    expect farm.ania.send(Server.orders.remove(buyer, february(9))) fails e
      and e.message.contains("while they're being followed up")
    expect farm.seller_of(buyer) == "Ania"
  })
}

test "removing a mistaken order opens the follow-up again, unless another has come" with scenarios {
  at_the_farm(farm => {
    (buyer, _) = farm.followed_up("Bistro")
    for day in [march(1), february(28)] { farm.marek.send(Server.orders.record(buyer, day, "")) }

    farm.marek.send(Server.orders.remove(buyer, march(1)))
    expect farm.seller_of(buyer) is none
    farm.marek.send(Server.orders.remove(buyer, february(28)))
    expect farm.seller_of(buyer) == "Ania"
    expect stored_rows("closed_follow_ups").is_empty()
  })
}

test "a follow-up that was called off doesn't stop the one before it from reopening"
    with scenarios {
  at_the_farm(farm => {
    (buyer, anias) = farm.followed_up("Bistro")
    move_clock(24h)
    farm.ania.send(Server.orders.record(buyer, march(2), ""))
    move_clock(24h * 14)
    farm.owner.send(Server.follow_ups.assign(buyer, farm.marek_id))
    mareks = farm.owner.send(Server.buyers.profile(buyer)).follow_up?.id else panic("it's open")
    farm.owner.send(Server.follow_ups.call_off(buyer, mareks))
    farm.ania.send(Server.orders.remove(buyer, march(2)))
    expect farm.seller_of(buyer) == "Ania"
    expect farm.owner.send(Server.results.within(:all_time)).is_empty()

    // The history doesn't record a handover, which README.md lists as a limit.
    farm.owner.send(Server.follow_ups.hand_over(buyer, anias, farm.marek_id))
    expect farm.owner.send(Server.history.newest(buyer, 9)).entries.map(it => (it.day, it.event))
      == [
        (march(1), Event.assigned("Marek")),
        (february(9), Event.order),
        (february(2), Event.order),
        (january(26), Event.order),
      ]
  })
}

test "a follow-up isn't opened again for a buyer who is left with two orders" with scenarios {
  at_the_farm(farm => {
    (buyer, _) = farm.followed_up("Bistro")
    farm.ania.send(Server.orders.record(buyer, march(1), ""))
    for day in [january(26), march(1)] { farm.ania.send(Server.orders.remove(buyer, day)) }
    expect farm.seller_of(buyer) is none
  })
}

// ## Through the page

test "a buyer who is assigned appears on that seller's list, until they order"
    with scenarios, test_tabs {
  at_the_farm(farm => {
    _ = (farm.quiet_buyer("Bistro"), farm.quiet_buyer("Sklep"), farm.followed_up("Hotel"))
    (office, mareks) = (farm.owner.open_tab("/"), farm.marek.open_tab("/follow-ups"))
    expect mareks.is_visible("Nobody to call")
    office.click("Assign Bistro")
    expect office.texts(css("[role=menuitem] small")) == ["1 open", "0 open", "0 open"]
    office.click("To Marek")
    expect office.texts(css(".stats dt + dd")) == ["3", "1", "0", "0"]
    wait(3s)
    expect mareks.texts(css(".cards h2")) == ["Bistro"] and mareks.texts(css(".count")) == ["1"]

    mareks.click("Record an order from Bistro")
    mareks.click("Save order")
    expect mareks.is_visible("Nobody to call")
    mareks.click("Everyone's")
    expect mareks.texts(css(".cards h2")) == ["Hotel"]
    expect not mareks.is_visible("Hand over Hotel")
    expect not farm.marek.open_tab("/").is_visible("Assign Sklep")
  })
}

test "the owner sees that a seller has left, and hands their buyer over" with scenarios, test_tabs {
  at_the_farm(farm => {
    (buyer, _) = farm.followed_up("Bistro")
    farm.owner.send(Server.people.set_disabled(farm.ania_id, true))
    tab = farm.owner.open_tab("/buyers/{buyer}")
    expect tab.texts(css(".holder .name")) == ["Ania (has left)"]
    tab.click("Hand over Bistro")
    tab.click("To Marek")
    expect tab.texts(css(".holder .name")) == ["Marek"]
    tab.click("Hand over Bistro")
    tab.click("Call off the follow-up")
    tab.click("Call it off")
    expect tab.is_visible("Assign Bistro")
  })
}
