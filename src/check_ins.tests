import test_tabs { css }
import server/scenarios { move_clock }
import ./farm { at_the_farm, february, march }
import ./history

test "a logged call shows on the card, and puts the buyer behind those who are waiting"
    with scenarios, test_tabs {
  at_the_farm(farm => {
    ((bistro, _), (sklep, _)) = (farm.followed_up("Bistro"), farm.followed_up("Sklep"))
    farm.ania.send(Server.check_ins.record(sklep, february(9), :spoke, "The day they last ordered"))
    tab = farm.ania.open_tab("/follow-ups")
    expect tab.texts(css(".cards h2")) == ["Bistro", "Sklep"]
    tab.click("Log a call to Bistro")
    tab.click("Left a message")
    tab.type("What did they say?", "The chef is back on Friday")
    tab.click("Save call")

    // A call that's entered later, but was made earlier, isn't the latest.
    farm.marek.send(Server.check_ins.record(bistro, february(28), :no_answer, ""))
    tab.reload()
    expect tab.texts(css(".cards h2")) == ["Sklep", "Bistro"]
    expect tab.texts(css(".progress strong")) == ["Not called yet", "Left a message today"]
    expect tab.texts(css(".progress .note")) == ["The chef is back on Friday"]
    tab.visit("/")
    expect tab.texts(css(".last-call")) == ["Left a message today", "Not called yet"]
  })
}

test "of those who've been called, the one who has waited longest comes first"
    with scenarios, test_tabs {
  at_the_farm(farm => {
    for (name, day) in [("Bistro", march(1)), ("Sklep", february(25))] {
      farm.ania.send(Server.check_ins.record(farm.followed_up(name).0, day, :spoke, ""))
    }

    move_clock(24h)
    tab = farm.ania.open_tab("/follow-ups")
    expect tab.texts(css(".cards h2")) == ["Sklep", "Bistro"]
    expect tab.texts(css(".progress strong"))
      == ["Spoke to them 5 days ago", "Spoke to them yesterday"]
    expect tab.texts(css(".progress small"))[0] == "Called by Ania. Assigned yesterday."
  })
}

test "calls are listed among the orders, and can be removed" with scenarios, test_tabs {
  at_the_farm(farm => {
    id = farm.buyer("Bistro", ordered: [1, 5])
    farm.ania.send(Server.check_ins.record(id, february(28), :spoke, ""))
    farm.marek.send(Server.check_ins.record(id, february(22), :no_answer, ""))
    tab = farm.ania.open_tab("/buyers/{id}")
    expect tab.texts(css(".event")) == ["Ordered", "Spoke to them", "Ordered", "No answer"]
    expect not tab.is_visible("Remove the call of 22 Feb 2027")
    mareks = copy farm.ania.send(Server.history.newest(id, 9)).entries[3]
    expect farm.ania.send(Server.check_ins.remove(id, mareks.day, mareks.id)) fails e
      and e.kind is :forbidden

    tab.click("Remove the call of 28 Feb 2027")
    tab.click("Remove")
    expect tab.texts(css(".event")) == ["Ordered", "Ordered", "No answer"]
  })
}

test "a call can't be dated tomorrow" with scenarios {
  at_the_farm(farm => {
    call = Server.check_ins.record(farm.buyer("Bistro"), march(2), :spoke, "")
    expect farm.ania.send(call) fails e and e.message == "That day hasn't come yet."
  })
}
