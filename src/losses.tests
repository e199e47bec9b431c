import tasks
import test_tabs { css, wait }
import server/scenarios { TestClient, kill, move_clock, start, stored_rows }
import ./buyers
import ./farm { Farm, at_the_farm, days_ago, february, january, march }
import ./follow_ups
import ./orders
import ./quiet
import ./results

fn status_of(farm: Farm, buyer: Str) -> Text {
  farm.owner.send(Server.buyers.profile(buyer)).standing.status.name
}

test "a lost buyer leaves the quiet list, until they order again" with scenarios {
  at_the_farm(farm => {
    (buyer, id) = farm.followed_up("Bistro")
    farm.ania.send(Server.losses.mark_lost(buyer, id, :price, ""))
    expect farm.ania.send(Server.quiet.ranking()).flagged.is_empty()
    expect farm.owner.send(Server.follow_ups.assign(buyer, farm.marek_id)) fails e
      and e.message == "Bistro has been marked lost."
    farm.marek.send(Server.orders.record(buyer, january(19), ""))
    expect status_of(farm, buyer) == "lost"
    farm.marek.send(Server.orders.record(buyer, march(1), ""))
    expect status_of(farm, buyer) == "steady"
    farm.marek.send(Server.orders.remove(buyer, march(1)))
    expect status_of(farm, buyer) == "lost" and farm.seller_of(buyer) is none
  })
}

test "an order from before the loss, entered late, doesn't bring a buyer back" with scenarios {
  at_the_farm(farm => {
    (buyer, id) = farm.followed_up("Bistro")
    farm.ania.send(Server.losses.mark_lost(buyer, id, :shut_down, ""))
    farm.marek.send(Server.orders.record(buyer, february(12), ""))
    expect status_of(farm, buyer) == "lost"
    expect farm.owner.send(Server.results.within(:month)).map(it => (it.outcome.name, it.day))
      == [("lost", march(1))]

    // The owner can still have another try.
    farm.owner.send(Server.losses.reopen(buyer, id))
    expect farm.seller_of(buyer) == "Ania"
  })
}

test "only the follow-up's seller or the owner marks a buyer lost, with a reason" with scenarios {
  at_the_farm(farm => {
    (buyer, id) = farm.followed_up("Bistro")
    expect farm.marek.send(Server.losses.mark_lost(buyer, id, :price, "")) fails e
      and e.message == "Ania has this follow-up, so only they or the owner can mark it lost."
    expect farm.ania.send(Server.losses.mark_lost(buyer, id, :other, " ")) fails e
      and e.message == "Say in a few words what happened."
    farm.owner.send(Server.losses.mark_lost(buyer, id, :other, "They grow their own"))
    expect farm.ania.send(Server.losses.mark_lost(buyer, id, :price, "")) fails e
      and e.message == "Owner has already marked them lost."
  })
}

test "nobody can mark a buyer lost once a colleague has entered an order" with scenarios {
  at_the_farm(farm => {
    (buyer, id) = farm.followed_up("Bistro")
    farm.marek.send(Server.orders.record(buyer, february(10), ""))

    // They're still quiet, so they can have a second follow-up, which the old screen doesn't show.
    if each(false, true) {
      farm.owner.send(Server.follow_ups.assign(buyer, farm.ania_id))
    }

    for person in [copy farm.ania, copy farm.owner] {
      expect person.send(Server.losses.mark_lost(buyer, id, :price, "")) fails e
        and e.message == "Marek has entered an order from them, which closed this follow-up."
    }
  })
}

test "when an order and a loss come at once, the buyer doesn't end up lost" with scenarios {
  at_the_farm(farm => {
    (buyer, id) = farm.followed_up("Bistro")
    simulate(only: [], () => {
      (ordering, losing) = tasks.all(
        () => farm.marek.post_call(Server.orders.record(buyer, march(1), "")),
        () => farm.ania.post_call(Server.losses.mark_lost(buyer, id, :price, "")),
      )

      expect ordering.status() == 200
      expect losing.status() == 200 or losing.contains("Marek has entered an order")
      expect stored_rows("explanations").size == if losing.status() == 200 { 1 } else { 0 }
    })

    expect status_of(farm, buyer) == "steady" and farm.seller_of(buyer) is none
  })
}

test "the reason for a loss is shown only to the owner and whoever wrote it" with scenarios {
  at_the_farm(farm => {
    (buyer, id) = farm.followed_up("Bistro")
    farm.ania.send(Server.losses.mark_lost(buyer, id, :delivery, "Marek was late twice"))
    asking = Server.losses.current(buyer)
    expect farm.ania.send(asking)?.why?.note == "Marek was late twice"
    expect farm.owner.send(asking)?.why?.note == "Marek was late twice"
    expect farm.marek.send(asking) is some(loss) and loss.why is none
  })
}

test "only the owner reopens a lost follow-up, and not after an order" with scenarios {
  at_the_farm(farm => {
    (buyer, id) = farm.followed_up("Bistro")
    farm.ania.send(Server.losses.mark_lost(buyer, id, :price, ""))
    expect farm.ania.send(Server.losses.reopen(buyer, id)) fails e and e.kind is :forbidden
    farm.owner.send(Server.losses.reopen(buyer, id))
    expect farm.seller_of(buyer) == "Ania" and stored_rows("explanations").is_empty()

    farm.ania.send(Server.losses.mark_lost(buyer, id, :quality, ""))
    farm.marek.send(Server.orders.record(buyer, march(1), ""))
    expect farm.owner.send(Server.losses.reopen(buyer, id)) fails e
      and e.message == "They aren't marked lost any more."
  })
}

test "a buyer whose follow-up is opened again isn't lost from an earlier one" with scenarios {
  at_the_farm(farm => {
    (buyer, id) = farm.followed_up("Bistro")
    farm.ania.send(Server.losses.mark_lost(buyer, id, :price, ""))
    farm.marek.send(Server.orders.record(buyer, march(1), ""))
    move_clock(24h * 10)
    farm.owner.send(Server.follow_ups.assign(buyer, farm.marek_id))
    farm.marek.send(Server.orders.record(buyer, march(11), ""))
    for day in [march(1), march(11)] { farm.marek.send(Server.orders.remove(buyer, day)) }

    expect farm.seller_of(buyer) == "Marek" and status_of(farm, buyer) == "quiet"
    expect farm.owner.send(Server.losses.current(buyer)) is none
  })
}

// ## Through the page

test "a seller marks a buyer lost, and the owner reopens it" with scenarios, test_tabs {
  at_the_farm(farm => {
    (buyer, _) = farm.followed_up("Bistro")
    mareks = farm.marek.open_tab("/buyers/{buyer}")
    expect not mareks.is_visible("Mark Bistro lost")
    tab = farm.ania.open_tab("/follow-ups")
    tab.click("Mark Bistro lost")
    tab.click("Quality")
    tab.type("What happened?", "Bruised caps")
    tab.click("Mark as lost")
    expect tab.is_visible("Nobody to call")

    wait(3s)
    expect mareks.texts(css(".event"))[..2] == ["Lost", "Assigned to Ania"]
    expect not mareks.received_text().contains("Bruised")
      and not mareks.screen().contains("Quality")
    expect not mareks.is_visible("Reopen the follow-up")
    office = farm.owner.open_tab("/buyers/{buyer}")
    expect office.texts(css(".event"))[0] == "Lost: Quality" and office.is_visible("Bruised caps")
    office.click("Reopen the follow-up")
    office.click("Erase and reopen")
    expect office.texts(css("header .badges")) == ["Quiet"] and farm.seller_of(buyer) == "Ania"
  })
}

test "the owner is asked before a loss's reason is erased" with scenarios, test_tabs {
  at_the_farm(farm => {
    (buyer, id) = farm.followed_up("Karczma")
    farm.ania.send(Server.losses.mark_lost(buyer, id, :price, "Cheaper at the market"))
    tab = farm.owner.open_tab("/buyers/{buyer}")
    tab.click("Reopen the follow-up")
    expect status_of(farm, buyer) == "lost"
    for words in ["Price", "Cheaper at the market", "erased from the history and the results"] {
      expect tab.texts(css("dialog")) is [question] and question.contains(words)
    }

    if each(true, false) { tab.click("Keep them lost") } else { tab.press("escape") }
    expect status_of(farm, buyer) == "lost"
    expect tab.texts(css(".event"))[0] == "Lost: Price"
    expect tab.texts(css(".history .note")) == ["Cheaper at the market"]
    expect farm.owner.send(Server.results.within(:all_time)) is [lost]
      and lost.reason == :price
      and lost.note == "Cheaper at the market"

    tab.click("Reopen the follow-up")
    tab.click("Erase and reopen")
    expect farm.seller_of(buyer) == "Ania"
    expect tab.texts(css(".event")) == ["Assigned to Ania", "Ordered", "Ordered", "Ordered"]
    expect farm.owner.send(Server.results.within(:all_time)).is_empty()
  })
}

test "a reason that's given while the owner is being asked isn't erased unseen"
    with scenarios, test_tabs {
  at_the_farm(farm => {
    (buyer, id) = farm.followed_up("Karczma")
    farm.ania.send(Server.losses.mark_lost(buyer, id, :price, ""))
    tab = farm.owner.open_tab("/buyers/{buyer}")
    tab.click("Reopen the follow-up")
    expect tab.texts(css("dialog p"))
      == ["Ania's reason: Price. The reason will be erased from the history and the results."]

    tab.set_network(:offline)
    farm.owner.send(Server.losses.reopen(buyer, id))
    farm.ania.send(Server.losses.mark_lost(buyer, id, :quality, "Bruised caps"))
    tab.set_network(:ok)
    tab.click("Erase and reopen")
    expect status_of(farm, buyer) == "lost"
    expect tab.texts(css("dialog p")) is [question]
      and question.starts_with("Ania's reason: Quality. Their note: “Bruised caps”")
    tab.click("Erase and reopen")
    expect farm.seller_of(buyer) == "Ania"
  })
}

test "a seller who is marking a buyer lost is told that an order has just come"
    with scenarios, test_tabs {
  at_the_farm(farm => {
    (buyer, _) = farm.followed_up("Bistro")
    tab = farm.ania.open_tab("/follow-ups")
    tab.click("Mark Bistro lost")
    tab.click("Price")
    farm.marek.send(Server.orders.record(buyer, march(1), ""))
    wait(3s)
    tab.click("Mark as lost")
    expect tab.is_visible("Marek has entered an order from them, which closed this follow-up.")
    expect status_of(farm, buyer) == "steady"
  })
}

// ## Any steps in any order, against a plain model

type Who = ania | marek | owner
type Step = order(Who) | assign | hand_over | call_off | lose(Who) | reopen | restart
type Steps = List<Step> where it.size <= 12

// The buyer's last order is so old that they're still quiet, or still lost, after a few more.
data Model { seller: Who? = :ania, is_lost: Bool = false, new_orders: Int = 0, results: Int = 0 }

// Returns whether the step is allowed.
fn Model.apply(edit self, step: Step) -> Bool {
  is_open = @seller is not none and not @is_lost
  match step {
    :order(_) => {
      if is_open { (@seller, @results) = (none, @results + 1) }
      @new_orders += 1
    }
    :assign if @seller is none => @seller = :ania
    :hand_over if is_open => @seller = :marek
    :call_off if is_open => @seller = none
    :lose(who) if is_open and (who == @seller or who is :owner) =>
      (@is_lost, @results) = (true, @results + 1)
    :reopen if @is_lost => (@is_lost, @results) = (false, @results - 1)
    :restart => {}
    else => return false
  }

  true
}

fn client(farm: Farm, who: Who) -> TestClient {
  match who {
    :ania => farm.ania
    :marek => farm.marek
    :owner => farm.owner
  }
}

// `id` is the last follow-up that anyone saw, which may be long closed.
fn take_step(farm: Farm, step: Step, buyer: Str, id: Str, day: Date) {
  match step {
    :order(who) => client(farm, who).send(Server.orders.record(buyer, day, ""))
    :assign => farm.owner.send(Server.follow_ups.assign(buyer, farm.ania_id))
    :hand_over => farm.owner.send(Server.follow_ups.hand_over(buyer, id, farm.marek_id))
    :call_off => farm.owner.send(Server.follow_ups.call_off(buyer, id))
    :lose(who) => client(farm, who).send(Server.losses.mark_lost(buyer, id, :price, ""))
    :reopen => farm.owner.send(Server.losses.reopen(buyer, id))
    :restart => {
      kill()
      start([])
    }
  }
}

test "orders, assignments and losses in any order are allowed just as a model says" (steps: Steps)
    with scenarios {
  set_time_limit(5m)
  at_the_farm(farm => {
    buyer = farm.buyer("Bistro", ordered: [100, 101, 102])
    take_step(farm, :assign, buyer, "", march(1))
    var model = Model {}, id = ""
    for step in steps {
      if farm.owner.send(Server.buyers.profile(buyer)).follow_up is some(open) { id = open.id }
      day = days_ago(99 - model.new_orders)
      if model.apply(step) {
        take_step(farm, step, buyer, id, day)
      } else {
        expect take_step(farm, step, buyer, id, day) fails e and e.kind is :invalid | :forbidden
      }

      seller = if model.is_lost { none } else { model.seller.map(who => Text(who.name)) }
      expect farm.seller_of(buyer).map(name => name.lower_ascii()) == seller
      expect status_of(farm, buyer) == if model.is_lost { "lost" } else { "quiet" }
      expect farm.owner.send(Server.results.within(:all_time)).size == model.results
    }
  })
}
