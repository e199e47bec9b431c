import random
import tasks
import test_tabs { BrowserTab, css, wait }
import unicode
import server/scenarios { kill, move_clock, start, stored_rows }
import ./farm { Farm, at_the_farm, days_ago, february, march, respelled }
import ./history
import ./buyers

test "an order is dated today unless the seller says otherwise" with scenarios, test_tabs {
  at_the_farm(farm => {
    tab = farm.marek.open_tab("/buyers/{farm.buyer("Bistro", ordered: [3, 10])}")
    tab.click("Record order")
    tab.type("Note", "5 kg of oyster")
    tab.click("Save order")
    expect tab.texts(css(".history time")) == ["1 Mar 2027", "26 Feb 2027", "19 Feb 2027"]
    expect tab.texts(css(".history small")) == ["Marek", "Ania", "Ania"]
    expect tab.texts(css(".history .note")) == ["5 kg of oyster"]
  })
}

test "a page that's left open overnight offers the new day" with scenarios, test_tabs {
  at_the_farm(farm => {
    tab = farm.ania.open_tab("/buyers/{farm.buyer("Bistro")}")
    move_clock(14h)  // It's midnight in Poland, but not yet in UTC.
    wait(5s)
    tab.click("Record order")
    expect tab.value("Ordered on") == "2027-03-02"
    tab.click("Save order")
    expect tab.texts(css(".history time")) == ["2 Mar 2027"]
  })
}

test "Record orders, left open overnight, dates the morning's order today"
    with scenarios, test_tabs {
  at_the_farm(farm => {
    id = farm.buyer("Bistro")
    tab = farm.ania.open_tab("/")
    tab.click("Record orders")
    move_clock(21h)
    wait(5s)
    tab.type("Who ordered?", "bis")
    tab.press_in("Who ordered?", "enter")
    tab.click("Save order")
    expect farm.ania.send(Server.buyers.profile(id)).standing.last_order == march(2)
  })
}

test "every dialog that's open at midnight moves on to the new day" with scenarios, test_tabs {
  at_the_farm(farm => {
    id = farm.buyer("Bistro")
    (button, field) = each(
      ("Record order", "Ordered on"),
      ("Log call", "Called on"),
      ("Add closure", "First day closed"),
      ("Record orders", "Ordered on"),
    )

    tab = farm.ania.open_tab(if button == "Record orders" { "/" } else { "/buyers/{id}" })
    tab.click(button)

    // This one keeps the date of the order before.
    if button == "Record orders" and each(false, true) {
      tab.type(field, each("2027-03-01", "2027-02-26"))
      tab.type("Who ordered?", "bis")
      tab.press_in("Who ordered?", "enter")
      tab.click("Save order")
    }

    move_clock(14h)
    wait(5s)
    expect tab.value(field) == "2027-03-02"
  })
}

test "a wrong date is refused, with the reason" with scenarios {
  at_the_farm(farm => {
    id = farm.buyer("Bistro", ordered: [2])
    (day, reason) = each(
      (march(2), "That day hasn't come yet."),
      (february(27), "Ania has already entered their order for that day."),
      (Date { year: 27, month: 3, day: 1 }, "Check the year. 0027-03-01 is too long ago."),
    )
    expect farm.marek.send(Server.orders.record(id, day, "")) fails e and e.message == reason
  })
}

test "a seller removes their own order, and only the owner another's" with scenarios, test_tabs {
  at_the_farm(farm => {
    id = farm.buyer("Bistro", ordered: [1, 2])
    expect not farm.marek.open_tab("/buyers/{id}").is_visible("Remove the order of 28 Feb 2027")
    expect farm.marek.send(Server.orders.remove(id, february(28))) fails e and e.kind is :forbidden

    tab = farm.ania.open_tab("/buyers/{id}")
    tab.click("Remove the order of 28 Feb 2027")
    tab.click("Remove")
    expect tab.texts(css(".history time")) == ["27 Feb 2027"]
    farm.owner.send(Server.orders.remove(id, february(27)))
    expect farm.ania.send(Server.history.newest(id, 9)).entries.is_empty()
  })
}

test "an order whose reply is lost is saved once, and outlasts a crash" with scenarios, test_tabs {
  at_the_farm(farm => {
    id = farm.buyer("Bistro")
    tab = farm.ania.open_tab("/buyers/{id}")
    tab.click("Record order")
    tab.set_network(:lost_reply(1), only: "/_calls/orders/record")
    tab.click("Save order")
    wait(10s)
    expect not tab.is_visible("Save order")
    kill()
    start([])
    expect farm.ania.send(Server.history.newest(id, 9)).entries.size == 1
  })
}

test "a long history is shown a part at a time" with scenarios, test_tabs {
  at_the_farm(farm => {
    tab = farm.ania.open_tab("/buyers/{farm.buyer("Bistro", ordered: List.filled_by(13, i => i))}")
    expect tab.count(css(".history li")) == 12
    tab.click("Show earlier")
    expect tab.count(css(".history li")) == 13 and not tab.is_visible("Show earlier")
  })
}

test "a day's orders are entered one after another" with scenarios, test_tabs {
  at_the_farm(farm => {
    ids = [farm.buyer("Żółta Kurka"), farm.buyer("Bar Photo"), farm.buyer("Hotel")]
    tab = farm.marek.open_tab("/")
    tab.click("Record orders")
    tab.type("Ordered on", "2027-02-26")
    for typed in ["zolta", "hot"] {
      tab.type("Who ordered?", typed)
      tab.press_in("Who ordered?", "enter")
      tab.click("Save order")
      expect tab.value("Who ordered?") == "" and tab.is_focused("Who ordered?")
    }

    last_orders = ids.map(id => farm.ania.send(Server.buyers.profile(id)).standing.last_order)
    expect last_orders == [some(february(26)), none, some(february(26))]

    tab.type("Who ordered?", "Hotel")
    tab.press_in("Who ordered?", "enter")
    tab.click("Save order")
    expect tab.is_visible("Marek has already entered their order for that day.")
  })
}

test "the first Enter only picks the buyer, so the date can still be changed"
    with scenarios, test_tabs {
  at_the_farm(farm => {
    (id, _) = farm.followed_up("Hotel")
    tab = farm.marek.open_tab("/")
    tab.click("Record orders")
    tab.type("Who ordered?", each("Hotel", "hotel", "Hote"))
    tab.press_in("Who ordered?", each("enter", "shift+enter"))
    expect tab.value("Who ordered?") == "Hotel"
    expect stored_rows("orders").size == 3 and farm.seller_of(id) == "Ania"

    changes_date = each(true, false)
    if changes_date {
      tab.type("Ordered on", "2027-02-26")
      tab.click("Save order")
    } else {
      tab.press_in("Who ordered?", "enter")
    }

    expect stored_rows("orders").size == 4 and farm.seller_of(id) is none
    expect farm.ania.send(Server.buyers.profile(id)).standing.last_order
      == if changes_date { february(26) } else { march(1) }
  })
}

fn offered(tab: BrowserTab) -> List<Text> { tab.texts(css("[role=option]")) }

fn who_has_ordered(farm: Farm) -> List<Text> {
  everyone = farm.owner.send(Server.buyers.list())
  everyone.filter(it => it.last_order is not none).map(it => it.name)
}

// Gives Marek's "Record orders", in a book that has these buyers.
fn recording_for(farm: Farm, names: [Str]) -> BrowserTab {
  for name in names { _ = farm.buyer(name) }
  tab = farm.marek.open_tab("/buyers")
  tab.click("Record orders")
  tab
}

test "a space doesn't hide a buyer, or put another first" with scenarios, test_tabs {
  at_the_farm(farm => {
    names = ["Karczma", "Hotel", "Hotel Polski", "Restauracja Pod Lipami", "Bistro  Rydz"]
    tab = recording_for(farm, names)
    for (typed, found) in [
      ("Karczma ", "Karczma"),
      ("Lipami ", "Restauracja Pod Lipami"),
      ("Bistro Rydz", "Bistro Rydz"),
      ("Hotel ", "Hotel, Hotel Polski"),
    ] {
      tab.type("Who ordered?", typed)
      expect offered(tab).join(", ") == found
    }

    tab.press("enter")
    expect tab.value("Who ordered?") == "Hotel" and who_has_ordered(farm).is_empty()
    tab.press("enter")
    expect who_has_ordered(farm) == ["Hotel"]
  })
}

test "Shift+Enter picks the highlighted buyer, even after another was picked"
    with scenarios, test_tabs {
  at_the_farm(farm => {
    tab = recording_for(farm, ["Bar", "Bar Kurka", "Bar Rydz"])
    tab.type("Who ordered?", "Ba")
    if each(false, true) {
      tab.press("enter")
      tab.press("down")
    }

    tab.press("down")
    tab.press("shift+enter")
    expect tab.value("Who ordered?") == "Bar Kurka" and who_has_ordered(farm).is_empty()
    tab.press("enter")
    expect who_has_ordered(farm) == ["Bar Kurka"]
  })
}

type NameSize = Int where 1 <= it <= 5
type Capitals = as_written | lower | upper
type Keystroke = type_name(NameSize, Capitals) | enter | shift_enter | held_enter | click_option
type Keystrokes = List<Keystroke> where it.size <= 8

fn spelled(name: Str, capitals: Capitals) -> Text {
  match capitals {
    :as_written => name
    :lower => name.lower_ascii()
    :upper => name.upper_ascii()
  }
}

test "Enter saves an order just when its buyer was already picked" (keystrokes: Keystrokes)
    with scenarios, test_tabs {
  set_time_limit(5m)
  at_the_farm(farm => {
    _ = (farm.buyer("Hotel"), farm.buyer("Hotel Polski"))
    tab = farm.marek.open_tab("/")
    tab.click("Record orders")
    tab.type("Who ordered?", "Hotel")
    var is_picked = false, saved = 0
    for keystroke in keystrokes {
      match keystroke {
        :type_name(size, capitals) => {
          tab.type("Who ordered?", "")
          tab.type("Who ordered?", spelled("Hotel".first_bytes(size), capitals))
        }
        :enter => tab.press("enter")
        :shift_enter => tab.press("shift+enter")
        :held_enter => {
          tab.key_down("enter")
          tab.key_repeat("enter")
          tab.key_up("enter")
        }
        :click_option if is_picked => continue
        :click_option => tab.click(css("[role=option]", text: "Hotel"))
      }

      if is_picked and keystroke is not :type_name(_, _) {
        (is_picked, saved) = (false, saved + 1)
        expect tab.value("Who ordered?") == "" and tab.is_focused("Who ordered?")
        tab.type("Ordered on", "{days_ago(saved)}")
        tab.type("Who ordered?", "hotel")
      } else {
        is_picked = keystroke is not :type_name(_, _)
      }

      expect stored_rows("orders").size == saved
      if is_picked { expect tab.value("Who ordered?") == "Hotel" }
    }
  })
}

// Each is the start of another, or has its letters.
const alike = ["Bar", "Bar  Kurka", "Barka", "Bar - Grill", "Laka", "Łąka", "Łąka\u{A0}2", "A Bar"]

test "any part of a name offers its buyer, and the whole name puts them first" (seed: u32)
    with scenarios, test_tabs {
  set_time_limit(5m)
  at_the_farm(farm => {
    tab = recording_for(farm, alike)
    var dice = random.new(seed)
    for name in alike {
      tab.type("Who ordered?", name)
      shown = copy offered(tab)[0]
      expect unicode.words(shown) == unicode.words(name)

      letters = unicode.words(name).join("").chars.list()
      start = dice.below(letters.size)
      part = letters[start..=start + dice.below(letters.size - start)]
      tab.type("Who ordered?", respelled(edit dice, part.map(it => Text("{it}")).join("")))
      expect offered(tab).has(shown)
      tab.type("Who ordered?", respelled(edit dice, letters.map(it => Text("{it}")).join("")))
      expect offered(tab).first() == shown
    }
  })
}

test "Enter picks the buyer whom the list shows, and an order is saved for them alone" (seed: u32)
    with scenarios, test_tabs {
  set_time_limit(5m)
  at_the_farm(farm => {
    tab = recording_for(farm, ["Bar", "Bar Kurka", "Barka", "Laka", "Łąka"])
    var dice = random.new(seed), picked: Text? = none
    while who_has_ordered(farm).is_empty() {
      match dice.below(6) {
        0 => {
          tab.type("Who ordered?", "")
          tab.type("Who ordered?", ["Ba", "bar", "Bar ", "Łąka", "ka", " "][dice.below(6)])
          picked = none
        }
        1 | 2 => tab.press("down")
        3 => tab.press("up")
        else => {
          highlighted = tab.texts(css("[role=option][aria-selected=true]")).first()
          is_saving = highlighted is none and picked is not none
          if not is_saving { picked = highlighted else offered(tab).first() }
          tab.press(["enter", "shift+enter"][dice.below(2)])
          expect who_has_ordered(farm).join(", ") == if is_saving { picked else "" } else { "" }
          expect tab.value("Who ordered?") == if is_saving { "" } else { picked else "" }
        }
      }
    }
  })
}

test "an Enter that comes before the list of buyers saves nothing" with scenarios, test_tabs {
  at_the_farm(farm => {
    _ = farm.buyer("Hotel")
    tab = farm.marek.open_tab("/")
    tab.set_network(:late_request(5s), only: "/_calls/buyers/names")
    tab.click("Record orders")
    tab.type("Who ordered?", each("Hotel", "Hote"))
    tab.press("enter")
    wait(10s)
    expect stored_rows("orders").is_empty()
  })
}

test "two sellers enter the same order at once, and it's saved once" with scenarios {
  at_the_farm(farm => {
    (id, _) = farm.followed_up("Bistro")
    (sellers, ordering) =
      ([copy farm.ania, copy farm.marek], Server.orders.record(id, march(1), ""))
    simulate(only: [], () => {
      replies = tasks.map_index(2, i => sellers[i].post_call(ordering))
      expect replies.count(reply => reply.status() == 200) == 1
      expect replies.count(reply => reply.contains("has already entered")) == 1
    })

    expect stored_rows("orders").size == 4 and stored_rows("closed_follow_ups").size == 1
  })
}
