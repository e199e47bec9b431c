// The dialog "Record orders": which buyers it offers, and when Enter picks one or saves an order.
import random
import test_tabs { BrowserTab, css, wait }
import unicode
import server/scenarios { move_clock, stored_rows }
import ./buyers
import ./farm { Farm, at_the_farm, days_ago, february, march, respelled }

fn offered(tab: BrowserTab) -> List<Text> { tab.texts(css("[role=option]")) }

fn who_has_ordered(farm: Farm) -> List<Text> {
  everyone = farm.owner.send(Server.buyers.list())
  everyone.filter(it => it.last_order is not none).map(it => it.name)
}

// Gives Marek's "Record orders", in a book that has these buyers.
fn recording_for(farm: Farm, names: [Str]) -> BrowserTab {
  for name in names { _ = farm.buyer(name) }
  tab = farm.marek.open_tab("/buyers")
  tab.click("Record orders")
  tab
}

test "a day's orders are entered one after another" with scenarios, test_tabs {
  at_the_farm(farm => {
    ids = [farm.buyer("Żółta Kurka"), farm.buyer("Bar Photo"), farm.buyer("Hotel")]
    tab = farm.marek.open_tab("/")
    tab.click("Record orders")
    tab.type("Ordered on", "2027-02-26")
    for typed in ["zolta", "hot"] {
      tab.type("Who ordered?", typed)
      tab.press_in("Who ordered?", "enter")
      tab.click("Save order")
      expect tab.value("Who ordered?") == "" and tab.is_focused("Who ordered?")
    }

    last_orders = ids.map(id => farm.ania.send(Server.buyers.profile(id)).standing.last_order)
    expect last_orders == [some(february(26)), none, some(february(26))]

    tab.type("Who ordered?", "Hotel")
    tab.press_in("Who ordered?", "enter")
    tab.click("Save order")
    expect tab.is_visible("Marek has already entered their order for that day.")
  })
}

test "a dialog left open overnight dates the morning's order today" with scenarios, test_tabs {
  at_the_farm(farm => {
    id = farm.buyer("Bistro")
    tab = farm.ania.open_tab("/")
    tab.click("Record orders")
    move_clock(21h)
    wait(5s)
    tab.type("Who ordered?", "bis")
    tab.press_in("Who ordered?", "enter")
    tab.click("Save order")
    expect farm.ania.send(Server.buyers.profile(id)).standing.last_order == march(2)
  })
}

test "the first Enter only picks the buyer, so the date can still be changed"
    with scenarios, test_tabs {
  at_the_farm(farm => {
    (id, _) = farm.followed_up("Hotel")
    tab = farm.marek.open_tab("/")
    tab.click("Record orders")
    tab.type("Who ordered?", each("Hotel", "hotel", "Hote"))
    tab.press_in("Who ordered?", each("enter", "shift+enter"))
    expect tab.value("Who ordered?") == "Hotel"
    expect stored_rows("orders").size == 3 and farm.seller_of(id) == "Ania"

    changes_date = each(true, false)
    if changes_date {
      tab.type("Ordered on", "2027-02-26")
      tab.click("Save order")
    } else {
      tab.press_in("Who ordered?", "enter")
    }

    expect stored_rows("orders").size == 4 and farm.seller_of(id) is none
    expect farm.ania.send(Server.buyers.profile(id)).standing.last_order
      == if changes_date { february(26) } else { march(1) }
  })
}

test "a space doesn't hide a buyer, or put another first" with scenarios, test_tabs {
  at_the_farm(farm => {
    names = ["Karczma", "Hotel", "Hotel Polski", "Restauracja Pod Lipami", "Bistro  Rydz"]
    tab = recording_for(farm, names)
    for (typed, found) in [
      ("Karczma ", "Karczma"),
      ("Lipami ", "Restauracja Pod Lipami"),
      ("Bistro Rydz", "Bistro Rydz"),
      ("Hotel ", "Hotel, Hotel Polski"),
    ] {
      tab.type("Who ordered?", typed)
      expect offered(tab).join(", ") == found
    }

    tab.press("enter")
    expect tab.value("Who ordered?") == "Hotel" and who_has_ordered(farm).is_empty()
    tab.press("enter")
    expect who_has_ordered(farm) == ["Hotel"]
  })
}

test "names that begin with what was typed come first, and then those spaced as it was"
    with scenarios, test_tabs {
  at_the_farm(farm => {
    tab = recording_for(farm, ["Bar", "Bar Kurka", "Barka", "A Bar Kurka", "Stara Barka"])
    tab.type("Who ordered?", "bark")
    expect offered(tab) == ["Barka", "Bar Kurka", "Stara Barka", "A Bar Kurka"]
    tab.type("Who ordered?", "bar k")
    expect offered(tab) == ["Bar Kurka", "Barka", "A Bar Kurka", "Stara Barka"]
  })
}

test "fifty buyers are offered at most, in the order of their numbers" with scenarios, test_tabs {
  at_the_farm(farm => {
    names = List.filled_by(60, i => Text("Sklep {i + 1}"))
    tab = recording_for(farm, names.reversed())
    tab.type("Who ordered?", "sklep")
    expect offered(tab) == names[..50]
    tab.type("Who ordered?", "sklep 6")
    expect offered(tab) == ["Sklep 6", "Sklep 60"]
  })
}

test "Shift+Enter picks the highlighted buyer, even after another was picked"
    with scenarios, test_tabs {
  at_the_farm(farm => {
    tab = recording_for(farm, ["Bar", "Bar Kurka", "Bar Rydz"])
    tab.type("Who ordered?", "Ba")
    if each(false, true) {
      tab.press("enter")
      tab.press("down")
    }

    tab.press("down")
    tab.press("shift+enter")
    expect tab.value("Who ordered?") == "Bar Kurka" and who_has_ordered(farm).is_empty()
    tab.press("enter")
    expect who_has_ordered(farm) == ["Bar Kurka"]
  })
}

type NameSize = Int where 1 <= it <= 5
type Capitals = as_written | lower | upper
type Keystroke = type_name(NameSize, Capitals) | enter | shift_enter | held_enter | click_option
type Keystrokes = List<Keystroke> where it.size <= 8

fn spelled(name: Str, capitals: Capitals) -> Text {
  match capitals {
    :as_written => name
    :lower => name.lower_ascii()
    :upper => name.upper_ascii()
  }
}

test "Enter saves an order just when its buyer was already picked" (keystrokes: Keystrokes)
    with scenarios, test_tabs {
  set_time_limit(5m)
  at_the_farm(farm => {
    _ = (farm.buyer("Hotel"), farm.buyer("Hotel Polski"))
    tab = farm.marek.open_tab("/")
    tab.click("Record orders")
    tab.type("Who ordered?", "Hotel")
    var is_picked = false, saved = 0
    for keystroke in keystrokes {
      match keystroke {
        :type_name(size, capitals) => {
          tab.type("Who ordered?", "")
          tab.type("Who ordered?", spelled("Hotel".first_bytes(size), capitals))
        }
        :enter => tab.press("enter")
        :shift_enter => tab.press("shift+enter")
        :held_enter => {
          tab.key_down("enter")
          tab.key_repeat("enter")
          tab.key_up("enter")
        }
        :click_option if is_picked => continue
        :click_option => tab.click(css("[role=option]", text: "Hotel"))
      }

      if is_picked and keystroke is not :type_name(_, _) {
        (is_picked, saved) = (false, saved + 1)
        expect tab.value("Who ordered?") == "" and tab.is_focused("Who ordered?")
        tab.type("Ordered on", "{days_ago(saved)}")
        tab.type("Who ordered?", "hotel")
      } else {
        is_picked = keystroke is not :type_name(_, _)
      }

      expect stored_rows("orders").size == saved
      if is_picked { expect tab.value("Who ordered?") == "Hotel" }
    }
  })
}

// Each is the start of another, or has its letters.
const alike = ["Bar", "Bar  Kurka", "Barka", "Bar - Grill", "Laka", "Łąka", "Łąka\u{A0}2", "A Bar"]

test "any part of a name offers its buyer, and the whole name puts them first" (seed: u32)
    with scenarios, test_tabs {
  set_time_limit(5m)
  at_the_farm(farm => {
    tab = recording_for(farm, alike)
    var dice = random.new(seed)
    for name in alike {
      tab.type("Who ordered?", name)
      shown = copy offered(tab)[0]
      expect unicode.words(shown) == unicode.words(name)

      letters = unicode.words(name).join("").chars.list()
      start = dice.below(letters.size)
      part = letters[start..=start + dice.below(letters.size - start)]
      tab.type("Who ordered?", respelled(edit dice, part.map(it => Text("{it}")).join("")))
      expect offered(tab).has(shown)
      tab.type("Who ordered?", respelled(edit dice, letters.map(it => Text("{it}")).join("")))
      expect offered(tab).first() == shown
    }
  })
}

test "Enter picks the buyer whom the list shows, and an order is saved for them alone" (seed: u32)
    with scenarios, test_tabs {
  set_time_limit(5m)
  at_the_farm(farm => {
    tab = recording_for(farm, ["Bar", "Bar Kurka", "Barka", "Laka", "Łąka"])
    var dice = random.new(seed), picked: Text? = none
    while who_has_ordered(farm).is_empty() {
      match dice.below(6) {
        0 => {
          tab.type("Who ordered?", "")
          tab.type("Who ordered?", ["Ba", "bar", "Bar ", "Łąka", "ka", " "][dice.below(6)])
          picked = none
        }
        1 | 2 => tab.press("down")
        3 => tab.press("up")
        else => {
          highlighted = tab.texts(css("[role=option][aria-selected=true]")).first()
          is_saving = highlighted is none and picked is not none
          if not is_saving { picked = highlighted else offered(tab).first() }
          tab.press(["enter", "shift+enter"][dice.below(2)])
          expect who_has_ordered(farm).join(", ") == if is_saving { picked else "" } else { "" }
          expect tab.value("Who ordered?") == if is_saving { "" } else { picked else "" }
        }
      }
    }
  })
}

test "an Enter that comes before the list of buyers saves nothing" with scenarios, test_tabs {
  at_the_farm(farm => {
    _ = farm.buyer("Hotel")
    tab = farm.marek.open_tab("/")
    tab.set_network(:late_request(5s), only: "/_calls/buyers/names")
    tab.click("Record orders")
    tab.type("Who ordered?", each("Hotel", "Hote"))
    tab.press("enter")
    wait(10s)
    expect stored_rows("orders").is_empty()
  })
}
