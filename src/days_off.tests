import test_tabs { css, wait }
import server/scenarios { move_clock, stored_rows }
import ../share/week { Weekday, off_on }
import ./farm { Farm, at_the_farm, february }
import ./follow_ups
import ./losses
import ./orders
import ./quiet
import ./results
import ../share/buyer_details { Details }
import ./buyers
import ./standing { Gap }

// They ordered every Monday, Tuesday and Wednesday from 1 to 24 February.
fn canteen(farm: Farm) -> Text {
  farm.buyer("Stołówka", ordered: [28, 27, 26, 21, 20, 19, 14, 13, 12, 7, 6, 5])
}

test "a canteen's days off stop its clock" with scenarios {
  at_the_farm(farm => {
    id = canteen(farm)
    expect farm.rhythm_of(id) == (:quiet, 1.0, 5)
    farm.set_days_off(id, "Thu Fri Sat Sun")
    expect farm.rhythm_of(id) == (:steady, 1.0, 1)
    for day_in_march in 2..=8 {
      move_clock(24h)
      expect farm.rhythm_of(id) == match day_in_march {
        2 => (:late, 1.0, 2)
        3..=7 => (:late, 1.0, 3)
        else => (:quiet, 1.0, 4)
      }
    }
  })
}

test "days off are one buyer's, outlast a change of details, and can be undone" with scenarios {
  at_the_farm(farm => {
    (id, other) = (farm.quiet_buyer("Bistro"), farm.quiet_buyer("Sklep"))
    farm.set_days_off(id, "Sun")
    renaming = Edit.of(Details { name: "Bistro" }, Details { name: "Bar" })
    _ = farm.ania.send(Server.buyers.update(id, renaming))
    expect farm.rhythm_of(id) == (:quiet, 6.0, 17) and farm.rhythm_of(other) == (:quiet, 7.0, 20)
    farm.set_days_off(id, "", from: "Sun")
    expect farm.rhythm_of(id) == (:quiet, 7.0, 20)
  })
}

test "a buyer can have five days off, but not six" with scenarios {
  at_the_farm(farm => {
    id = farm.buyer("Kurka")
    expect farm.set_days_off(
      id,
      each("Mon Tue Wed Thu Fri Sat", "Mon Tue Wed Thu Fri Sat Sun"),
    ) fails e and e.message.starts_with("Leave them at least two days a week")
    expect stored_rows("weeks").is_empty()
    farm.set_days_off(id, "Mon Tue Wed Thu Fri")
    expect farm.set_days_off("nobody", "Mon") fails e and e.kind is :not_found
  })
}

test "days off leave a follow-up open, and an order on one closes it" with scenarios {
  at_the_farm(farm => {
    id = canteen(farm)
    farm.owner.send(Server.follow_ups.assign(id, farm.ania_id))
    farm.set_days_off(id, "Thu Fri Sat Sun")
    expect farm.marek.send(Server.quiet.ranking()).flagged.is_empty()
    expect farm.seller_of(id) == "Ania"
    expect farm.owner.send(Server.results.within(:all_time)).is_empty()

    farm.marek.send(Server.orders.record(id, february(27), ""))
    expect farm.seller_of(id) is none
    rows = farm.owner.send(Server.results.within(:all_time))
    expect rows.map(it => (it.seller, it.outcome, it.day))
      == [("Ania", :without_call, february(27))]
    expect farm.ania.send(Server.buyers.profile(id)).standing.gaps.last()
      == Gap { ended_on: february(27), days: 1, left_out: 2 }
  })
}

test "days off don't undo a loss" with scenarios {
  at_the_farm(farm => {
    (buyer, id) = farm.followed_up("Bistro")
    farm.ania.send(Server.losses.mark_lost(buyer, id, :price, ""))
    before = farm.owner.send(Server.results.within(:all_time))
    farm.set_days_off(buyer, "Mon Tue Wed Thu Fri")
    expect farm.rhythm_of(buyer).0 is :lost
    expect farm.owner.send(Server.results.within(:all_time)) == before
  })
}

test "a seller chooses days off by the orders on each day, and sees what's left out"
    with scenarios, test_tabs {
  at_the_farm(farm => {
    tab = farm.marek.open_tab("/buyers/{canteen(farm)}")
    expect tab.texts(css(".week strong")) == ["4", "4", "4", "0", "0", "0", "0"]
    expect tab.count(css(".left-out")) == 0
    tab.click("Choose days off")
    expect tab.texts(css(".day-box small"))[2..4] == ["4 orders", "0 orders"]
    for day in ["Thursday", "Friday", "Saturday", "Sunday"] { tab.click(day) }
    tab.click("Save days off")
    expect tab.texts(css(".week .is-off .sr-only")) == ["Thursday", "Friday", "Saturday", "Sunday"]
    expect tab.texts(css("header .badge")) == ["On rhythm"]
    expect tab.texts(css(".stats dd"))[..5]
      == ["1 day", "Median of 8 gaps", "1 day", "Within their usual gap", "4 days left out"]
    expect tab.texts(css(".gap-chart small")) == [
      "9 Feb", "10 Feb", "15 Feb 4 left out", "16 Feb", "17 Feb", "22 Feb 4 left out", "23 Feb",
      "24 Feb", "So far 4 left out",
    ]
  })
}

test "each box in “Choose days off” saves its own day" with scenarios, test_tabs {
  at_the_farm(farm => {
    tab = farm.marek.open_tab("/buyers/{farm.buyer("Bistro")}")
    for day in Weekday.all {
      for expected in [day.label, ""] {
        tab.click("Choose days off")
        tab.click(day.label)
        tab.click("Save days off")
        expect tab.texts(css(".week .is-off .sr-only")).join(" ") == expected
      }
    }
  })
}

test "the counts by weekday are of the buyer's orders, today and in the 83 days before"
    with scenarios {
  at_the_farm(farm => {
    ids = ["Bar", "Bistro", "Sklep"].map(name => farm.buyer(name, ordered: [0, 1, 8, 83, 84, 85]))
    expect farm.ania.send(Server.days_off.of_buyer(ids[1])).order_counts == [1, 1, 0, 0, 0, 0, 2]
  })
}

test "days off change the ranking, and an out-of-date screen doesn't undo them"
    with scenarios, test_tabs {
  at_the_farm(farm => {
    weekdays = [28, 27, 26, 25, 24, 21, 20, 19, 18, 17, 14, 13, 12, 11, 10]
    hotel = farm.buyer("Hotel", ordered: weekdays)
    _ = farm.buyer("Bar", ordered: [20, 18, 16])
    first = farm.owner.open_tab("/")
    expect first.texts(css(".quiet h3, .times")) == ["10.0×", "Hotel", "8.0×", "Bar"]

    tabs = [farm.ania.open_tab("/buyers/{hotel}"), farm.marek.open_tab("/buyers/{hotel}")]
    for tab in tabs { tab.click("Choose days off") }
    tabs[1].click("Monday")
    is_cut_off = each(false, true)
    if is_cut_off { tabs[1].set_network(:offline) }
    for target in ["Saturday", "Sunday", "Save days off"] { tabs[0].click(target) }
    wait(3s)
    expect first.texts(css(".quiet h3, .times")) == ["8.0×", "Bar", "6.0×", "Hotel"]

    // The first press stops to show Ania's change.
    tabs[1].click("Save days off")
    tabs[1].set_network(:ok)
    wait(20s)
    expect tabs[1].has_text(css("dialog"), "changed")
    expect farm.ania.send(Server.days_off.of_buyer(hotel)).days_off == off_on("Sat Sun")
    tabs[1].click("Save days off")
    expect farm.ania.send(Server.days_off.of_buyer(hotel)).days_off == off_on("Mon Sat Sun")
    expect farm.set_days_off(hotel, "Mon") fails e
      and e.message.contains("changed since you saw it")
  })
}
