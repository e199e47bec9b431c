import calls { Seen }
import tasks
import test_tabs { css, wait }
import server/scenarios { kill, move_clock, start }
import ../share/order_sheet { SheetOrder }
import ../share/week { Weekday, off_on }
import ./buyers
import ./days_off
import ./deleting
import ./farm { Farm, at_the_farm, days_ago, february, march }
import ./importing
import ./losses

fn close_farm(farm: Farm, first: Date, last: Date, reason: Str = "") {
  farm.owner.send(Server.farm_calendar.add_closure(first, last, reason))
}

fn farm_days_off(farm: Farm) -> DaysOff { farm.ania.send(Server.farm_calendar.weekly()) }

test "the farm's day off is left out of a buyer's gaps and silence" with scenarios {
  at_the_farm(farm => {
    id = farm.buyer("Sklep", ordered: [27, 24, 20, 17, 13, 10, 6, 3])
    move_clock(24h)
    expect farm.rhythm_of(id) == (:late, 3.0, 4)
    farm.set_farm_days_off("Sun")
    expect farm.rhythm_of(id) == (:steady, 3.0, 3)
    gaps = farm.ania.send(Server.buyers.profile(id)).standing.gaps
    expect gaps.map(gap => gap.days) == [3, 3, 3, 3, 3, 3, 3]
    move_clock(24h)
    expect farm.rhythm_of(id) == (:late, 3.0, 4)
  })
}

test "neither a seller nor an out-of-date screen changes the farm's days off" with scenarios {
  at_the_farm(farm => {
    farm.set_farm_days_off("Sun")
    clearing = Server.farm_calendar.set_weekly(Edit.of(off_on("Sun"), DaysOff {}))
    expect farm.ania.send(clearing) fails e and e.kind is :forbidden
    expect farm.set_farm_days_off("Sat") fails e and e.message.contains("changed since you saw it")
    expect farm_days_off(farm) == off_on("Sun")
  })
}

test "two days are left to each buyer, and to the farm in an empty book" with scenarios {
  at_the_farm(farm => {
    farm.set_farm_days_off("Sun")
    (id, four) = (farm.buyer("Kurka"), "Mon Tue Wed Thu")
    farm.set_days_off(id, four)
    expect farm.set_days_off(id, "{four} Fri", from: four) fails e
      and e.message
        == "Leave them at least two days a week that are neither their day off nor the farm's."
    farm.set_days_off(id, "{four} Sun", from: four)
    expect farm.set_farm_days_off("Sat Sun", from: "Sun") fails e
      and e.message
        == "That would leave Kurka with fewer than two days a week. Change their days off first."
    expect farm.ania.send(Server.days_off.of_buyer(id)).days_off == off_on("{four} Sun")

    at_stake = farm.owner.send(Server.deleting.at_stake(id))
    farm.owner.send(Server.deleting.delete_buyer(Seen.of(at_stake)))
    expect farm_days_off(farm) == off_on("Sun")
    five = "Wed Thu Fri Sat Sun"
    farm.set_farm_days_off(five, from: "Sun")
    expect farm.set_farm_days_off("Tue {five}", from: five) fails e
      and e.message == "The farm has to keep at least two days a week."
    expect farm_days_off(farm) == off_on(five)
  })
}

test "a refusal of the farm's days off names up to five buyers, even lost ones" with scenarios {
  at_the_farm(farm => {
    (lost, id) = farm.followed_up("bistro")
    farm.ania.send(Server.losses.mark_lost(lost, id, :price, ""))
    farm.set_days_off(lost, "Mon Tue Wed Thu Fri")
    farm.set_days_off(farm.buyer("Already off on Sundays"), "Wed Thu Fri Sat Sun")
    for (name, named) in [
      ("Sklep", "bistro and Sklep"),
      ("Hotel", "bistro, Hotel and Sklep"),
      ("Bar", "Bar, bistro, Hotel and Sklep"),
      ("Kurka", "Bar, bistro, Hotel, Kurka and Sklep"),
      ("Deli", "Bar, bistro, Deli, Hotel, Kurka and 1 more"),
      ("Zajazd", "Bar, bistro, Deli, Hotel, Kurka and 2 more"),
    ] {
      farm.set_days_off(farm.buyer(name), "Mon Tue Wed Thu Fri")
      expect farm.set_farm_days_off("Sun") fails e and e.message.contains("leave {named} with")
    }
  })
}

test "a refusal of the farm's days off sorts Polish names as the Buyers list does" with scenarios {
  at_the_farm(farm => {
    for name in ["Świerk", "bar", "Zajazd", "Łąka", "Mewa"] {
      farm.set_days_off(farm.buyer(name), "Mon Tue Wed Thu Fri")
    }

    expect farm.set_farm_days_off("Sun") fails e
      and e.message.contains("leave bar, Łąka, Mewa, Świerk and Zajazd with")
    farm.set_days_off(farm.buyer("Ćma"), "Mon Tue Wed Thu Fri")
    expect farm.set_farm_days_off("Sun") fails e
      and e.message.contains("leave bar, Ćma, Łąka, Mewa, Świerk and 1 more with")
  })
}

test "when a seller and the owner each take the last spare day at once, just one gets it"
    with scenarios {
  at_the_farm(farm => {
    farm.set_farm_days_off("Sun")
    id = farm.buyer("Kurka")
    farm.set_days_off(id, "Mon Tue Wed")
    adding_thursday = Edit.of(off_on("Mon Tue Wed"), off_on("Mon Tue Wed Thu"))
    adding_saturday = Edit.of(off_on("Sun"), off_on("Sat Sun"))
    simulate(only: [], () => {
      (mareks, owners) = tasks.all(
        () => farm.marek.post_call(Server.days_off.set(id, adding_thursday)),
        () => farm.owner.post_call(Server.farm_calendar.set_weekly(adding_saturday)),
      )

      replies = [mareks, owners]
      expect replies.count(reply => reply.status() == 200) == 1
      expect replies.count(reply => reply.contains("two days a week")) == 1
    })

    before = farm.ania.send(Server.days_off.of_buyer(id))
    left =
      Weekday.all.filter(day => not before.days_off.has(day) and not before.farm_days_off.has(day))
    expect left == [:friday, :saturday] or left == [:thursday, :friday]
    kill()
    start([])
    expect farm.ania.send(Server.days_off.of_buyer(id)) == before
  })
}

test "a buyer's page marks the farm's days off, which can be theirs too" with scenarios, test_tabs {
  at_the_farm(farm => {
    farm.set_farm_days_off("Sat Sun")
    tab = farm.marek.open_tab("/buyers/{farm.buyer("Kurka")}")
    tab.click("Choose days off")
    expect tab.texts(css(".day-box"))[4..]
      == ["Friday 0 orders", "Saturday Farm's day off 0 orders", "Sunday Farm's day off 0 orders"]
    for target in ["Monday", "Tuesday", "Wednesday", "Thursday", "Save days off"] {
      tab.click(target)
    }

    expect tab.has_text(css("dialog"), "Leave them at least two days a week")
    for target in ["Thursday", "Sunday", "Save days off"] { tab.click(target) }
    expect tab.texts(css(".week li small")) == ["Off", "Off", "Off", "Farm", "Off", "Farm"]
    expect tab.texts(css(".week .is-off .sr-only"))
      == ["Monday", "Tuesday", "Wednesday", "Saturday", "Sunday"]
  })
}

test "a day is left out once, whatever covers it, and for a buyer who comes later too"
    with scenarios {
  at_the_farm(farm => {
    bistro = farm.quiet_buyer("Bistro")
    expect farm.rhythm_of(bistro) == (:quiet, 7.0, 20)
    close_farm(farm, february(15), february(21))
    expect farm.rhythm_of(bistro) == (:quiet, 7.0, 13)
    farm.ania.send(Server.closures.add(bistro, february(19), february(24), ""))
    expect farm.rhythm_of(bistro) == (:late, 7.0, 10)
    farm.set_farm_days_off("Sun")
    expect farm.rhythm_of(bistro) == (:late, 6.0, 8)

    lines = [20, 27, 34].map(days => SheetOrder { buyer: "Nowy", day: days_ago(days) })
    _ = farm.owner.send(Server.importing.add_orders(lines))
    imported = farm.owner.send(Server.buyers.names()).first_where(it => it.name == "Nowy")
    expect farm.rhythm_of(imported?.id else "") == (:quiet, 6.0, 11)

    closure = farm.owner.send(Server.farm_calendar.list_closures())[0]
    farm.owner.send(Server.farm_calendar.remove_closure(closure.id))
    expect farm.rhythm_of(bistro) == (:quiet, 6.0, 12)
  })
}

test "a seller reads the farm's closures, but can't add or remove one" with scenarios {
  at_the_farm(farm => {
    close_farm(farm, february(15), february(21))
    listed = farm.ania.send(Server.farm_calendar.list_closures())
    expect farm.ania.send(Server.farm_calendar.add_closure(february(28), march(1), "")) fails e
      and e.kind is :forbidden
    expect farm.ania.send(Server.farm_calendar.remove_closure(listed[0].id)) fails e
      and e.kind is :forbidden
    expect farm.owner.send(Server.farm_calendar.list_closures()) == listed
  })
}

test "a farm closure can't run backward, last 367 days or start in 1999" with scenarios {
  at_the_farm(farm => {
    expect close_farm(farm, march(1), february(28)) fails e
      and e.message == "The last day can't be before the first."
    expect close_farm(farm, march(1), Date { year: 2028, month: 3, day: 1 }) fails e
      and e.message == "A closure can last a year at most. Check the dates."
    expect close_farm(
      farm,
      Date { year: 1999, month: 12, day: 31 },
      Date { year: 2000, month: 1, day: 2 },
    ) fails e and e.message == "Check the year. 1999-12-31 is too long ago."
    close_farm(farm, march(1), Date { year: 2028, month: 2, day: 29 })
    earliest = Date { year: 2000, month: 1, day: 1 }
    close_farm(farm, earliest, earliest)
    expect farm.owner.send(Server.farm_calendar.list_closures()).size == 2
  })
}

test "the owner fills in the calendar, and a seller reads it" with scenarios, test_tabs {
  at_the_farm(farm => {
    (tab, anias) = (farm.owner.open_tab("/calendar"), farm.ania.open_tab("/"))
    anias.click("Calendar")
    expect anias.is_visible("The farm has no closures.") and anias.count(css(".is-off")) == 0
    for target in ["Choose days off", "Sunday", "Save days off", "Add closure"] {
      tab.click(target)
    }

    tab.type("First day closed", "2027-12-23")
    tab.type("Last day closed", "2028-01-02")
    tab.type("Reason", "Christmas")
    tab.click("Save closure")
    close_farm(farm, february(26), february(26))
    close_farm(farm, march(2), march(3))
    wait(3s)
    expect anias.texts(css(".week .is-off .sr-only")) == ["Sunday"]
    expect anias.texts(css(".closures strong"))
      == ["23 Dec 2027 to 2 Jan 2028", "2 Mar to 3 Mar 2027", "26 Feb 2027"]
    expect anias.texts(css(".closures small")) == ["11 days · Christmas", "2 days", "1 day"]
    expect anias.count(css("main button")) == 0

    for (answer, left) in [("Cancel", 3), ("Remove", 2)] {
      tab.click("Remove the closure of 2 Mar to 3 Mar 2027")
      tab.click(answer)
      expect farm.ania.send(Server.farm_calendar.list_closures()).size == left
    }

    expect tab.texts(css(".closures strong")) == ["23 Dec 2027 to 2 Jan 2028", "26 Feb 2027"]
  })
}

test "the calendar's forms say why they're refused" with scenarios, test_tabs {
  at_the_farm(farm => {
    farm.set_days_off(farm.buyer("Kurka"), "Mon Tue Wed Thu Fri")
    tab = farm.owner.open_tab("/calendar")
    for target in ["Choose days off", "Saturday", "Save days off"] { tab.click(target) }
    expect tab.has_text(css("dialog"), "That would leave Kurka with fewer than two days a week.")
    for target in ["Cancel", "Add closure"] { tab.click(target) }
    tab.type("Last day closed", "2027-02-28")
    tab.click("Save closure")
    expect tab.is_visible("The last day can't be before the first.")
    expect tab.count(css(".is-off, .closures li")) == 0
  })
}

test "the first screen says that the farm is closed, through the last day"
    with scenarios, test_tabs {
  at_the_farm(farm => {
    id = farm.quiet_buyer("Bistro")
    close_farm(farm, february(26), march(3), "Cold store repairs")
    tab = farm.marek.open_tab("/")
    for day_in_march in 1..=4 {
      (notice, silence) = if day_in_march <= 3 {
        ("The farm is closed until 3 Mar 2027. Cold store repairs", 16)
      } else {
        ("", 17)
      }

      expect tab.texts(css(".farm-closed")).join("") == notice
      expect tab.texts(css(".quiet .silence")) == ["{silence} days silent, usually 7 days"]
      expect not tab.screen().contains("Closed until")
      expect farm.marek.send(Server.buyers.profile(id)).standing.closed_until is none
      move_clock(24h)
      wait(3s)
    }
  })
}

test "the farm's closed notice covers closures that run on, even in an empty book"
    with scenarios, test_tabs {
  at_the_farm(farm => {
    tab = farm.ania.open_tab("/")
    close_farm(farm, february(24), february(28), "Over")
    close_farm(farm, march(2), march(4), "Stocktaking")
    close_farm(farm, march(6), march(7), "After a break")
    wait(3s)
    expect tab.count(css(".farm-closed")) == 0
    for reason in ["Repairs", "", "Repairs"] { close_farm(farm, march(1), march(1), reason) }
    wait(3s)
    expect tab.texts(css(".farm-closed"))
      == ["The farm is closed until 4 Mar 2027. Repairs · Stocktaking"]
  })
}
