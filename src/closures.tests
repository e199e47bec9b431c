import test_tabs { css }
import server/scenarios
import ./farm { at_the_farm, february, march }

test "one seller adds a closure, and another removes it" with scenarios, test_tabs {
  at_the_farm(farm => {
    id = farm.buyer("Bistro")
    farm.ania.send(Server.closures.add(id, february(28), february(28), ""))
    tab = farm.ania.open_tab("/buyers/{id}")
    tab.click("Add closure")
    tab.type("First day closed", "2027-03-08")
    tab.type("Last day closed", "2027-03-21")
    tab.type("Reason", "New kitchen")
    tab.click("Save closure")
    expect tab.texts(css(".closures strong")) == ["8 Mar to 21 Mar 2027", "28 Feb 2027"]
    expect tab.texts(css(".closures small")) == ["14 days · New kitchen", "1 day"]

    other_tab = farm.marek.open_tab("/buyers/{id}")
    other_tab.click("Remove the closure of 8 Mar to 21 Mar 2027")
    other_tab.click("Remove")
    expect other_tab.texts(css(".closures strong")) == ["28 Feb 2027"]
  })
}

test "a closure can't run backward, or for over a year" with scenarios {
  at_the_farm(farm => {
    id = farm.buyer("Bistro")
    expect farm.ania.send(Server.closures.add(id, march(1), february(28), "")) fails e
      and e.message == "The last day can't be before the first."
    expect farm.ania.send(
      Server.closures.add(id, march(1), Date { year: 2028, month: 3, day: 1 }, "")
    ) fails e and e.message == "A closure can last a year at most. Check the dates."
    farm.ania.send(Server.closures.add(id, march(1), Date { year: 2028, month: 2, day: 29 }, ""))
  })
}
