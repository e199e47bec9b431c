import test_tabs { BrowserTab, css }
import server/scenarios
import ./closures
import ./farm { at_the_farm, february, january, march }

fn figures(tab: BrowserTab) -> List<Text> { tab.texts(css(".stats dd")) }

test "a buyer's page shows their gaps, without the days they were closed"
    with scenarios, test_tabs {
  at_the_farm(farm => {
    id = farm.buyer("Bistro", ordered: [63, 57, 36, 28, 19])
    farm.ania.send(Server.closures.add(id, january(5), january(18), ""))
    farm.ania.send(Server.closures.add(id, february(24), february(27), ""))
    tab = farm.ania.open_tab("/buyers/{id}")
    expect figures(tab) == [
      "7.5 days", "Median of 4 gaps",
      "15 days", "7.5 days beyond, 2.0× usual", "4 days left out",
      "10 Feb", "19 days ago",
    ]
    expect tab.texts(css(".gap-chart .days")) == ["6", "7", "8", "9", "15"]
    expect tab.texts(css(".gap-chart .left-out")) == ["14 left out", "4 left out"]
    expect tab.attribute(css(".gap-chart .usual"), "style")?.contains("50%") == true
    expect tab.attribute(css(".gap-chart li:first-child .bar"), "style")?.contains("40%") == true
    expect tab.texts(css("header .badge")) == ["Quiet"]
  })
}

test "a buyer with two orders isn't flagged, however long ago they were" with scenarios, test_tabs {
  at_the_farm(farm => {
    tab = farm.ania.open_tab("/buyers/{farm.buyer("Bistro", ordered: [300, 299])}")
    expect tab.texts(css("header .badge")) == ["Too new"]
    expect figures(tab)[..2] == ["Not known yet", "It takes three orders"]
  })
}

test "only the newest nine orders set the rhythm" with scenarios, test_tabs {
  at_the_farm(farm => {
    id = farm.buyer("Bistro", ordered: [0, 2, 4, 6, 8, 18, 28, 38, 48, 68])
    expect figures(farm.ania.open_tab("/buyers/{id}"))
      == ["6 days", "Median of 8 gaps", "0 days", "Within their usual gap", "1 Mar", "today"]
  })
}

test "the Buyers list has each buyer's status, gap and last order" with scenarios, test_tabs {
  at_the_farm(farm => {
    _ = (farm.buyer("Bistro", ordered: [8, 15, 22]), farm.buyer("Sklep"))
    hotel = farm.buyer("Hotel", ordered: [20, 23, 27])
    farm.ania.send(Server.closures.add(hotel, march(4), march(10), ""))
    farm.ania.send(Server.closures.add(hotel, february(10), march(3), ""))
    expect farm.ania.open_tab("/buyers").texts(css("tbody td")) == [
      "Bistro", "Running late", "Restaurant", "", "7 days", "21 Feb 2027",
      "Hotel", "On rhythm Closed until 10 Mar", "Restaurant", "", "3.5 days", "9 Feb 2027",
      "Sklep", "Too new", "Restaurant", "", "", "",
    ]
  })
}
