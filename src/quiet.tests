import test_tabs { css, wait }
import server/scenarios { move_clock }
import ./closures
import ./farm { at_the_farm, february, march }

test "buyers are ranked by how far beyond their own gap they are" with scenarios, test_tabs {
  at_the_farm(farm => {
    _ = farm.buyer("Monthly", ordered: [45, 75, 105])
    _ = farm.buyer("Daily", ordered: [3, 4, 5])
    _ = farm.buyer("Twice a week", ordered: [14, 17, 21])
    _ = farm.buyer("Due today", ordered: [7, 14, 21])
    _ = farm.buyer("Two orders", ordered: [200, 201])
    on_holiday = farm.buyer("On holiday", ordered: [30, 37, 44])
    farm.ania.send(Server.closures.add(on_holiday, february(4), march(1), ""))

    tab = farm.marek.open_tab("/")
    expect tab.texts(css(".quiet h3")) == ["Twice a week", "Monthly"]
    expect tab.texts(css(".late h3")) == ["Daily"]
    expect tab.texts(css(".times")) == ["4.0×", "1.5×", "3.0×"]
    expect tab.texts(css(".silence")) == [
      "14 days silent, usually 3.5 days",
      "45 days silent, usually 30 days",
      "3 days silent, usually 1 day",
    ]
    expect tab.texts(css(".stats dt + dd")) == ["2", "2", "1", "2"]
  })
}

test "the strip has a dot for each order, and a ring for each that's been missed"
    with scenarios, test_tabs {
  at_the_farm(farm => {
    _ = farm.buyer("Bistro", ordered: [25, 37, 45])
    _ = farm.buyer("Sklep", ordered: [12, 13, 14])
    tab = farm.ania.open_tab("/")
    bistro = ".quiet li:last-child .strip"
    dots =
      [0, 1, 2].map(i => tab.attribute(css("{bistro} .order:nth-child({i + 1})"), "cx") else "")
    rings = [0, 1].map(i => tab.attribute(css("{bistro} .missed:nth-child({i + 1})"), "cx") else "")
    expect dots == ["0%", "17%", "44%"] and rings == ["66%", "88%"]
    expect tab.count(css("{bistro} .missed")) == 2
    expect tab.count(css(".quiet li:first-child .missed")) == 5
  })
}

test "a buyer joins the list as the days pass, and leaves it when they order"
    with scenarios, test_tabs {
  at_the_farm(farm => {
    tab = farm.ania.open_tab("/")
    expect tab.is_visible("The book is empty")
    _ = farm.buyer("Bistro", ordered: [7, 14, 21])
    wait(3s)
    expect tab.is_visible("Nobody has gone quiet")
    move_clock(24h)
    wait(3s)
    tab.click("Record an order from Bistro")
    tab.click("Save order")
    expect tab.is_visible("Nobody has gone quiet")
  })
}
