import test_tabs { css }
import server/scenarios { anonymous }
import ./main { play }
import ./people { invited }

test "a seller adds a buyer, and a colleague finds them in the book" with scenarios, test_tabs {
  play(() => {
    (tab, other_tab) = (invited("Ania").0.open_tab("/"), invited("Marek").0.open_tab("/"))
    tab.click("Add buyer")
    tab.type("Name", "Sklep u Zosi")
    tab.type("Kind", "shop")
    tab.type("Town", "Tarnów")
    tab.type("Contact", "Zofia")
    tab.click("Add to the book")
    other_tab.reload()
    expect other_tab.texts(css("tbody td")) == ["Sklep u Zosi", "Shop", "Tarnów", "Zofia"]
    expect anonymous().send(Server.buyers.list()) fails e and e.kind is :signed_out
  })
}

test "a buyer can't be added twice, however their name is typed" with scenarios {
  play(() => {
    (ania, _) = invited("Ania")
    _ = ania.send(Server.buyers.add(Details { name: "Bistro Łąka" }))
    expect ania.send(Server.buyers.add(Details { name: " bistro  ŁĄKA" })) fails e
      and e.message == "Bistro Łąka is already in the book."
  })
}
