import test_tabs { css }
import server/scenarios { anonymous, wait }
import ./main { play }
import ./people { invited }

test "a seller adds a buyer, and a colleague finds them in the book" with scenarios, test_tabs {
  play(() => {
    (tab, other_tab) =
      (invited("Ania").0.open_tab("/buyers"), invited("Marek").0.open_tab("/buyers"))
    tab.click("Add buyer")
    tab.type("Name", "Sklep u Zosi")
    tab.type("Kind", "shop")
    tab.type("Town", "Tarnów")
    tab.type("Contact", "Zofia")
    tab.click("Add to the book")
    expect tab.texts(css("h1")) == ["Sklep u Zosi"]
    other_tab.reload()
    expect other_tab.texts(css("tbody td"))
      == ["Sklep u Zosi Zofia", "Too new", "Shop", "Tarnów", "", ""]
    expect anonymous().send(Server.buyers.list()) fails e and e.kind is :signed_out
  })
}

test "a buyer can't be added twice, however their name is typed" with scenarios {
  play(() => {
    (ania, _) = invited("Ania")
    _ = ania.send(Server.buyers.add(Details { name: "Bistro Łąka" }))
    expect ania.send(Server.buyers.add(Details { name: " bistro  ŁĄKA" })) fails e
      and e.message == "Bistro Łąka is already in the book."
  })
}

test "two sellers correct the same buyer at once, and neither's change is lost"
    with scenarios, test_tabs {
  play(() => {
    ((ania, _), (marek, _)) = (invited("Ania"), invited("Marek"))
    saved = Details { name: "Bistro" }
    id = ania.send(Server.buyers.add(saved))
    tab = ania.open_tab("/buyers/{id}")
    tab.click("Edit details")
    tab.type("Phone", "600 100 200")
    _ = marek.send(Server.buyers.update(id, Edit.of(saved, Details { ..saved, town: "Kraków" })))
    wait(3s)
    tab.click("Save")  // The first press stops to show Marek's change.
    tab.click("Save")
    expect marek.send(Server.buyers.profile(id)).details
      == Details { name: "Bistro", town: "Kraków", phone: "600 100 200" }
    expect tab.attribute("600 100 200", "href") == "tel:600100200"
    expect marek.send(Server.buyers.update(id, Edit.of(saved, saved))) fails _
  })
}

test "a buyer can't be given another's name, but can have their own respelled" with scenarios {
  play(() => {
    (ania, _) = invited("Ania")
    _ = ania.send(Server.buyers.add(Details { name: "Bistro" }))
    saved = Details { name: "sklep" }
    id = ania.send(Server.buyers.add(saved))
    expect ania.send(Server.buyers.update(id, Edit.of(saved, Details { name: "bistro" }))) fails e
      and e.message == "Bistro is already in the book."
    _ = ania.send(Server.buyers.update(id, Edit.of(saved, Details { name: "Sklep" })))
  })
}

test "spaces and invisible characters don't make a new name, but another letter does"
    with scenarios {
  play(() => {
    (ania, _) = invited("Ania")
    (first, second) = each(("Bar - Grill", "Bar-Grill"), ("Mewa", "Mewa\u{200E}"))
    (refusal, saved) = ("{first} is already in the book.", Details { name: "Łąka" })
    _ = ania.send(Server.buyers.add(Details { name: first }))
    id = ania.send(Server.buyers.add(saved))
    expect ania.send(Server.buyers.add(Details { name: second })) fails e and e.message == refusal
    expect ania.send(Server.buyers.update(id, Edit.of(saved, Details { name: second }))) fails e
      and e.message == refusal
    _ = ania.send(Server.buyers.add(Details { name: "Laka" }))
  })
}

test "a buyer's name has to have something visible" with scenarios, test_tabs {
  play(() => {
    ((ania, _), blank) = (invited("Ania"), each("\u{200B}", "\u{2800}"))
    (tab, refusal) = (ania.open_tab("/buyers"), "Enter a name of up to 100 characters.")
    tab.click("Add buyer")
    tab.type("Name", blank)
    tab.click("Add to the book")
    expect ania.send(Server.buyers.names()).is_empty() and tab.is_visible(refusal)

    saved = Details { name: "Bistro" }
    id = ania.send(Server.buyers.add(saved))
    expect ania.send(Server.buyers.update(id, Edit.of(saved, Details { name: blank }))) fails e
      and e.message == refusal
  })
}
