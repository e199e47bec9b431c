import random
import test_tabs { css }
import unicode
import server/scenarios { stored_rows }
import ../share/naming { BuyerName, visible_part }
import ../share/order_sheet { SheetOrder }
import ./buyers
import ./farm { Farm, at_the_farm, days_ago, february, january, march, respelled }

test "the owner pastes orders, checks who is new, and imports them" with scenarios, test_tabs {
  at_the_farm(farm => {
    _ = farm.buyer("Bistro", ordered: [1])
    tab = farm.owner.open_tab("/buyers")
    tab.click("Import")
    tab.type("Orders", "Sklep;1.02.2027\nBistro;31.02.2027")
    expect tab.is_visible("Line 2: “31.02.2027” isn't a date such as 31.01.2027.")
    expect tab.is_disabled("Import orders")

    tab.type("Orders", "Sklep;1.02.2027\nsklep;8.02.2027\nSKLEP;15.02.2027\nbistro;28.02.2027")
    expect tab.texts(css(".preview strong")) == ["4 orders", "1 new buyer"]
    expect tab.texts(css(".preview .badge")) == ["Sklep"]
    tab.click("Import orders")
    expect tab.is_visible("Imported 3 orders. Left out 1 that the book already had.")
    tab.visit("/")
    expect tab.texts(css(".silence")) == ["14 days silent, usually 7 days"]
  })
}

test "an imported order closes a follow-up, and an old one alone is held back" with scenarios {
  at_the_farm(farm => {
    ((back, _), (silent, _)) = (farm.followed_up("Back"), farm.followed_up("Silent"))
    lines = [
      SheetOrder { buyer: "Back", day: january(10) },
      SheetOrder { buyer: "Back", day: february(27) },
      SheetOrder { buyer: "Silent", day: january(10) },
    ]

    expect farm.owner.send(Server.importing.add_orders(lines))
      == Imported { orders: 2, held_back: 1 }
    expect farm.seller_of(back) is none and farm.seller_of(silent) == "Ania"
  })
}

const repeated_and_old = """
  Bistro; 19.01.2027
  Bistro; 09.02.2027
  Sklep 2; 01.02.2027
  Sklep 2; 01.02.2027
  Lody; 01.02.2027
  Łąka; 01.02.2027
  """

test "an import says how many lines it left out, and why" with scenarios, test_tabs {
  at_the_farm(farm => {
    (bistro, _) = farm.followed_up("Bistro")
    tab = farm.owner.open_tab("/import")
    tab.type("Orders", repeated_and_old)
    expect tab.texts(css(".preview strong")) == ["6 orders", "3 new buyers"]
    expect tab.texts(css(".preview .badge")) == ["Łąka", "Lody", "Sklep 2"]
    tab.click("Import orders")
    expect tab.is_visible(
      "Imported 3 orders. Left out 2 that the book already had."
        + " Left out 1 from buyers who are being followed up."
        + " Paste those again once their follow-ups have closed."
    )
    expect farm.seller_of(bistro) == "Ania"
  })
}

test "nothing is imported by a seller, or if any order is in the future" with scenarios, test_tabs {
  at_the_farm(farm => {
    good = SheetOrder { buyer: "Bistro", day: march(1) }
    expect not farm.ania.open_tab("/buyers").is_visible("Import")
    expect farm.ania.send(Server.importing.add_orders([good])) fails e and e.kind is :forbidden
    expect farm.owner.send(Server.importing.add_orders([
      good,
      SheetOrder { ..good, day: march(2) },
    ])) fails e and e.message == "That day hasn't come yet."
    expect stored_rows("buyers").is_empty()
  })
}

test "the import's example fills an empty book with buyers at each pace" with scenarios, test_tabs {
  at_the_farm(farm => {
    tab = farm.owner.open_tab("/")
    tab.click("Import past orders")
    tab.click("Fill in an example")
    tab.click("Import orders")
    expect not tab.is_visible("Fill in an example")
    tab.visit("/")
    expect tab.texts(css(".stats dt + dd")) == ["3", "3", "1", "2"]
  })
}

const stray_in_names = """
  "Bar Kurka;01.02.2027
  Sklep u Zosi;02.02.2027
  Bistro Rydz";03.02.2027
  Hotel;04.02.2027
  """

const stray_in_towns = """
  Hotel;04.02.2027
  Bar Kurka;01.02.2027;sklep;"Tarnów
  Sklep u Zosi;02.02.2027
  Bistro Rydz;03.02.2027;sklep;Bochnia"
  """

test "a quotation mark that isn't closed on its line stops the import" with scenarios, test_tabs {
  at_the_farm(farm => {
    (pasted, line) = each((stray_in_names, 1), (stray_in_towns, 2))
    tab = farm.owner.open_tab("/import")
    tab.type("Orders", pasted)
    expect tab.texts(css(".preview li")) == ["Line {line}: a quotation mark is out of place."]
    expect tab.is_disabled("Import orders")

    tab.type("Orders", pasted.replace(`"`, ""))
    expect tab.texts(css(".preview strong")) == ["4 orders", "4 new buyers"]
    tab.click("Import orders")
    expect stored_rows("orders").size == 4 and stored_rows("buyers").size == 4
  })
}

test "quotation marks within one line are part of a name, or enclose it" with scenarios, test_tabs {
  at_the_farm(farm => {
    pasted = """
      "Kurka" Sp. z o.o.;01.02.2027
      Bistro "Rydz";03.02.2027
      "Bar; Grill";04.02.2027
      """

    tab = farm.owner.open_tab("/import")
    tab.type("Orders", pasted)
    tab.click("Import orders")
    expect tab.is_visible("Imported 3 orders.")
    expect farm.owner.send(Server.buyers.names()).map(buyer => buyer.name).sorted()
      == [`"Kurka" Sp. z o.o.`, "Bar; Grill", `Bistro "Rydz"`]
  })
}

test "an import finds a buyer whose name is spaced differently" with scenarios, test_tabs {
  at_the_farm(farm => {
    id = farm.quiet_buyer("Kurka Sp. z o.o.")
    tab = farm.owner.open_tab("/import")
    tab.type("Orders", "Kurka Sp. z o. o.; 16.02.2027\nKurka Sp. z o. o.; 23.02.2027")
    expect tab.texts(css(".preview strong")) == ["2 orders", "0 new buyers"]
    tab.click("Import orders")
    expect farm.owner.send(Server.buyers.names()).map(it => it.name) == ["Kurka Sp. z o.o."]
    expect farm.rhythm_of(id) == (:steady, 7.0, 6)
  })
}

test "a line whose name has nothing visible is reported" with scenarios, test_tabs {
  at_the_farm(farm => {
    blank = each("\u{200B}", "\u{2800}")
    tab = farm.owner.open_tab("/import")
    tab.type("Orders", "Bistro; 16.02.2027\n{blank}; 23.02.2027")
    expect tab.texts(css(".preview li")) == ["Line 2: it needs a name of up to 100 characters."]
    expect tab.is_disabled("Import orders")

    lines = `{"lines": [{"buyer": "` + blank + `", "day": "2027-02-23"}]}`
    expect farm.owner.post("/_calls/importing/add_orders", lines).status() == 400
  })
}

const bistro_kurka = """
  Bistro Kurka; 08.12.2026
  Bistro Kurka; 01.12.2026; ; Tarnów
  BISTRO KURKA; 15.12.2026; restaurant
  bistro kurka; 22.12.2026; shop; Kraków
  """

test "a new buyer gets the first spelling, kind and town that are given" with scenarios, test_tabs {
  at_the_farm(farm => {
    tab = farm.owner.open_tab("/import")
    tab.type("Orders", bistro_kurka)
    expect tab.texts(css(".preview strong")) == ["4 orders", "1 new buyer"]
    expect tab.texts(css(".preview .badge")) == ["Bistro Kurka"]
    tab.click("Import orders")
    expected = Details { name: "Bistro Kurka", kind: :restaurant, town: "Tarnów" }
    expect everyones_details(farm) == [expected]

    tab.type("Orders", "Bistro Kurka; 29.12.2026; shop; Kraków")
    tab.click("Import orders")
    expect stored_rows("orders").size == 5 and everyones_details(farm) == [expected]
  })
}

fn everyones_details(farm: Farm) -> List<Details> {
  ids = farm.owner.send(Server.buyers.names()).map(it => it.id)
  ids.map(id => farm.owner.send(Server.buyers.profile(id)).details)
}

// The first buyer is already in the book, and "bar" isn't a kind that the import knows.
const drawn_names = ["Hotel", "Bistro Kurka", "Sklep"]
const drawn_kinds = ["", "", "restaurant", "sklep", "bar"]
const drawn_towns = ["", "", "Tarnów", "Kraków"]

test "whatever the dates, new buyers take their details from the top, and others keep theirs" (
  seed: u32,
) with scenarios, test_tabs {
  set_time_limit(5m)
  at_the_farm(farm => {
    _ = farm.buyer("Hotel")
    var dice = random.new(seed), pasted = "", expected = Map<Text, Details>()
    for _ in 0..12 {
      name = drawn_names[dice.below(3)]
      spelling = BuyerName.of(unicode.trim(respelled(edit dice, name))) else panic("it's short")
      (kind, town) = (drawn_kinds[dice.below(5)], drawn_towns[dice.below(4)])

      // Each line goes above the earlier ones, so whatever it gives wins.
      pasted = "{spelling};{days_ago(dice.below(9))};{kind};{town}\n{pasted}"
      if name == "Hotel" { continue }
      edit details = expected.get_or_insert(name, Details { name: spelling, kind: :other })
      details.name = spelling
      if town != "" { details.town = town }
      match kind {
        "restaurant" => details.kind = :restaurant
        "sklep" => details.kind = :shop
        "bar" => details.kind = :other
        else => {}
      }
    }

    tab = farm.owner.open_tab("/import")
    tab.type("Orders", pasted)
    previewed = tab.texts(css(".preview .badge"))
    tab.click("Import orders")
    saved = everyones_details(farm)
    expect saved[0] == Details { name: "Hotel" }
    expect saved[1..].sorted_by(it => it.name[..]) == expected.values().sorted_by(it => it.name[..])
    expect previewed.map(it => visible_part(it)).sorted()
      == saved[1..].map(it => visible_part(it.name)).sorted()
  })
}
