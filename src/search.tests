// Searching the notes: what's found, in what order, and who may find a loss's note.
import calls { Edit }
import random
import test_tabs { BrowserTab, becomes_true, css }
import server/scenarios { TestClient, anonymous }
import ../share/buyer_details { Details }
import ../share/naming { name_key }
import ./buyers
import ./check_ins
import ./closures
import ./deleting
import ./farm { Farm, at_the_farm, days_ago, february, march }
import ./farm_calendar
import ./orders

data Book { bistro: Text, sklep: Text, laka: Text }

const bistros_order = "5 kg boczniaków, dostawa rano"
const bistros_call = "Szef pytał o BOCZNIAKI i shiitake"
const skleps_order = "Boczniak 2 kg, 10% rabatu"
const lakas_call = "Zapytać o żółte boczniaki"
const why_lost = "Tańsze boczniaki na giełdzie"

// The buyers aren't added in the order of their names.
fn fill_book(farm: Farm) -> Book {
  (sklep, laka, bistro) = (farm.buyer("Sklep"), farm.buyer("Łąka"), farm.buyer("Bistro", [20, 34]))
  farm.ania.send(Server.orders.record(bistro, february(2), bistros_order))
  farm.marek.send(Server.check_ins.record(bistro, february(20), :spoke, bistros_call))
  farm.ania.send(Server.orders.record(sklep, february(20), skleps_order))
  farm.ania.send(Server.check_ins.record(laka, february(20), :left_message, lakas_call))
  Book { bistro, sklep, laka }
}

// This is for searches that have no more matches than are listed.
fn hits_for(person: TestClient, typed: Str) -> List<Hit> {
  :found(count, hits) = person.send(Server.search.notes(typed)) else panic("it wasn't searched")
  expect count == hits.size
  hits
}

fn notes_for(person: TestClient, typed: Str) -> List<Text> {
  hits_for(person, typed).map(hit => hit.note)
}

test "a note is found by all of its words, whatever their capitals and marks" with scenarios {
  at_the_farm(farm => {
    _ = fill_book(farm)
    expect notes_for(farm.marek, "boczniak")
      == [bistros_call, lakas_call, skleps_order, bistros_order]
    expect notes_for(farm.ania, " kg  BOCZNIAK ") == [skleps_order, bistros_order]
    expect notes_for(farm.ania, "zolte") == [lakas_call]
    expect notes_for(farm.ania, "PYTAL") == [bistros_call]
    expect notes_for(farm.ania, "dostawą") == [bistros_order]
    expect notes_for(farm.ania, "shiitake rano").is_empty()
  })
}

test "only the notes in histories are searched, and signs are just signs" with scenarios {
  at_the_farm(farm => {
    book = fill_book(farm)
    saved = Details { name: "Sklep" }
    change = Edit.of(saved, Details { ..saved, note: "Remont w marcu" })
    _ = farm.ania.send(Server.buyers.update(book.sklep, change))
    farm.ania.send(Server.closures.add(book.sklep, march(1), march(6), "Remont"))
    farm.owner.send(Server.farm_calendar.add_closure(march(10), march(10), "Remont"))
    for typed in ["remont", "Bistro", "Ordered", "Spoke", "Marek", "b*k"] {
      expect notes_for(farm.ania, typed).is_empty()
    }

    expect notes_for(farm.ania, "10%") == [skleps_order]
  })
}

test "a search that's too short or too long lists nothing, and a visitor's is refused"
    with scenarios {
  at_the_farm(farm => {
    _ = fill_book(farm)
    expect farm.ania.send(Server.search.notes("k")) == :not_searched(:too_short)
    expect farm.ania.send(Server.search.notes("   ")) == :not_searched(:too_short)
    expect farm.ania.send(Server.search.notes("k".repeat(101))) == :not_searched(:too_long)
    expect anonymous().send(Server.search.notes("boczniak")) fails e and e.kind is :signed_out
  })
}

test "a loss's note is found until the follow-up is reopened" with scenarios {
  at_the_farm(farm => {
    book = fill_book(farm)
    id = farm.lose(book.bistro, :price, why_lost, writer: farm.owner)
    expect hits_for(farm.owner, "gield").map(it => (it.buyer, it.place.day, it.event, it.who))
      == [("Bistro", march(1), Event.lost(:price), "Owner")]
    expect notes_for(farm.owner, "boczniak")
      == [why_lost, bistros_call, lakas_call, skleps_order, bistros_order]
    expect notes_for(farm.owner, "Price").is_empty()
    farm.owner.send(Server.losses.reopen(book.bistro, id))
    expect notes_for(farm.owner, "gield").is_empty()
  })
}

test "a loss's note is listed and counted only for the owner and whoever wrote it" with scenarios {
  at_the_farm(farm => {
    book = fill_book(farm)
    by_ania = each(false, true)
    _ = farm.lose(
      book.bistro,
      :price,
      why_lost,
      writer: if by_ania { farm.ania } else { farm.owner },
    )

    // That stays so once the buyer has come back.
    if each(false, true) {
      farm.marek.send(Server.orders.record(book.bistro, march(1), ""))
    }

    expect notes_for(farm.owner, "gield") == [why_lost]
    expect notes_for(farm.ania, "gield").size == if by_ania { 1 } else { 0 }
    expect notes_for(farm.marek, "gield").is_empty()
    expect notes_for(farm.marek, "boczniak")
      == [bistros_call, lakas_call, skleps_order, bistros_order]
  })
}

test "a new note is found at once, and one that's removed or deleted isn't" with scenarios {
  at_the_farm(farm => {
    book = fill_book(farm)
    call = farm.marek.send(Server.history.newest(book.bistro, 1)).entries[0]
    farm.marek.send(Server.check_ins.remove(book.bistro, call.day, call.id))
    expect notes_for(farm.marek, "shiitake").is_empty()
    at_stake = farm.owner.send(Server.deleting.at_stake(book.sklep))
    farm.owner.send(Server.deleting.delete_buyer(calls.Seen.of(at_stake)))
    expect notes_for(farm.marek, "boczniak") == [lakas_call, bistros_order]
    farm.marek.send(Server.orders.record(book.laka, march(1), "boczniaki na próbę"))
    expect notes_for(farm.marek, "boczniak") == ["boczniaki na próbę", lakas_call, bistros_order]
  })
}

test "a search lists one buyer's entries on one day as their history does" with scenarios {
  at_the_farm(farm => {
    (bistro, today) = (farm.quiet_buyer("Bistro"), march(1))
    farm.ania.send(Server.check_ins.record(bistro, today, :no_answer, "boczniak 1"))
    _ = farm.lose(bistro, :price, why_lost, writer: farm.ania)
    farm.ania.send(Server.orders.record(bistro, today, "boczniak 2"))
    farm.ania.send(Server.check_ins.record(bistro, today, :spoke, "boczniak 3"))
    expected: List<Text> = ["boczniak 2", why_lost, "boczniak 3", "boczniak 1"]
    expect notes_for(farm.ania, "boczniak") == expected
    expect farm.ania.send(Server.history.newest(bistro, 4)).entries.map(it => it.note) == expected
  })
}

fn open_search(person: TestClient) -> BrowserTab {
  tab = person.open_tab("/buyers")
  tab.click("Search notes")
  tab
}

// Returns what the page then says of the search.
fn search_on(tab: BrowserTab, typed: Str) -> Text {
  tab.type("Words to find", typed)
  tab.click("Search")
  tab.texts(css(".match-count"))[0]
}

test "a seller picks an entry that was found, and Back returns to the same search"
    with scenarios, test_tabs {
  at_the_farm(farm => {
    book = fill_book(farm)
    tab = open_search(farm.marek)
    expect tab.is_focused("Words to find")
    tab.type("Words to find", "boczniak")
    tab.press("enter")
    expect tab.is_visible("4 entries match.")
    expect tab.texts(css(".hits a")) == ["Bistro", "Łąka", "Sklep", "Bistro"]
    expect tab.texts(css(".hits time"))
      == ["20 Feb 2027", "20 Feb 2027", "20 Feb 2027", "2 Feb 2027"]
    expect tab.texts(css(".hits .event"))
      == ["Spoke to them", "Left a message", "Ordered", "Ordered"]
    expect tab.texts(css(".hits small")) == ["Marek", "Ania", "Ania", "Ania"]
    expect tab.texts(css(".hits .note")) == [bistros_call, lakas_call, skleps_order, bistros_order]

    listed = tab.texts(css(".hits li"))
    tab.click(css(".hits li:first-child a"))
    expect tab.address() == "/buyers/{book.bistro}" and tab.texts(css("h1")) == ["Bistro"]
    tab.back()
    if each(false, true) { tab.reload() }
    expect tab.value("Words to find") == "boczniak" and tab.texts(css(".hits li")) == listed
  })
}

test "the page says when nothing matches, or the length is wrong, and lists nothing"
    with scenarios, test_tabs {
  at_the_farm(farm => {
    _ = fill_book(farm)
    tab = open_search(farm.ania)
    for (typed, said) in [
      ("b*k", "No entries match."),
      ("k", "Type at least two characters, not counting spaces."),
      ("   ", "Type at least two characters, not counting spaces."),
      ("k".repeat(101), "That's too long. Keep it to 100 characters."),
    ] {
      expect search_on(tab, "10%") == "1 entry matches."
      expect tab.texts(css(".hits .note")) == [skleps_order]
      expect search_on(tab, typed) == said and tab.count(css(".hits li")) == 0
    }
  })
}

test "signs and spaces come back from the address as they were typed" with scenarios, test_tabs {
  at_the_farm(farm => {
    note = "<b>2+1</b> & #żółte? 10%20"
    farm.ania.send(Server.orders.record(farm.buyer("Bistro"), march(1), note))
    tab = open_search(farm.ania)
    expect search_on(tab, " {note}  ") == "1 entry matches."
    tab.reload()
    expect tab.value("Words to find") == " {note}  " and tab.texts(css(".hits .note")) == [note]
  })
}

test "open searches follow the book, and only the owner's shows their loss"
    with scenarios, test_tabs {
  at_the_farm(farm => {
    book = fill_book(farm)
    (owners, mareks) = (open_search(farm.owner), open_search(farm.marek))
    expect search_on(owners, "gield") == "No entries match."
    expect search_on(mareks, "boczniak") == "4 entries match."
    mareks.type("Words to find", "half typed")
    _ = farm.lose(book.bistro, :price, why_lost, writer: farm.owner)
    farm.ania.send(Server.orders.record(book.laka, march(1), "boczniaki na próbę"))
    expect becomes_true(3s, () => owners.is_visible("1 entry matches."))
    expect owners.texts(css(".hits li > *"))
      == ["Bistro", "1 Mar 2027", "Lost: Price Owner", why_lost]
    expect becomes_true(3s, () => mareks.is_visible("boczniaki na próbę"))
    expect mareks.is_visible("5 entries match.") and not mareks.is_visible(why_lost)
    expect mareks.value("Words to find") == "half typed"
  })
}

test "every match is counted, and the newest 50 are listed" with scenarios, test_tabs {
  at_the_farm(farm => {
    hotel = farm.buyer("Hotel")
    for days in 0..60 {
      farm.ania.send(Server.orders.record(hotel, days_ago(days), "kurki"))
    }

    tab = open_search(farm.marek)
    expect search_on(tab, "kurki") == "60 entries match. These are the first 50."
    days = tab.texts(css(".hits time"))
    expect days.size == 50 and days[0] == "1 Mar 2027" and days[49] == "11 Jan 2027"
  })
}

fn expect_order_of_buyers_list(names: [Text]) {
  at_the_farm(farm => {
    for name in names {
      farm.ania.send(Server.orders.record(farm.buyer(name), march(1), "kurki"))
    }

    tab = farm.marek.open_tab("/buyers")
    listed = tab.texts(css("tbody a"))
    tab.click("Search notes")
    expect search_on(tab, "kurki") == "{names.size} entries match."
    expect tab.texts(css(".hits a")) == listed
  })
}

test "within a day, a search lists buyers as the Buyers list does" with scenarios, test_tabs {
  names = "Żak|Źak|Zak|Zajazd|Łąka|Laka|Läka|Lody|bistro|Bar 10|Bar 2|Bar 02|Bar  3|Bar|Bar-Mleczny|Barka| Ul|„Ćma”|P&P|P.H.U.|(Stary)|7 Grzybów"
  expect_order_of_buyers_list(names.split('|').list().map(name => Text(name)))
}

test "a search sorts any mix of letters, numbers and signs as the Buyers list does" (seed: u32)
    with scenarios, test_tabs {
  set_time_limit(5m)
  letters = "aAąĄbcćeęlłŁnńoósśzźŻ0129".chars.list()
  signs = " _-–—,;:!?….'’\"”„«»()[]\{}@*/\\&#%`^°+<=>|~$€".chars.list()
  var dice = random.new(seed), names = Map<Text, Text>()
  for _ in 0..40 {
    var name = "P"
    for _ in 0..=dice.below(3) {
      from = if dice.below(2) == 0 { letters } else { signs }
      name.push_char(from[dice.below(from.size)])
    }

    names[name_key(name)] = name
  }

  expect_order_of_buyers_list(names.values())
}
