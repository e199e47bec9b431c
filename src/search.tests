// The ticket's cases, and who may find a loss's note.
import calls { Edit }
import server/scenarios { TestClient, anonymous }
import ../share/buyer_details { Details }
import ./buyers
import ./check_ins
import ./closures
import ./deleting
import ./farm { Farm, at_the_farm, days_ago }
import ./farm_calendar
import ./follow_ups
import ./orders

data Book { bistro: Text, sklep: Text, laka: Text }

const bistros_order = "5 kg boczniaków, dostawa rano"
const bistros_call = "Szef pytał o BOCZNIAKI i shiitake"
const skleps_order = "Boczniak 2 kg, 10% rabatu"
const lakas_call = "Zapytać o żółte boczniaki"
const why_lost = "Tańsze boczniaki na giełdzie"

// The buyers aren't added in the order of their names.
fn fill_book(farm: Farm) -> Book {
  (sklep, laka, bistro) = (farm.buyer("Sklep"), farm.buyer("Łąka"), farm.buyer("Bistro", [20, 34]))
  farm.ania.send(Server.orders.record(bistro, days_ago(27), bistros_order))
  farm.marek.send(Server.check_ins.record(bistro, days_ago(9), :spoke, bistros_call))
  farm.ania.send(Server.orders.record(sklep, days_ago(9), skleps_order))
  farm.ania.send(Server.check_ins.record(laka, days_ago(9), :left_message, lakas_call))
  Book { bistro, sklep, laka }
}

// Assigns the buyer to Ania, has `writer` mark them lost, and returns the follow-up's id.
fn lose(farm: Farm, buyer: Str, writer: TestClient) -> Text {
  farm.owner.send(Server.follow_ups.assign(buyer, farm.ania_id))
  id = farm.owner.send(Server.buyers.profile(buyer)).follow_up?.id else panic("it's open")
  writer.send(Server.losses.mark_lost(buyer, id, :price, why_lost))
  id
}

// This is for searches that have no more matches than are listed.
fn hits_for(person: TestClient, typed: Str) -> List<Hit> {
  :found(count, hits) = person.send(Server.search.notes(typed)) else panic("it wasn't searched")
  expect count == hits.size
  hits
}

fn notes_for(person: TestClient, typed: Str) -> List<Text> {
  hits_for(person, typed).map(hit => hit.note)
}

test "a note is found by all of its words, whatever their capitals and marks" with scenarios {
  at_the_farm(farm => {
    _ = fill_book(farm)
    expect notes_for(farm.marek, "boczniak")
      == [bistros_call, lakas_call, skleps_order, bistros_order]
    expect notes_for(farm.ania, " kg  BOCZNIAK ") == [skleps_order, bistros_order]
    expect notes_for(farm.ania, "zolte") == [lakas_call]
    expect notes_for(farm.ania, "PYTAL") == [bistros_call]
    expect notes_for(farm.ania, "dostawą") == [bistros_order]
    expect notes_for(farm.ania, "shiitake rano").is_empty()
  })
}

test "only the notes in histories are searched, and signs are just signs" with scenarios {
  at_the_farm(farm => {
    book = fill_book(farm)
    saved = Details { name: "Sklep" }
    change = Edit.of(saved, Details { ..saved, note: "Remont w marcu" })
    _ = farm.ania.send(Server.buyers.update(book.sklep, change))
    farm.ania.send(Server.closures.add(book.sklep, days_ago(0), days_ago(-5), "Remont"))
    farm.owner.send(Server.farm_calendar.add_closure(days_ago(-9), days_ago(-9), "Remont"))
    for typed in ["remont", "Bistro", "Ordered", "Spoke", "Marek", "b*k"] {
      expect notes_for(farm.ania, typed).is_empty()
    }

    expect notes_for(farm.ania, "10%") == [skleps_order]
  })
}

test "a search that's too short or too long lists nothing, and a visitor's is refused"
    with scenarios {
  at_the_farm(farm => {
    _ = fill_book(farm)
    expect farm.ania.send(Server.search.notes("k")) == :not_searched(:too_short)
    expect farm.ania.send(Server.search.notes("   ")) == :not_searched(:too_short)
    expect farm.ania.send(Server.search.notes("k".repeat(101))) == :not_searched(:too_long)
    expect anonymous().send(Server.search.notes("boczniak")) fails e and e.kind is :signed_out
  })
}

test "a loss's note is found until the follow-up is reopened" with scenarios {
  at_the_farm(farm => {
    book = fill_book(farm)
    id = lose(farm, book.bistro, farm.owner)
    expect hits_for(farm.owner, "gield").map(it => (it.buyer, it.place.day, it.event, it.who))
      == [("Bistro", days_ago(0), Event.lost(:price), "Owner")]
    expect notes_for(farm.owner, "boczniak")
      == [why_lost, bistros_call, lakas_call, skleps_order, bistros_order]
    expect notes_for(farm.owner, "Price").is_empty()
    farm.owner.send(Server.losses.reopen(book.bistro, id))
    expect notes_for(farm.owner, "gield").is_empty()
  })
}

test "a loss's note is listed and counted only for the owner and whoever wrote it" with scenarios {
  at_the_farm(farm => {
    book = fill_book(farm)
    by_ania = each(false, true)
    _ = lose(farm, book.bistro, if by_ania { farm.ania } else { farm.owner })

    // That stays so once the buyer has come back.
    if each(false, true) {
      farm.marek.send(Server.orders.record(book.bistro, days_ago(0), ""))
    }

    expect notes_for(farm.owner, "gield") == [why_lost]
    expect notes_for(farm.ania, "gield").size == if by_ania { 1 } else { 0 }
    expect notes_for(farm.marek, "gield").is_empty()
    expect notes_for(farm.marek, "boczniak")
      == [bistros_call, lakas_call, skleps_order, bistros_order]
  })
}

test "a new note is found at once, and one that's removed or deleted isn't" with scenarios {
  at_the_farm(farm => {
    book = fill_book(farm)
    call = farm.marek.send(Server.history.newest(book.bistro, 1)).entries[0]
    farm.marek.send(Server.check_ins.remove(book.bistro, call.day, call.id))
    expect notes_for(farm.marek, "shiitake").is_empty()
    at_stake = farm.owner.send(Server.deleting.at_stake(book.sklep))
    farm.owner.send(Server.deleting.delete_buyer(calls.Seen.of(at_stake)))
    expect notes_for(farm.marek, "boczniak") == [lakas_call, bistros_order]
    farm.marek.send(Server.orders.record(book.laka, days_ago(0), "boczniaki na próbę"))
    expect notes_for(farm.marek, "boczniak") == ["boczniaki na próbę", lakas_call, bistros_order]
  })
}
