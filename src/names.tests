// However a name is spelled, and by whichever route it comes, only one buyer or person gets it. And
// names are listed in one order.
import calls { CallError, Edit }
import random
import test_tabs { css }
import server/scenarios
import ../share/buyer_details { Details }
import ../share/naming { BuyerName, UserName, enter_a_name }
import ../share/order_sheet { read_sheet }
import ./account
import ./buyers
import ./farm { at_the_farm, days_ago, march, respelled }
import ./importing
import ./people
import ./team

// These all differ, and the first has nothing visible.
const names = ["", "Łąka", "Laka", "Łąka2", "P.H.U.Żak", "PHUŻak", "Bar-Grill", "B\u{430}r-Grill"]

fn is_accepted(send: fn() fails CallError) -> Bool {
  send() catch e {
    expect e.kind is :invalid
    return false
  }

  true
}

test "each name is one buyer's, however they're added, renamed or imported" (seed: u32)
    with scenarios {
  set_time_limit(5m)
  at_the_farm(farm => {
    // This has each buyer's name by their id, as it's written in `names`.
    var book = Map<Text, Text>(), dice = random.new(seed)
    book[farm.buyer("Hotel")] = "Hotel"
    for step in 0..24 {
      name = names[dice.below(names.size)]
      details = Details { name: BuyerName.of(respelled(edit dice, name)) else continue }
      holder = book.keys().first_where(id => book[id] == name)
      match dice.below(3) {
        0 => {
          expect is_accepted(() => { book[farm.ania.send(Server.buyers.add(details))] = name })
            == (name != "" and holder is none)
        }
        1 => {
          id = copy book.keys()[dice.below(book.size)]
          change = Edit.of(farm.ania.send(Server.buyers.profile(id)).details, details)
          is_free = name != "" and (holder is none or holder == id)
          expect is_accepted(() => { _ = farm.ania.send(Server.buyers.update(id, change)) })
            == is_free
          if is_free { book[id] = name }
        }
        else => {
          day = days_ago(30 - step)
          sheet = read_sheet("{details.name};{day}", march(1))
          expect sheet.problems.is_empty() == (name != "")
          _ = farm.owner.send(Server.importing.add_orders(sheet.orders))
          for buyer in farm.ania.send(Server.buyers.list()).filter(it => it.last_order == day) {
            expect if holder is some(id) { buyer.id == id } else { not book.has(buyer.id) }
            book[buyer.id] = name
          }
        }
      }

      expect farm.ania.send(Server.buyers.names()).size == book.size
    }
  })
}

test "each name is one person's, however they're invited or renamed" (seed: u32) with scenarios {
  set_time_limit(5m)
  at_the_farm(farm => {
    var others = List<Text>(), mareks = "Marek", dice = random.new(seed)
    for step in 0..12 {
      name = names[dice.below(names.size)]
      spelling = UserName.of(respelled(edit dice, name)) else continue
      is_free = name != "" and not others.has(name)
      if dice.below(3) == 0 {
        inviting = Server.people.invite(spelling, "new{step}@example.com", :seller)
        expect is_accepted(() => farm.owner.send(inviting)) == (is_free and name != mareks)
        if is_free and name != mareks { others.push(name) }
      } else {
        change = Edit.of(farm.marek.send(Server.account.me()).name, spelling)
        expect is_accepted(() => { _ = farm.marek.send(Server.account.rename(change)) }) == is_free
        if is_free { mareks = name }
      }
    }
  })
}

test "a name that's too long is refused in the same words as one with nothing visible"
    with scenarios, test_tabs {
  at_the_farm(farm => {
    (buyers_tab, account_tab) = (farm.ania.open_tab("/buyers"), farm.marek.open_tab("/account"))
    buyers_tab.click("Add buyer")
    buyers_tab.type("Name", "a".repeat(101))
    buyers_tab.click("Add to the book")
    account_tab.type("What your colleagues see", "a".repeat(101))
    account_tab.click("Change name")
    expect buyers_tab.is_visible(enter_a_name) and account_tab.is_visible(enter_a_name)
  })
}

test "wherever the server lists names, they go as on the Buyers list" (seed: u32)
    with scenarios, test_tabs {
  set_time_limit(5m)
  at_the_farm(farm => {
    var pool = [
      "bar", "Bar 2", "Bar 10", "Barka", "Ćma", "Cyprys", "Łąka", "Lody", "Świt", "Żak", "Zosia",
    ]
    var dice = random.new(seed)
    dice.shuffle(edit pool)
    for i, person in [farm.owner, farm.ania, farm.marek] {
      _ = person.send(
        Server.account.rename(Edit.of(person.send(Server.account.me()).name, pool[i]))
      )
    }

    for name in pool[..5] { farm.set_days_off(farm.buyer(name), "Mon Tue Wed Thu Fri") }
    listed = farm.owner.open_tab("/buyers").texts(css("tbody a"))
    expect farm.set_farm_days_off("Sun") fails e
      and e.message.contains("leave {listed[..4].join(", ")} and {listed[4]} with")
    expect farm.owner.send(Server.team.active()).map(it => it.name)
      == listed.filter(name => pool[..3].has(name))
  })
}
