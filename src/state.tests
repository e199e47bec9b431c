// These tests break each rule in `State.rules` on purpose. The mutations never do, so nothing else
// would notice if a rule were weakened or removed.

const today = Date { year: 2027, month: 3, day: 1 }

fn february(day: time.Day) -> Date { Date { year: 2027, month: 2, day } }

fn order_by(who: Str) -> Order { Order { note: "", entered_by: who } }

// Ania has entered three orders from a bistro.
fn book() -> State {
  var db = State {}
  db.buyers.insert("bistro", Buyer { details: Details { name: "Bistro" } })
  for day in 1..=3 {
    db.orders.insert(("bistro", february(day)), order_by("ania"))
  }

  db
}

// Returns the name of the rule that stops `who` from making this edit, if any does.
fn broken_by(who: Str, before: State, make_edit: fn(edit State)) -> Text? {
  role = if who == "owner" { Role.owner } else { Role.seller }
  var after = copy before, tx = saved_state.fake_tx(who, today.start_of_day(), role.rank())
  make_edit(edit after)
  saved_state.run_rules(before, after, edit tx)
  tx.broken_rule.map(error => Text("{error.text()}"))
}

test "only the owner can set someone else's name" {
  expect broken_by(each("ania", "owner"), book(), db => db.names.put("ania", "Ania")) is none
  expect broken_by("marek", book(), db => db.names.put("ania", "Ania"))
    == "only the owner can set someone else's name"
}

test "only the owner deletes a buyer" {
  expect broken_by("owner", book(), db => db.buyers.remove("bistro")) is none
  expect broken_by("ania", book(), db => db.buyers.remove("bistro"))
    == "only the owner deletes a buyer"
}

test "nobody enters an order in someone else's name" {
  key = ("bistro", today)
  expect broken_by("ania", book(), db => db.orders.put(key, order_by("ania"))) is none
  expect broken_by(each("marek", "owner"), book(), db => db.orders.put(key, order_by("ania")))
    == "nobody records anything in someone else's name"
}

test "a seller removes only the orders that they entered" {
  key = ("bistro", february(1))
  expect broken_by(each("ania", "owner"), book(), db => db.orders.remove(key)) is none
  expect broken_by("marek", book(), db => db.orders.remove(key))
    == "a seller removes only what they entered"
}

test "no order is dated in the future" {
  tomorrow = Date { ..today, day: 2 }
  expect broken_by("ania", book(), db => db.orders.put(("bistro", tomorrow), order_by("ania")))
    == "no order or call is dated in the future"
}
