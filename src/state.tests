// These tests break each rule in `State.rules` on purpose. The mutations never do, so nothing else
// would notice if a rule were weakened or removed.

fn book() -> State {
  var db = State {}
  db.buyers.insert("bistro", Buyer { details: Details { name: "Bistro" } })
  db
}

// Returns the name of the rule that stops `who` from making this edit, if any does.
fn broken_by(who: Str, before: State, make_edit: fn(edit State)) -> Text? {
  role = if who == "owner" { Role.owner } else { Role.seller }
  var after = copy before, tx = saved_state.fake_tx(who, Moment.epoch(), role.rank())
  make_edit(edit after)
  saved_state.run_rules(before, after, edit tx)
  tx.broken_rule.map(error => Text("{error.text()}"))
}

test "only the owner can set someone else's name" {
  expect broken_by(each("ania", "owner"), book(), db => db.names.put("ania", "Ania")) is none
  expect broken_by("marek", book(), db => db.names.put("ania", "Ania"))
    == "only the owner can set someone else's name"
}

test "only the owner deletes a buyer" {
  expect broken_by("owner", book(), db => db.buyers.remove("bistro")) is none
  expect broken_by("ania", book(), db => db.buyers.remove("bistro"))
    == "only the owner deletes a buyer"
}
