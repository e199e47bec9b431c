// These tests break each rule in `State.rules` on purpose. The mutations never do, so nothing else
// would notice if a rule were weakened or removed.
import ../share/naming { BuyerName }
import ../share/week { off_on }
import ./farm { february, january, march }

const today = march(1)

fn order_by(who: Str) -> Order { Order { note: "", entered_by: who } }

fn week_without(names: Str) -> Week { Week { days_off: off_on(names) } }

// Ania has entered three orders from a bistro.
fn book() -> State {
  var db = State {}
  db.buyers.insert("bistro", Buyer { details: Details { name: "Bistro" } })
  for day in 1..=3 {
    db.orders.insert(("bistro", february(day)), order_by("ania"))
  }

  db
}

// Returns the name of the rule that stops `who` from making this edit, if any does.
fn broken_by(who: Str, before: State, make_edit: fn(edit State)) -> Text? {
  role = if who == "owner" { Role.owner } else { Role.seller }
  var after = copy before, tx = saved_state.fake_tx(who, today.start_of_day(), role.rank())
  make_edit(edit after)
  saved_state.run_rules(before, after, edit tx)
  tx.broken_rule.map(error => Text("{error.text()}"))
}

test "only the owner can set someone else's name" {
  expect broken_by(each("ania", "owner"), book(), db => db.names.put("ania", "Ania")) is none
  expect broken_by("marek", book(), db => db.names.put("ania", "Ania"))
    == "only the owner can set someone else's name"
}

test "nobody gets a name that someone else has" {
  rule = "nobody gets a name that someone else has"
  var team = book()
  team.names.put("ania", "Ania Żak")
  team.names.put("marek", "Marek")
  name: UserName = each("Ania Żak", " ANIA  żak ", "AniaŻak\u{200B}")
  expect broken_by("ania", team, db => db.names.put("ania", name)) is none
  expect broken_by("marek", team, db => db.names.put("marek", name)) == rule
  expect broken_by("owner", team, db => db.names.put("new", name)) == rule
  expect broken_by("owner", book(), db => for id in ["one", "two"] { db.names.put(id, name) })
    == rule
}

test "two people who already share a name can work, and respell it or leave it" {
  var team = book()
  for id in ["ania", "marek"] { team.names.put(id, "Ania") }
  expect broken_by("marek", team, db => db.orders.put(("bistro", today), order_by("marek"))) is none
  expect broken_by("marek", team, db => db.names.put("marek", each("ANIA", "Marek"))) is none
}

fn named(name: BuyerName, phone: ShortText = "") -> Buyer {
  Buyer { details: Details { name, phone } }
}

test "no buyer gets a name that another has" {
  (rule, name) = ("no buyer gets a name that another has", each("Bistro", "bi stro\u{200B}"))
  expect broken_by("ania", book(), db => db.buyers.put("bistro", named(name))) is none
  expect broken_by("ania", book(), db => db.buyers.put("new", named(name))) == rule
  var two = book()
  two.buyers.put("sklep", named("Sklep"))
  expect broken_by("ania", two, db => db.buyers.put("sklep", named(name))) == rule
}

test "a twin who is already saved can be edited, but can't take the other's spelling" {
  var twins = book()
  twins.buyers.put("twin", named("Bis tro"))
  expect broken_by("ania", twins, db => db.buyers.put("twin", named("BIS TRO", phone: "1"))) is none
  expect broken_by("ania", twins, db => db.buyers.put("twin", named("Bistro")))
    == "no buyer gets a name that another has"
}

test "nobody gets a name with nothing visible, but one that's already saved can stay" {
  (rule, blank) = ("nobody gets a name with nothing visible", "\u{2800}")
  expect broken_by("ania", book(), db => db.names.put("ania", blank)) == rule
  expect broken_by("ania", book(), db => db.buyers.put(each("bistro", "new"), named(blank))) == rule
  var saved = book()
  saved.buyers.put("blank", named(blank))
  expect broken_by("ania", saved, db => db.buyers.put("blank", named(blank, phone: "1"))) is none
}

test "only the owner deletes a buyer, and then leaves nothing behind" {
  var no_orders = book()
  _ = no_orders.orders.remove_range(:all)
  expect broken_by("owner", no_orders, db => db.buyers.remove("bistro")) is none
  expect broken_by("ania", no_orders, db => db.buyers.remove("bistro"))
    == "only the owner deletes a buyer"
  expect broken_by("owner", book(), db => db.buyers.remove("bistro"))
    == "a deleted buyer leaves nothing behind"
}

test "nobody enters an order in someone else's name" {
  key = ("bistro", today)
  expect broken_by("ania", book(), db => db.orders.put(key, order_by("ania"))) is none
  expect broken_by(each("marek", "owner"), book(), db => db.orders.put(key, order_by("ania")))
    == "nobody records anything in someone else's name"
}

test "not even the owner rewords an order that a seller entered" {
  reworded = Order { note: "10 kg", entered_by: "ania" }
  expect broken_by("owner", book(), db => db.orders.put(("bistro", february(1)), reworded))
    == "nobody records anything in someone else's name"
}

test "a seller removes only the orders that they entered" {
  key = ("bistro", february(1))
  expect broken_by(each("ania", "owner"), book(), db => db.orders.remove(key)) is none
  expect broken_by("marek", book(), db => db.orders.remove(key))
    == "a seller removes only what they entered"
}

test "no order is dated in the future" {
  expect broken_by("ania", book(), db => db.orders.put(("bistro", march(2)), order_by("ania")))
    == "no order or call is dated in the future"
}

fn closure_until(last: Date) -> Closure { Closure { first: today, last, reason: "" } }

test "no order is before 2000, and no closure is over a year" {
  rule = "no order is before 2000, and no closure is over a year"
  (day, is_allowed) = each(
    (Date { year: 2000, month: 1, day: 1 }, true),
    (Date { year: 1999, month: 12, day: 31 }, false),
  )
  expected: Text? = if is_allowed { none } else { rule }
  expect broken_by("ania", book(), db => db.orders.put(("bistro", day), order_by("ania")))
    == expected
  last = if is_allowed {
    Date { year: 2028, month: 2, day: 29 }
  } else {
    Date { ..today, year: 2028 }
  }

  expect broken_by("ania", book(), db => db.closures.put(("bistro", "1"), closure_until(last)))
    == expected
  expect broken_by("owner", book(), db => db.farm_closures.put("1", closure_until(last)))
    == expected
}

test "nothing is entered for a buyer who isn't in the book" {
  rule = "every entry is for a buyer in the book"
  call = CheckIn { outcome: :spoke, note: "", entered_by: "ania" }
  expect broken_by("ania", book(), db => db.orders.put(("sklep", today), order_by("ania"))) == rule
  expect broken_by("ania", book(), db => db.closures.put(("sklep", "1"), closure_until(today)))
    == rule
  expect broken_by("ania", book(), db => db.check_ins.put(("sklep", today, "1"), call)) == rule
  expect broken_by("ania", book(), db => db.weeks.put("sklep", week_without("Sun"))) == rule
}

const two_days = "every buyer has two days a week that aren't days off"

test "a buyer's days off leave them two days" {
  expect broken_by(
    "ania",
    book(),
    db => db.weeks.put("bistro", week_without("Mon Tue Wed Thu Fri")),
  ) is none
  expect broken_by(
    "owner",
    book(),
    db => db.weeks.put("bistro", week_without("Mon Tue Wed Thu Fri Sun")),
  ) == two_days
}

test "the farm's days off leave two days to it and to each buyer, whichever changes last" {
  (four, six) = ("Mon Tue Wed Thu", "Mon Tue Wed Thu Fri Sat")
  expect broken_by("owner", State {}, db => db.farm_week.days_off = off_on(six)) == two_days
  (farms, is_allowed) = each(("Thu Sun", true), ("Sat Sun", false))
  expected: Text? = if is_allowed { none } else { two_days }
  var buyer_first = book(), farm_first = book()
  buyer_first.weeks.put("bistro", week_without(four))
  farm_first.farm_week.days_off = off_on(farms)
  expect broken_by("owner", buyer_first, db => db.farm_week.days_off = off_on(farms)) == expected
  expect broken_by("ania", farm_first, db => db.weeks.put("bistro", week_without(four))) == expected
}

test "only the owner changes the farm's calendar" {
  rule = "only the owner changes the farm's calendar"
  (who, expected) = each(("owner", none), ("ania", some(rule)))
  expect broken_by(who, book(), db => db.farm_week.days_off = off_on("Sun")) == expected
  var closed = book()
  closed.farm_closures.put("1", closure_until(today))
  expect broken_by(who, closed, db => db.farm_closures.put("2", closure_until(today))) == expected
  expect broken_by(who, closed, db => db.farm_closures.remove("1")) == expected
  expect broken_by(who, closed, db => db.farm_closures.put("1", closure_until(march(2))))
    == expected
}

test "a call is entered in one's own name, isn't dated ahead, and isn't removed by a colleague" {
  key = ("bistro", today, "1")
  call = CheckIn { outcome: :spoke, note: "", entered_by: "ania" }
  expect broken_by("ania", book(), db => db.check_ins.put(key, call)) is none
  expect broken_by("marek", book(), db => db.check_ins.put(key, call))
    == "nobody records anything in someone else's name"
  expect broken_by("ania", book(), db => db.check_ins.put(("bistro", march(2), "1"), call))
    == "no order or call is dated in the future"

  var called = book()
  called.check_ins.put(key, call)
  expect broken_by("marek", called, db => db.check_ins.remove(key))
    == "a seller removes only what they entered"
}

fn anias_follow_up() -> FollowUp {
  FollowUp { id: "1", seller_id: "ania", opened_on: today, last_order: february(3) }
}

fn followed_up() -> State {
  var db = book()
  db.open_follow_ups.insert("bistro", anias_follow_up())
  db
}

fn close(edit db: State, ending: Ending, closed_by: Str) {
  db.open_follow_ups.remove("bistro")
  order: Date? = if ending is :ordered { today } else { none }
  closed = ClosedFollowUp {
    follow_up: anias_follow_up(),
    ending,
    closed_on: today,
    closed_by,
    order,
  }

  db.closed_follow_ups.put(("bistro", "1"), closed)
}

test "an order closes the open follow-up, and doesn't just drop it" {
  (is_dropped, is_closed) = each((false, false), (true, false), (false, true))
  broken = broken_by("owner", followed_up(), db => {
    db.orders.put(("bistro", today), order_by("owner"))
    if is_dropped { db.open_follow_ups.remove("bistro") }
    if is_closed { close(edit db, :ordered, "owner") }
  })

  expect broken == if is_closed { none } else { some("an order closes the open follow-up") }
}

test "a follow-up isn't closed as ordered with no order, or with an older one" {
  (who, has_old_order) = (each("ania", "owner"), each(false, true))
  broken = broken_by(who, followed_up(), db => {
    if has_old_order { db.orders.put(("bistro", january(1)), order_by(who)) }

    close(edit db, :ordered, who)
  })

  expect broken == "only an order closes a follow-up as ordered"
}

test "a follow-up that an order closes says which order that was" {
  named: Date? = each(none, some(february(3)), some(february(20)))
  broken = broken_by("marek", followed_up(), db => {
    db.orders.put(("bistro", today), order_by("marek"))
    close(edit db, :ordered, "marek")
    _ = db.closed_follow_ups.update(("bistro", "1"), closed => { closed.order = named })
  })

  expect broken == "only an order closes a follow-up as ordered"
}

// Marek has entered today's order, which closed Ania's follow-up.
fn ordered_again() -> State {
  var db = followed_up()
  db.orders.put(("bistro", today), order_by("marek"))
  close(edit db, :ordered, "marek")
  db
}

fn reopen(edit db: State, follow_up: FollowUp) {
  db.closed_follow_ups.remove(("bistro", "1"))
  db.open_follow_ups.put("bistro", follow_up)
}

test "a follow-up isn't reopened while the order that closed it is in the book" {
  (who, last_order) = (each("marek", "owner"), each(february(3), today))
  expect broken_by(who, ordered_again(), db => reopen(edit db, FollowUp {
    ..anias_follow_up(),
    last_order,
  })) == "a follow-up isn't reopened after an order"
}

test "a follow-up is reopened when its order is removed, and is then no longer ended" {
  is_left_ended = each(false, true)
  broken = broken_by("marek", ordered_again(), db => {
    db.orders.remove(("bistro", today))
    db.open_follow_ups.put("bistro", anias_follow_up())
    if not is_left_ended { db.closed_follow_ups.remove(("bistro", "1")) }
  })

  expect broken == if is_left_ended { some("no follow-up is both open and ended") } else { none }
}

test "a follow-up is about the buyer's last order" {
  too_early = FollowUp { ..anias_follow_up(), last_order: february(2) }
  expect broken_by("owner", book(), db => db.open_follow_ups.put("bistro", too_early))
    == "a buyer who is followed up hasn't ordered since"
}

test "only the owner assigns a buyer, hands them over or calls that off" {
  who = each("ania", "owner")
  rule: Text? = if who == "ania" {
    "only the owner assigns a buyer or calls that off"
  } else {
    none
  }

  to_marek = FollowUp { ..anias_follow_up(), seller_id: "marek" }
  for before in [book(), followed_up()] {
    expect broken_by(who, before, db => db.open_follow_ups.put("bistro", to_marek)) == rule
  }

  expect broken_by(who, followed_up(), db => db.open_follow_ups.remove("bistro")) == rule
}

test "a follow-up that's reopened goes back to the seller who had it" {
  (who, rule) = each(
    ("marek", "only the owner assigns a buyer or calls that off"),
    ("owner", "an ended follow-up is never changed or dropped"),
  )

  broken = broken_by(who, ordered_again(), db => {
    db.orders.remove(("bistro", today))
    reopen(edit db, FollowUp { ..anias_follow_up(), seller_id: "marek" })
  })

  expect broken == rule
}

test "handing over changes only the seller" {
  changed = each(
    FollowUp { ..anias_follow_up(), id: "2" },
    FollowUp { ..anias_follow_up(), opened_on: february(20) },
  )

  expect broken_by("owner", followed_up(), db => db.open_follow_ups.put("bistro", changed))
    == "handing over changes only the seller"
}

test "a buyer who is followed up has three orders" {
  rule = "a buyer who is followed up has three orders"
  broken = broken_by("owner", ordered_again(), db => {
    for day in [february(1), today] { db.orders.remove(("bistro", day)) }
    reopen(edit db, anias_follow_up())
  })

  expect broken == rule
}

test "no order is removed during a follow-up" {
  expect broken_by(
    each("ania", "owner"),
    followed_up(),
    db => db.orders.remove(("bistro", february(1))),
  ) == "no order is removed during a follow-up"
}

fn explain(edit db: State, who: Str, reason: LossReason) {
  db.explanations.put(("bistro", "1"), Private(who, Explanation { reason, note: "" }))
}

fn lose(edit db: State, who: Str) {
  close(edit db, :lost, who)
  explain(edit db, who, :price)
}

test "a follow-up that an order has closed can't be marked lost" {
  var ordered = followed_up()
  close(edit ordered, :ordered, "marek")
  who = each("ania", "owner")
  expect broken_by(who, followed_up(), db => lose(edit db, who)) is none
  expect broken_by(who, ordered, db => lose(edit db, who))
    == "only an open follow-up can be marked lost"
}

test "only its seller or the owner marks a follow-up lost, in their own name" {
  expect broken_by("marek", followed_up(), db => lose(edit db, "marek"))
    == "only its seller or the owner marks a follow-up lost"
  expect broken_by("owner", followed_up(), db => lose(edit db, "ania"))
    == "nobody records anything in someone else's name"
}

fn lost() -> State {
  var db = followed_up()
  lose(edit db, "ania")
  db
}

test "every loss has a reason, and nothing else has" {
  rule = "every loss has a reason, and nothing else has"
  expect broken_by("ania", followed_up(), db => close(edit db, :lost, "ania")) == rule
  expect broken_by("owner", lost(), db => db.explanations.remove(("bistro", "1"))) == rule
  expect broken_by("owner", lost(), db => reopen(edit db, anias_follow_up())) == rule
  expect broken_by("ania", ordered_again(), db => explain(edit db, "ania", :price)) == rule
}

test "nobody rewrites the reason for a loss" {
  who = each("ania", "marek", "owner")
  expect broken_by(who, lost(), db => explain(edit db, who, :quality))
    == "the reason for a loss is never rewritten"
}

test "only the owner reopens a loss" {
  who = each("ania", "owner")
  broken = broken_by(who, lost(), db => {
    reopen(edit db, anias_follow_up())
    db.explanations.remove(("bistro", "1"))
  })

  expect broken
    == if who == "owner" { none } else { some("only the owner assigns a buyer or calls that off") }
}

test "a loss isn't reopened once the buyer has ordered, on its day or later" {
  day = each(february(28), today)
  var ordered = lost()
  ordered.orders.put(("bistro", day), order_by("marek"))
  broken = broken_by("owner", ordered, db => {
    reopen(edit db, FollowUp { ..anias_follow_up(), last_order: day })
    db.explanations.remove(("bistro", "1"))
  })

  expect broken
    == if day == today { some("a follow-up isn't reopened after an order") } else { none }
}

test "a buyer who is new, closed or lost isn't assigned" {
  var new = book(), closed = book()
  new.orders.remove(("bistro", february(1)))
  closed.closures.put(("bistro", "1"), Closure { first: february(5), last: today, reason: "" })
  second = FollowUp { ..anias_follow_up(), id: "2" }
  expect broken_by(
    "owner",
    each(new, closed, lost()),
    db => db.open_follow_ups.put("bistro", second),
  ) == "only a flagged buyer is assigned"
}

test "only the latest follow-up is reopened" {
  var lost_since = ordered_again()
  second = FollowUp { ..anias_follow_up(), id: "2", last_order: today }
  lost_since.closed_follow_ups.put(("bistro", "2"), ClosedFollowUp {
    follow_up: second,
    ending: :lost,
    closed_on: today,
    closed_by: "ania",
  })

  broken = broken_by("marek", lost_since, db => {
    db.orders.remove(("bistro", today))
    reopen(edit db, anias_follow_up())
  })

  expect broken == "an ended follow-up is never changed or dropped"
}

test "a deleted buyer leaves nothing in any table" {
  left = each("", "closures", "calls", "open", "ended", "reasons", "days off")
  var full = if left == "open" { followed_up() } else { lost() }
  full.closures.put(("bistro", "1"), closure_until(today))
  full.weeks.put("bistro", week_without("Sun"))
  full.check_ins.put(("bistro", today, "1"), CheckIn {
    outcome: :spoke,
    note: "",
    entered_by: "ania",
  })

  broken = broken_by("owner", full, db => {
    db.buyers.remove("bistro")
    _ = db.orders.remove_range(:all)
    if left != "closures" { _ = db.closures.remove_range(:all) }
    if left != "days off" { db.weeks.remove("bistro") }
    if left != "calls" { _ = db.check_ins.remove_range(:all) }
    if left != "ended" { _ = db.closed_follow_ups.remove_range(:all) }
    if left != "reasons" { _ = db.explanations.remove_range(:all) }
  })

  expect broken == if left == "" { none } else { some("a deleted buyer leaves nothing behind") }
}

test "nobody drops an ended follow-up, even with its reason" {
  broken = broken_by(each("ania", "owner"), each(lost(), ordered_again()), db => {
    db.closed_follow_ups.remove(("bistro", "1"))
    db.explanations.remove(("bistro", "1"))
  })

  expect broken == "an ended follow-up is never changed or dropped"
}

test "an ended follow-up isn't given to another seller, as it ends or afterward" {
  give_to_marek = each(false, true)
  broken = broken_by("marek", followed_up(), db => {
    db.orders.put(("bistro", today), order_by("marek"))
    close(edit db, :ordered, "marek")
    _ = db.closed_follow_ups.update(("bistro", "1"), closed => {
      if give_to_marek {
        closed.follow_up.seller_id = "marek"
      } else {
        closed.closed_on = february(9)
      }
    })
  })

  expect broken == "a follow-up ends today, with the seller who has it"
  later = broken_by(each("marek", "owner"), ordered_again(), db => {
    _ = db.closed_follow_ups.update(("bistro", "1"), closed => {
      closed.follow_up.seller_id = "marek"
    })
  })

  expect later == "an ended follow-up is never changed or dropped"
}
