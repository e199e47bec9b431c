import ./farm { days_ago, february }
import ./state { Order }

type Near = Int where 0 <= it < 6

// Other buyers, some with ids that begin the same way, order on the same days.
test "the next and previous orders are the buyer's own" (ordered: List<(Near, Near)>, asked: Near) {
  names = ["a", "b", "b1", "ba", "c", "d"]
  var db = State {}
  for (buyer, days) in ordered {
    db.orders.put((names[buyer], days_ago(days)), Order { note: "", entered_by: "ania" })
  }

  theirs = ordered.filter(it => it.0 == 1).map(it => it.1)
  expect first_order_after(db, "b", days_ago(asked))
    == theirs.filter(it => it < asked).max().map(it => days_ago(it))
  expect last_order_before(db, "b", days_ago(asked))
    == theirs.filter(it => it > asked).min().map(it => days_ago(it))
  expect orders_between(db, "b", days_ago(asked), february(27))
    == [4, 3, 2].filter(it => it < asked and theirs.has(it)).map(it => days_ago(it))
}
