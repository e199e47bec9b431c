import server/scenarios { move_clock, stored_rows }
import ../share/week { days_off }
import ./farm { Farm, at_the_farm, days_ago }
import ./follow_ups
import ./losses
import ./orders
import ./quiet
import ./results
import ../share/buyer_details { Details }
import ./buyers
import ./standing { Gap }

pub fn set_days_off(farm: Farm, buyer: Str, to: Str, from: Str = "") {
  _ = farm.marek.send(Server.days_off.set(buyer, Edit.of(days_off(from), days_off(to))))
}

// They ordered every Monday, Tuesday and Wednesday from 1 to 24 February.
fn canteen(farm: Farm) -> Text {
  farm.buyer("Stołówka", ordered: [28, 27, 26, 21, 20, 19, 14, 13, 12, 7, 6, 5])
}

test "a canteen's days off stop its clock" with scenarios {
  at_the_farm(farm => {
    id = canteen(farm)
    expect farm.rhythm_of(id) == (:quiet, 1.0, 5)
    set_days_off(farm, id, "Thu Fri Sat Sun")
    expect farm.rhythm_of(id) == (:steady, 1.0, 1)
    for march in 2..=8 {
      move_clock(24h)
      expect farm.rhythm_of(id) == match march {
        2 => (:late, 1.0, 2)
        3..=7 => (:late, 1.0, 3)
        else => (:quiet, 1.0, 4)
      }
    }
  })
}

test "days off are one buyer's, outlast a change of details, and can be undone" with scenarios {
  at_the_farm(farm => {
    (id, other) = (farm.quiet_buyer("Bistro"), farm.quiet_buyer("Sklep"))
    set_days_off(farm, id, "Sun")
    renaming = Edit.of(Details { name: "Bistro" }, Details { name: "Bar" })
    _ = farm.ania.send(Server.buyers.update(id, renaming))
    expect farm.rhythm_of(id) == (:quiet, 6.0, 17) and farm.rhythm_of(other) == (:quiet, 7.0, 20)
    set_days_off(farm, id, "", from: "Sun")
    expect farm.rhythm_of(id) == (:quiet, 7.0, 20)
  })
}

test "a buyer can have five days off, but not six" with scenarios {
  at_the_farm(farm => {
    id = farm.buyer("Kurka")
    expect set_days_off(
      farm,
      id,
      each("Mon Tue Wed Thu Fri Sat", "Mon Tue Wed Thu Fri Sat Sun"),
    ) fails e and e.message.starts_with("Leave them at least two days a week")
    expect stored_rows("weeks").is_empty()
    set_days_off(farm, id, "Mon Tue Wed Thu Fri")
    expect set_days_off(farm, "nobody", "Mon") fails e and e.kind is :not_found
  })
}

test "days off leave a follow-up open, and an order on one closes it" with scenarios {
  at_the_farm(farm => {
    id = canteen(farm)
    farm.owner.send(Server.follow_ups.assign(id, farm.ania_id))
    set_days_off(farm, id, "Thu Fri Sat Sun")
    expect farm.marek.send(Server.quiet.ranking()).flagged.is_empty()
    expect farm.seller_of(id) == "Ania"
    expect farm.owner.send(Server.results.within(:all_time)).is_empty()

    farm.marek.send(Server.orders.record(id, days_ago(2), ""))
    expect farm.seller_of(id) is none
    rows = farm.owner.send(Server.results.within(:all_time))
    expect rows.map(it => (it.seller, it.outcome, it.day)) == [("Ania", :without_call, days_ago(2))]
    expect farm.ania.send(Server.buyers.profile(id)).standing.gaps.last()
      == Gap { ended_on: days_ago(2), days: 1, left_out: 2 }
  })
}

test "days off don't undo a loss" with scenarios {
  at_the_farm(farm => {
    (buyer, id) = farm.followed_up("Bistro")
    farm.ania.send(Server.losses.mark_lost(buyer, id, :price, ""))
    before = farm.owner.send(Server.results.within(:all_time))
    set_days_off(farm, buyer, "Mon Tue Wed Thu Fri")
    expect farm.rhythm_of(buyer).0 is :lost
    expect farm.owner.send(Server.results.within(:all_time)) == before
  })
}
