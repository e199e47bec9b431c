// The search above the tables on Results and on Buyers.
import test_tabs { BrowserTab, css, wait }
import server/scenarios
import ../share/buyer_details { Kind }
import ../share/terms { LossReason, Outcome, Status }
import ./check_ins
import ./farm { Farm, at_the_farm, march }
import ./orders

// B1 to B8 are lost, one for each reason.
fn lose_for_each_reason(farm: Farm) {
  for i, reason in LossReason.all {
    _ = farm.lost_buyer("B{i + 1}", reason, if reason is :other { "Remont" } else { "" })
  }
}

fn search_table(tab: BrowserTab, typed: Str) -> List<Text> {
  tab.type(css("input[type=search]"), typed)
  wait(1s)
  tab.texts(css(".row-link"))
}

test "the search on Results finds each reason for a loss as it's shown" with scenarios, test_tabs {
  at_the_farm(farm => {
    lose_for_each_reason(farm)
    tab = farm.owner.open_tab("/results")
    expect search_table(tab, "Closed for good") == ["B6"]
    for i, reason in LossReason.all { expect search_table(tab, reason.label) == ["B{i + 1}"] }
    expect search_table(tab, "Remont") == ["B8"]
    for hidden in ["shut", "menu"] { expect search_table(tab, hidden).is_empty() }
  })
}

// A table is given each choice by its name in the code, which the page never shows.
test "a table's search finds the rows that show a word, and no others" with scenarios, test_tabs {
  set_time_limit(5m)
  at_the_farm(farm => {
    lose_for_each_reason(farm)
    farm.ania.send(Server.orders.record(farm.lost_buyer("C1", :menu), march(1), ""))
    for name in ["C2", "C3"] {
      (buyer, _) = farm.followed_up(name)
      if name == "C2" {
        farm.ania.send(Server.check_ins.record(buyer, march(1), :spoke, ""))
      }

      farm.ania.send(Server.orders.record(buyer, march(1), ""))
    }

    _ = (farm.buyer("D1"), farm.quiet_buyer("D2"), farm.buyer("D3", ordered: [8, 15, 22]))
    wordings = LossReason.all.map(it => Text("{it.name} {it.label}"))
      + Outcome.all.map(it => Text("{it.name} {it.label}"))
      + Status.all.map(it => Text("{it.name} {it.label}"))
      + Kind.all.map(it => Text("{it.name} {it.label}"))

    tab = farm.owner.open_tab(each("/results", "/buyers"))
    (names, rows) = (tab.texts(css(".row-link")), tab.texts(css("tbody tr")))
    for word in Set.of(wordings.join(" ").lower_ascii().words().list()) {
      showing = names.filter(
        name => rows.any(row => row.starts_with(name) and row.lower_ascii().contains(word))
      )
      expect (word, search_table(tab, word)) == (word, showing)
    }
  })
}
