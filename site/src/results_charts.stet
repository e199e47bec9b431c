// The results as bars, by seller and by the reason for a loss.
import ../../share/terms { LossReason, Outcome }
import ../../src/results { Finished }

pub view SellerChart(finished: [Finished]) {
  live sellers = by_seller(finished)
  live most = @sellers.map(theirs => theirs.size).max() else 1

  <section>
    <h2>"By seller"</h2>
    <ul class="bars sellers">
      for theirs in @sellers key theirs[0].seller_id {
        <li>
          <span>"{theirs[0].seller} "</span>
          <span class="muted">
            "{theirs.count(it => it.outcome is not :lost)} of {theirs.size} came back"
          </span>
          <div class="track">
            for outcome in Outcome.all {
              <Segment
                outcome={outcome}
                count={theirs.count(it => it.outcome == outcome)}
                most={@most}
              />
            }
          </div>
        </li>
      }
    </ul>
  </section>
}

// Gives the seller who had the most first. No list is empty.
fn by_seller(finished: [Finished]) -> List<List<Finished>> {
  var groups = Map<Text, List<Finished>>()
  for row in finished { groups.get_or_insert(row.seller_id, []).push(row) }
  groups.values().sorted_by(theirs => -theirs.size)
}

// Those who have come back since are left out.
pub view ReasonChart(finished: [Finished]) {
  live counts = count_reasons(finished.filter(it => it.outcome is :lost))
  live most = @counts.first()?.1 else 1

  <section>
    <h2>"Why buyers were lost"</h2>
    if @counts.is_empty() { <p class="muted">"Nobody was lost in this period."</p> }
    <ul class="bars reasons">
      for (reason, count) in @counts key reason {
        <li>
          <span>"{reason.label} "</span>
          <span class="muted">{count}</span>
          <div class="track"><Segment outcome={:lost} count={count} most={@most}/></div>
        </li>
      }
    </ul>
  </section>
}

fn count_reasons(lost: [Finished]) -> List<(LossReason, Int)> {
  counts: List<(LossReason, Int)> =
    LossReason.all.map(reason => (reason, lost.count(it => it.reason == reason)))
  counts.filter(((_, count)) => count > 0).sorted_by(((_, count)) => -count)
}

view Segment(outcome: Outcome, count: Int, most: Int) {
  if count > 0 {
    <div
      class="outcome {outcome.name}"
      style.width="{100.0 * F64(count) / F64(most)}%"
      data-tip="{outcome.label}: {count}"
    ></div>
  }
}
