// How the follow-ups turned out. For anyone but the owner, the query is refused.
import icons { Icon }
import locale
import extra/data_table { DataTable, FilterOption }
import ../../share/terms { LossReason, Outcome, Period }
import ../../src/results { Finished }
import ./layout { Shell }
import ./results_charts { ReasonChart, SellerChart }

view ResultsScreen(edit period: Period = :quarter) at "/results" in Shell {
  live finished = await Server.results.within(@period)

  <title>"Results"</title>
  <header>
    <hgroup>
      <h1>"Results"</h1>
      <p>"Who ordered again after a follow-up, and who was lost."</p>
    </hgroup>
    <div class="segmented" role="group" aria-label="Period">
      for choice in Period.all {
        <button aria-pressed={choice == @period} on.click={@period = choice}>{choice.label}</button>
      }
    </div>
  </header>
  if @finished.is_empty() {
    <div class="empty">
      <Icon name={icons.chart_bar}/>
      <h2>"No follow-ups ended in this period"</h2>
      <p>"One shows here when its buyer orders again, or is marked lost."</p>
    </div>
    return
  }

  <dl class="stats">
    for outcome in Outcome.all {
      <div>
        <dt><span class="swatch outcome {outcome.name}"></span>{outcome.label}</dt>
        <dd>{@finished.count(it => it.outcome == outcome)}</dd>
      </div>
    }
  </dl>
  <div class="columns">
    <SellerChart finished={@finished}/>
    <ReasonChart finished={@finished}/>
  </div>
  <ResultsTable finished={@finished}/>
}

fn columns() -> List<data_table.Column> {
  outcomes = Outcome.all.map(it => FilterOption { value: it.name, label: it.label })
  reasons = LossReason.all.map(it => FilterOption { value: it.name, label: it.label })
  why = data_table.column("reason", "Why they were lost", cell_class: "wrap", also_shows: ["note"])
  [
    data_table.column("buyer", "Buyer"),
    data_table.column("outcome", "Outcome", options: outcomes),
    data_table.column("day", "When"),
    data_table.column("seller", "Seller", filter: true),
    data_table.column("calls", "Calls"),
    // The options give the search each reason's words. Passed to `column`, they'd add a filter too.
    data_table.Column { ..why, options: reasons },
  ]
}

view ResultsTable(finished: List<Finished>) {
  live table = data_table.table(finished, row => row.id, columns(), default_sort: "-day")

  <section>
    <h2>"Buyer by buyer"</h2>
    <DataTable table={@table} label="Follow-ups that have ended">
      view cell(row, field) {
        match field {
          "buyer" => <a class="row-link" href="/buyers/{row.buyer_id}">{row.buyer}</a>
          "outcome" => <span class="badge {row.outcome.tone}">{row.outcome.label}</span>
          "day" => "{locale.date(row.day)}"
          "reason" => if row.reason is some(reason) {
            "{reason.label} "
            <small class="why muted">{row.note}</small>
          }
          else => "{@table.cell_text(row, field)}"
        }
      }
    </DataTable>
  </section>
}
