// The whole book, as a table.
import icons { Icon }
import locale
import extra/data_table { DataTable, FilterOption, Query }
import ../../share/buyer_details { Kind }
import ../../share/terms { Status }
import ../../src/buyers { ListedBuyer }
import ./buyer_forms { NewBuyerDialog }
import ./buyer_parts { StatusBadges }
import ./layout { Shell }
import ./wording
import ./order_form { RecordOrdersButton }
import ../../src/account

fn columns() -> List<data_table.Column> {
  statuses = Status.all.map(it => FilterOption { value: it.name, label: it.label })
  kinds = Kind.all.map(it => FilterOption { value: it.name, label: it.label })
  [
    data_table.column("name", "Buyer", also_shows: ["contact"]),
    data_table.column("status", "Status", options: statuses, cell_class: "card-top"),
    data_table.column("kind", "Kind", options: kinds, cell_class: "wide-only"),
    data_table.column("town", "Town", cell_class: "wide-only"),
    data_table.column("usual_half_days", "Usual gap", searchable: false),
    data_table.column("last_order", "Last order"),
  ]
}

// The table's search and order are kept in the address, so Back from a buyer finds them as they
// were.
view BuyersScreen(
  edit search: Text = "",
  edit filter: Text = "",
  edit sort: Text = "",
  edit page: Int = 1,
  edit page_size: Int = 50,
) at "/buyers" in Shell {
  live me = await Server.account.me()
  live everyone = await Server.buyers.list()
  live query = Query {
    search: @search,
    filter: @filter,
    sort: @sort,
    page: @page,
    page_size: @page_size,
  }

  live table = data_table.table(
    @everyone,
    buyer => buyer.id,
    columns(),
    @query,
    default_sort: "name",
    on.query: (@search, @filter, @sort, @page, @page_size) = value.parts(),
  )
  var is_adding = false

  <title>"Buyers"</title>
  <header>
    <h1>"Buyers"</h1>
    <div class="row">
      if @me.is_owner { <a class="button ghost" href="/import">"Import"</a> }
      if not @everyone.is_empty() {
        <a class="button ghost" href="/buyers/notes"><Icon name={icons.search}/>"Search notes"</a>
        <RecordOrdersButton/>
      }
      <button class="primary" on.click={@is_adding = true}>
        <Icon name={icons.plus}/>"Add buyer"
      </button>
    </div>
  </header>
  <DataTable table={@table} label="Buyers" empty="There are no buyers in the book yet.">
    view cell(buyer, field) {
      match field {
        "name" => <NameCell buyer={buyer}/>
        "status" => <StatusBadges status={buyer.status} closed_until={buyer.closed_until}/>
        "usual_half_days" => if buyer.usual_half_days is some(gap) { {wording.half_days(gap)} }
        "last_order" => if buyer.last_order is some(day) { {locale.date(day)} }
        else => "{@table.cell_text(buyer, field)}"
      }
    }
  </DataTable>
  if @is_adding { <NewBuyerDialog on.close={@is_adding = false}/> }
}

view NameCell(buyer: ListedBuyer) {
  <a class="row-link" href="/buyers/{buyer.id}">{buyer.name}</a>
  <small class="muted">" {buyer.contact}"</small>
}
