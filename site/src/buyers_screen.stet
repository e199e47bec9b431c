// The whole book, as a table.
import icons { Icon }
import extra/data_table { DataTable }
import ../../src/buyers
import ./buyer_forms { NewBuyerDialog }
import ./layout { Shell }

view BuyersScreen() at "/" in Shell {
  live everyone = await Server.buyers.list()
  live columns = [
    data_table.column("name", "Buyer"),
    data_table.column("kind", "Kind", filter: true),
    data_table.column("town", "Town"),
    data_table.column("contact", "Contact"),
  ]
  live table = data_table.table(@everyone, buyer => buyer.id, @columns, default_sort: "name")
  var is_adding = false

  <title>"Buyers"</title>
  <header>
    <h1>"Buyers"</h1>
    <button class="primary" on.click={@is_adding = true}>
      <Icon name={icons.plus}/>
      "Add buyer"
    </button>
  </header>
  <DataTable table={@table} label="Buyers" empty="There are no buyers in the book yet.">
    view cell(buyer, field) {
      match field {
        "name" => <a class="row-link" href="/buyers/{buyer.id}">{buyer.name}</a>
        else => "{@table.cell_text(buyer, field)}"
      }
    }
  </DataTable>
  if @is_adding { <NewBuyerDialog on.close={@is_adding = false}/> }
}
