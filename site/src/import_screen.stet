// Where the owner pastes past orders, and sees what they'd add before importing them.
import text_search
import ../../share/naming { name_key }
import ../../share/order_sheet { buyers_in, read_sheet, Sheet, SheetOrder, SheetOrders }
import ../../src/account
import ../../src/buyers { Named }
import ../../src/calendar
import ../../src/importing { Imported }
import ./example_orders { example_orders }
import ./layout { Shell }

view ImportScreen() at "/import" in Shell {
  live me = await Server.account.me()
  live today = await Server.calendar.today()
  live known = await Server.buyers.names()
  var pasted = ""
  var imported: Imported? = none
  live sheet = read_sheet(@pasted, @today)
  live lines = SheetOrders.of(@sheet.orders)

  fn send() {
    @imported = await Server.importing.add_orders(@lines else return)
    @pasted = ""
  }

  <title>"Import past orders"</title>
  <header>
    <hgroup>
      <h1>"Import past orders"</h1>
      <p>
        "Paste a few months from your spreadsheet, and the book knows each rhythm from day one."
      </p>
    </hgroup>
  </header>
  if not @me.is_owner {
    <p class="empty">"Only the owner can import orders."</p>
    return
  }

  if @imported is some(done) and @pasted.is_empty() {
    <div class="alert success" role="status">
      <p>{summary(done)}</p>
      <a href="/">"See who has gone quiet"</a>
    </div>
  }
  <form class="import" on.submit={await send()}>
    <label>
      "Orders"
      <textarea
        aria-label="Orders"
        value={edit @pasted}
        placeholder="Bistro Żółta Kurka; 31.01.2027; restaurant; Tarnów"
        spellcheck="false"
      ></textarea>
      <small>"One to a line: the buyer, the date, and if you like their kind and town."</small>
    </label>
    <Preview sheet={@sheet} known={@known}/>
    <div class="row">
      <button
        class="primary"
        disabled={@lines is none or @sheet.orders.is_empty() or not @sheet.problems.is_empty()}
      >
        "Import orders"
      </button>
      if @known.is_empty() and @pasted.is_blank() {
        <button type="button" class="ghost" on.click={@pasted = example_orders(@today)}>
          "Fill in an example"
        </button>
      }
    </div>
  </form>
}

view Preview(sheet: Sheet, known: [Named]) {
  live newcomers = new_names(sheet.orders, known)

  if not sheet.problems.is_empty() {
    <ul class="preview danger">
      for problem in sheet.problems[..min(5, sheet.problems.size)] { <li>{problem}</li> }
      if sheet.problems.size > 5 { <li>"And {sheet.problems.size - 5} more."</li> }
    </ul>
  } else if sheet.orders.size > order_sheet.max_orders {
    <p class="preview danger">
      "Paste up to {order_sheet.max_orders.with_commas()} lines at a time."
    </p>
  } else if not sheet.orders.is_empty() {
    <div class="preview stack">
      <p>
        <strong>{sheet.orders.size.with_noun("order", "orders")}</strong>
        ", with "
        <strong>{@newcomers.size.with_noun("new buyer", "new buyers")}</strong>
        if @newcomers.is_empty() { "." } else { ". Check that none is a second spelling." }
      </p>
      <div class="badges">
        for name in @newcomers { <span class="badge">{name}</span> }
      </div>
    </div>
  }
}

// They're sorted, so that two spellings of one name are side by side.
fn new_names(lines: [SheetOrder], known: [Named]) -> List<Text> {
  var listed = buyers_in(lines)
  for buyer in known { _ = listed.swap_remove(name_key(buyer.name)) }
  names: List<Text> = listed.values().map(details => details.name)
  names.sorted_by(name => text_search.fold(name))
}

fn summary(done: Imported) -> Text {
  var text = "Imported {done.orders.with_noun("order", "orders")}."
  if done.already_there > 0 {
    text.add(" Left out {done.already_there} that the book already had.")
  }

  if done.held_back > 0 {
    text.add(" Left out {done.held_back} from buyers who are being followed up.")
    text.add(" Paste those again once their follow-ups have closed.")
  }

  text
}
