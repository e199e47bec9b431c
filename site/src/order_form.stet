// Recording orders, for one buyer or for several in a row.
import icons { Icon }
import locale
import text_search
import time { Date }
import widgets/combobox
import widgets/toasts
import ../../share/buyer_details { name_key, Note }
import ../../src/buyers { Named }
import ../../src/orders
import ./dialogs
import ./form_parts { FormButtons, FormDialog }
import ./layout { Field }

fn save(buyer: Named, day: Date, note: Note) {
  await Server.orders.record(buyer.id, day, note)
  toasts.show("Order saved for {buyer.name}.", kind: :success)
}

pub view OrderDialog(buyer: Named, today: Date, on.close) {
  <FormDialog title="Record an order" subtitle={buyer.name} on.close={on.close()}>
    // allow(unchecked-edit): This only adds, and suggests a date.
    <form
      key={buyer.id}
      on.submit={
        await save(buyer, form)
        on.close()
      }
    >
      <Field label="Ordered on" name="day" type="date" value={today} max="{today}" required/>
      <Field label="Note" name="note" placeholder="Optional" autocomplete="off" autofocus/>
      <FormButtons submit="Save order" on.cancel={on.close()}/>
    </form>
  </FormDialog>
}

pub view RecordOrdersButton(...button) {
  <button on.click={dialogs.open(:orders)} ...>
    <Icon name={icons.shopping_basket}/>
    "Record orders"
  </button>
}

// This stays open and keeps its date, so that a day's orders can be entered one after another.
pub view OrdersDialog(today: Date, on.close) {
  var typed = ""  // A pick clears this.
  var picked: combobox.Option? = none
  var pick_count = 0
  var usual_day = today
  live everyone = Server.buyers.names()
  live options = @everyone.map(all => matching(all, @typed))

  task start_each_day_afresh {
    restart on today

    @usual_day = today
  }

  fn save_next(buyer_id: Text, day: Date, note: Note) {
    name = (@everyone else []).first_where(it => it.id == buyer_id)?.name else "them"
    await save(Named { id: buyer_id, name }, day, note)
    (@usual_day, @typed, @picked) = (day, "", none)
  }

  // After a whole name, or with Shift held, the field leaves Enter to the form, which would save
  // before the date has been seen. So the buyer is picked here, by starting the field over.
  fn pick_before_saving(press: KeyEvent) {
    if press.key != "Enter" { return }
    if press.repeat { press.prevent_default() }
    if @typed.is_empty() { return }
    named = (@everyone else []).first_where(it => name_key(it.name) == name_key(@typed))
    option = named.map(option_for) else @options?.first() else return
    press.prevent_default()
    @picked = option
    @pick_count += 1
    @typed = ""
  }

  <FormDialog title="Record orders" subtitle="Enter as many as you have." on.close={on.close()}>
    // allow(unchecked-edit): This only adds, and suggests a date.
    <form
      on.submit={
        await save_next(form)
        form.reset()
        Window.focus("order-buyer")
      }
    >
      <div>
        <label>
          "Who ordered?"
          <combobox.SearchableSelect
            id="order-buyer"
            name="buyer_id"
            key={@pick_count}
            initial={@picked}
            options={@options}
            mode={:auto_highlight}
            no_options="No buyer has that name."
            on.search={@typed = value}
            on.keydown={pick_before_saving(event)}
            placeholder="Start typing a name"
            required
            autofocus
          />
        </label>
      </div>
      <div class="field-pair">
        <Field label="Ordered on" name="day" type="date" value={@usual_day} max="{today}" required/>
        <Field label="Note" name="note" placeholder="Optional" autocomplete="off"/>
      </div>
      <FormButtons submit="Save order" cancel="Done" on.cancel={on.close()}/>
    </form>
  </FormDialog>
}

// Names that begin with what was typed come first, since Enter picks the top one.
fn matching(all: [Named], typed: Str) -> List<combobox.Option> {
  var found = all.filter(buyer => text_search.contains(buyer.name, typed))
  locale.sort_by(edit found, buyer => buyer.name)
  found.sort_by(buyer => not text_search.fold(buyer.name).starts_with(text_search.fold(typed)))
  found.truncate(50)
  found.map(option_for)
}

fn option_for(buyer: Named) -> combobox.Option {
  combobox.Option { value: buyer.id, label: buyer.name }
}
