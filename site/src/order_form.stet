// Recording orders, for one buyer or for several in a row.
import icons { Icon }
import time { Date }
import widgets/combobox
import widgets/toasts
import ../../share/buyer_details { Note }
import ../../src/buyers { Named }
import ../../src/orders
import ./buyer_matching { offers_for }
import ./dialogs
import ./form_parts { FormButtons, FormDialog }
import ./layout { Field }

fn save(buyer: Named, day: Date, note: Note) {
  await Server.orders.record(buyer.id, day, note)
  toasts.show("Order saved for {buyer.name}.", kind: :success)
}

pub view OrderDialog(buyer: Named, today: Date, on.close) {
  <FormDialog title="Record an order" subtitle={buyer.name} on.close={on.close()}>
    // allow(unchecked-edit): This only adds, and suggests a date.
    <form
      key={buyer.id}
      on.submit={
        await save(buyer, form)
        on.close()
      }
    >
      <Field label="Ordered on" name="day" type="date" value={today} max="{today}" required/>
      <Field label="Note" name="note" placeholder="Optional" autocomplete="off" autofocus/>
      <FormButtons submit="Save order" on.cancel={on.close()}/>
    </form>
  </FormDialog>
}

pub view RecordOrdersButton(...button) {
  <button on.click={dialogs.open(:orders)} ...>
    <Icon name={icons.shopping_basket}/>
    "Record orders"
  </button>
}

type EnterEffect =
  | field_has_picked  // The field saw the key first, and picked the highlighted buyer itself.
  | picks             // The dialog picks the highlighted buyer, or else the top one.
  | saves             // The form gets the key.

// The first Enter picks, so that the date can be seen before a second one saves. The field would
// leave Enter to the form after a whole name, or with a key such as Shift held. Someone is choosing
// if they've typed since the last pick, or have opened the list under an empty field.
table effect_of_enter(is_highlighted: Bool, has_modifier: Bool, is_choosing: Bool) -> EnterEffect {
  true  | false | _     => :field_has_picked
  true  | true  | _     => :picks
  false | _     | true  => :picks
  false | _     | false => :saves
}

// This stays open and keeps its date, so that a day's orders can be entered one after another.
pub view OrdersDialog(today: Date, on.close) {
  var typed = ""  // A pick clears this.
  var picked: combobox.Option? = none
  var pick_count = 0
  var usual_day = today
  live everyone = Server.buyers.names()
  live options = @everyone.map(all => offers_for(all, @typed))

  task start_each_day_afresh {
    restart on today

    @usual_day = today
  }

  fn save_next(buyer_id: Text, day: Date, note: Note) {
    name = (@everyone else []).first_where(it => it.id == buyer_id)?.name else "them"
    await save(Named { id: buyer_id, name }, day, note)
    (@usual_day, @typed, @picked) = (day, "", none)
  }

  // The field only takes a buyer as it starts, so this starts it over.
  fn pick(take option: combobox.Option) {
    @picked = option
    @pick_count += 1
    @typed = ""
  }

  // The form saves on any Enter whose default hasn't been prevented, if a buyer is picked.
  fn handle_enter(press: KeyEvent, field_text: Str) {
    if press.key != "Enter" { return }
    if press.repeat { press.prevent_default() }  // Holding Enter down never saves.

    // The field doesn't tell us which row is highlighted, but it tells a screen reader.
    rows = Window.find(".form-dialog [role=option]", "aria-selected")
    highlighted = rows.find_where(((is_selected, _)) => is_selected == "true")
    effect = effect_of_enter(
      is_highlighted: highlighted is not none,
      has_modifier: press.shift or press.ctrl or press.alt or press.meta,
      is_choosing: not @typed.is_empty() or (field_text.is_empty() and not rows.is_empty()),
    )

    if effect is :picks and @options?.get(highlighted else 0) is some(option) {
      press.prevent_default()
      pick(copy option)
    }
  }

  <FormDialog title="Record orders" subtitle="Enter as many as you have." on.close={on.close()}>
    // allow(unchecked-edit): This only adds, and suggests a date.
    <form
      on.submit={
        await save_next(form)
        form.reset()
        Window.focus("order-buyer")
      }
    >
      <div>
        <label>
          "Who ordered?"
          <combobox.SearchableSelect
            id="order-buyer"
            name="buyer_id"
            key={@pick_count}
            initial={@picked}
            options={@options}
            mode={:auto_highlight}
            no_options="No buyer has that name."
            on.search={@typed = value}
            on.keydown={handle_enter(event, value)}
            placeholder="Start typing a name"
            required
            autofocus
          />
        </label>
      </div>
      <div class="field-pair">
        <Field label="Ordered on" name="day" type="date" value={@usual_day} max="{today}" required/>
        <Field label="Note" name="note" placeholder="Optional" autocomplete="off"/>
      </div>
      <FormButtons submit="Save order" cancel="Done" on.cancel={on.close()}/>
    </form>
  </FormDialog>
}
