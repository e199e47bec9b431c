// Recording orders, for one buyer or for several in a row.
import icons { Icon }
import locale
import text_search
import time { Date }
import unicode
import widgets/combobox
import widgets/toasts
import ../../share/buyer_details { Note }
import ../../share/naming { is_same_spelling, name_key, visible_part }
import ../../src/buyers { Named }
import ../../src/orders
import ./dialogs
import ./form_parts { FormButtons, FormDialog }
import ./layout { Field }

fn save(buyer: Named, day: Date, note: Note) {
  await Server.orders.record(buyer.id, day, note)
  toasts.show("Order saved for {buyer.name}.", kind: :success)
}

pub view OrderDialog(buyer: Named, today: Date, on.close) {
  <FormDialog title="Record an order" subtitle={buyer.name} on.close={on.close()}>
    // allow(unchecked-edit): This only adds, and suggests a date.
    <form
      key={buyer.id}
      on.submit={
        await save(buyer, form)
        on.close()
      }
    >
      <Field label="Ordered on" name="day" type="date" value={today} max="{today}" required/>
      <Field label="Note" name="note" placeholder="Optional" autocomplete="off" autofocus/>
      <FormButtons submit="Save order" on.cancel={on.close()}/>
    </form>
  </FormDialog>
}

pub view RecordOrdersButton(...button) {
  <button on.click={dialogs.open(:orders)} ...>
    <Icon name={icons.shopping_basket}/>
    "Record orders"
  </button>
}

// This stays open and keeps its date, so that a day's orders can be entered one after another.
pub view OrdersDialog(today: Date, on.close) {
  var typed = ""  // A pick clears this.
  var picked: combobox.Option? = none
  var pick_count = 0
  var usual_day = today
  live everyone = Server.buyers.names()
  live options = @everyone.map(all => matching(all, @typed))

  task start_each_day_afresh {
    restart on today

    @usual_day = today
  }

  fn save_next(buyer_id: Text, day: Date, note: Note) {
    name = (@everyone else []).first_where(it => it.id == buyer_id)?.name else "them"
    await save(Named { id: buyer_id, name }, day, note)
    (@usual_day, @typed, @picked) = (day, "", none)
  }

  // After a whole name, or with Shift held, the field leaves Enter to the form, which would save
  // before the date has been seen. So the buyer is picked here, by starting the field over.
  fn pick_before_saving(press: KeyEvent, field_text: Str) {
    if press.key != "Enter" { return }
    if press.repeat { press.prevent_default() }

    // The field doesn't tell us which row is highlighted, but it tells a screen reader.
    rows = Window.find(".form-dialog [role=option]", "aria-selected")
    highlighted = rows.find_where(((is_selected, _)) => is_selected == "true")
    if highlighted is none {
      is_choosing = not @typed.is_empty() or (field_text.is_empty() and not rows.is_empty())
      if not is_choosing { return }
    } else if not (press.shift or press.ctrl or press.alt or press.meta) {
      return  // The field has just picked that row, and `options` no longer goes with the rows.
    }

    option = copy (@options?.get(highlighted else 0) else return)
    press.prevent_default()
    @picked = option
    @pick_count += 1
    @typed = ""
  }

  <FormDialog title="Record orders" subtitle="Enter as many as you have." on.close={on.close()}>
    // allow(unchecked-edit): This only adds, and suggests a date.
    <form
      on.submit={
        await save_next(form)
        form.reset()
        Window.focus("order-buyer")
      }
    >
      <div>
        <label>
          "Who ordered?"
          <combobox.SearchableSelect
            id="order-buyer"
            name="buyer_id"
            key={@pick_count}
            initial={@picked}
            options={@options}
            mode={:auto_highlight}
            no_options="No buyer has that name."
            on.search={@typed = value}
            on.keydown={pick_before_saving(event, value)}
            placeholder="Start typing a name"
            required
            autofocus
          />
        </label>
      </div>
      <div class="field-pair">
        <Field label="Ordered on" name="day" type="date" value={@usual_day} max="{today}" required/>
        <Field label="Note" name="note" placeholder="Optional" autocomplete="off"/>
      </div>
      <FormButtons submit="Save order" cancel="Done" on.cancel={on.close()}/>
    </form>
  </FormDialog>
}

// The best fit comes first, since Enter picks the top one.
fn matching(all: [Named], typed: Str) -> List<combobox.Option> {
  wanted = letters_of(typed)
  var found = all.filter(buyer => letters_of(buyer.name).contains(wanted))
  locale.sort_by(edit found, buyer => buyer.name)
  var ranked = found.map(buyer => (fit_of(buyer.name, typed), option_for(buyer)))
  ranked.sort_by(((fit, _)) => Int(fit))
  ranked.truncate(50)
  ranked.map(((_, option)) => option)
}

// How well what was typed fits a name that has its letters. The best is first.
type Fit =
  | same_spelling
  | same_name
  | same_letters
  | start
  | start_spaced_otherwise
  | inside
  | inside_spaced_otherwise

fn fit_of(name: Str, typed: Str) -> Fit {
  if letters_of(name) == letters_of(typed) {
    if is_same_spelling(name, typed) { return :same_spelling }
    return if name_key(name) == name_key(typed) { :same_name } else { :same_letters }
  }

  if words_of(name).starts_with(words_of(typed)) { return :start }
  if letters_of(name).starts_with(letters_of(typed)) { return :start_spaced_otherwise }
  if words_of(name).contains(words_of(typed)) { :inside } else { :inside_spaced_otherwise }
}

// These two leave out capitals and accents.
fn letters_of(text: Str) -> Text { text_search.fold(visible_part(text)) }

fn words_of(text: Str) -> Text { text_search.fold(unicode.words(text).join(" ")) }

fn option_for(buyer: Named) -> combobox.Option {
  combobox.Option { value: buyer.id, label: buyer.name }
}
