// Recording an order.
import time { Date }
import widgets/toasts
import ../../src/orders
import ./dialogs { Named }
import ./form_parts { FormButtons, FormDialog }
import ./layout { Field }

pub view OrderDialog(buyer: Named, today: Date, on.close) {
  <FormDialog title="Record an order" subtitle={buyer.name} on.close={on.close()}>
    // allow(unchecked-edit): This only adds, and suggests today's date.
    <form
      key={buyer.id}
      on.submit={
        await Server.orders.record(buyer.id, form)
        toasts.show("Order saved for {buyer.name}.", kind: :success)
        on.close()
      }
    >
      <Field label="Ordered on" name="day" type="date" value={today} max="{today}" required/>
      <Field label="Note" name="note" placeholder="Optional" autocomplete="off" autofocus/>
      <FormButtons submit="Save order" on.cancel={on.close()}/>
    </form>
  </FormDialog>
}
