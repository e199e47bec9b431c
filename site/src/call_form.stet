// Logging a check-in call.
import time { Date }
import widgets/toasts
import ../../share/terms { CallResult }
import ../../src/check_ins
import ../../src/buyers { Named }
import ./form_parts { FormButtons, FormDialog }
import ./layout { Field }

pub view CallDialog(buyer: Named, today: Date, on.close) {
  <FormDialog title="Log a call" subtitle={buyer.name} on.close={on.close()}>
    // allow(unchecked-edit): This only adds, and suggests today's date.
    <form
      key={buyer.id}
      on.submit={
        await Server.check_ins.record(buyer.id, form)
        toasts.show("Call saved for {buyer.name}.", kind: :success)
        on.close()
      }
    >
      <fieldset class="choices" aria-label="How it went">
        for outcome in CallResult.all {
          <label>
            <input type="radio" name="outcome" value={outcome.name} checked={outcome is :spoke}/>
            {outcome.label}
          </label>
        }
      </fieldset>
      <label>"What did they say?" <textarea name="note" autofocus></textarea></label>
      <Field label="Called on" name="day" type="date" value={today} max="{today}" required/>
      <FormButtons submit="Save call" on.cancel={on.close()}/>
    </form>
  </FormDialog>
}
