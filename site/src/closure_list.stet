// A buyer's announced closures, and the form that adds one. The farm's calendar shares their parts.
import icons { Icon }
import time { Date }
import widgets/dialog
import ../../src/closures { ListedClosure }
import ./dialogs
import ./form_parts { FormButtons, FormDialog }
import ./layout { Field }
import ./wording
import ../../src/buyers { Named }

pub view ClosureList(buyer: Named, listed: [ListedClosure]) {
  <section>
    <header>
      <h2>"Closures"</h2>
      <button class="ghost small" on.click={dialogs.open(:closure(buyer))}>"Add closure"</button>
    </header>
    if listed.is_empty() {
      <p class="muted">"None announced. Days when they're closed don't count against them."</p>
    }
    <ul class="list closures" tabindex="-1">
      for closure in listed {
        <ClosureRow
          closure={closure}
          on.remove={await Server.closures.remove(buyer.id, closure.id)}
        />
      }
    </ul>
  </section>
}

pub view ClosureRow(closure: ListedClosure, may_remove: Bool = true, on.remove) {
  live dates = wording.date_range(closure.first, closure.last)
  live name = "the closure of {@dates}"

  fn remove() {
    if await dialog.confirm("Remove {@name}?", accept: "Remove", is_destructive: true) {
      await on.remove()
    }
  }

  <li>
    <div>
      <strong>{@dates}</strong>
      <small>
        {wording.days(time.days_between(closure.first, closure.last) + 1)}
        if not closure.reason.is_blank() { " · {closure.reason}" }
      </small>
    </div>
    if may_remove {
      <button class="ghost icon small" aria-label="Remove {@name}" on.click={await remove()}>
        <Icon name={icons.x}/>
      </button>
    }
  </li>
}

pub view ClosureDialog(buyer: Named, today: Date, on.close) {
  <FormDialog title="Add a closure" subtitle={buyer.name} on.close={on.close()}>
    // allow(unchecked-edit): This only adds, and suggests today's date.
    <form
      key={buyer.id}
      on.submit={
        await Server.closures.add(buyer.id, form)
        on.close()
      }
    >
      <ClosureFields today={today}/>
      <FormButtons submit="Save closure" on.cancel={on.close()}/>
    </form>
  </FormDialog>
}

pub view ClosureFields(today: Date) {
  <div class="field-pair">
    <Field label="First day closed" name="first" type="date" value={today} required/>
    <Field label="Last day closed" name="last" type="date" required/>
  </div>
  <Field label="Reason" name="reason" placeholder="Holiday, renovation…" autocomplete="off"/>
}
