// The dialogs that record something about a buyer. They're drawn by the layout and not by the row
// that opens them, so that a colleague's change can't take one away while it's being filled in.
import router
import time { Date }
import ./order_form { OrderDialog, OrdersDialog }
import ./closure_list { ClosureDialog }
import ./call_form { CallDialog }
import ./lost_form { LostDialog }
import ../../src/buyers { Named }

pub type Job =
  | orders
  | order(Named)
  | call(Named)
  | closure(Named)
  | lost(buyer: Named, follow_up_id: Text)

var open_job: Job? = none

pub fn open(take job: Job) { @open_job = job }

fn close() { @open_job = none }

pub view Dialogs(today: Date) {
  task close_on_leaving {
    restart on router.segments()

    close()
  }

  if @open_job is some(job) {
    match job {
      :orders => <OrdersDialog today={today} on.close={close()}/>
      :order(buyer) => <OrderDialog buyer={buyer} today={today} on.close={close()}/>
      :call(buyer) => <CallDialog buyer={buyer} today={today} on.close={close()}/>
      :lost(buyer, id) => <LostDialog buyer={buyer} follow_up_id={id} on.close={close()}/>
      :closure(buyer) => <ClosureDialog buyer={buyer} today={today} on.close={close()}/>
    }
  }
}
