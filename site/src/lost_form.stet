// Marking a buyer lost.
import widgets/toasts
import ../../share/terms { LossReason }
import ../../src/losses
import ../../src/profiles { OpenFollowUp, Profile }
import ./buyer_parts { named }
import ../../src/buyers { Named }
import ./form_parts { FormButtons, FormDialog }
import ./dialogs

pub view MarkLostButton(profile: Profile, follow_up: OpenFollowUp, ...button) {
  if follow_up.may_mark_lost {
    <button
      aria-label="Mark {profile.details.name} lost"
      on.click={dialogs.open(:lost(named(profile), follow_up.id))}
      ...
    >
      "Mark lost"
    </button>
  }
}

pub view LostDialog(buyer: Named, follow_up_id: Text, on.close) {
  <FormDialog title="Why were they lost?" subtitle={buyer.name} on.close={on.close()}>
    <form
      key={follow_up_id}
      on.submit={
        await Server.losses.mark_lost(buyer.id, follow_up_id, form)
        toasts.show("{buyer.name} has been marked lost.")
        on.close()
      }
    >
      <fieldset class="choices two-columns" aria-label="Reason">
        for reason in LossReason.all {
          <label>
            <input type="radio" name="reason" value={reason.name} required/>{reason.label}
          </label>
        }
      </fieldset>
      <label>
        "What happened?"
        <textarea name="note"></textarea>
      </label>
      <small class="muted">"Only you and the owner can read the reason."</small>
      <FormButtons submit="Mark as lost" on.cancel={on.close()}/>
    </form>
  </FormDialog>
}
