// What's being done about a buyer, on their own page. It's empty if nothing needs to be.
import time { Date }
import widgets/dialog
import ../../src/profiles { Profile }
import ./seller_menu { Crew, SellerMenu }
import ./wording
import ../../src/losses { Loss }
import ./lost_form { MarkLostButton }

pub view FollowUpPanel(profile: Profile, crew: Crew, today: Date) {
  if profile.follow_up is some(follow_up) {
    <div class="panel">
      <p>
        <strong>"Being followed up."</strong>
        " Assigned {wording.ago(follow_up.opened_on, today)}. Their next order closes it."
      </p>
      <SellerMenu profile={profile} crew={crew}/>
      <MarkLostButton profile={profile} follow_up={follow_up} class="small"/>
    </div>
  } else if profile.standing.status is :quiet | :late {
    <div class="panel">
      <p><strong>"They're beyond their usual gap,"</strong> " and nobody is following up."</p>
      if crew.me.is_owner { <SellerMenu profile={profile} crew={crew}/> }
    </div>
  }
}

pub view LossPanel(buyer_id: Text, loss: Loss, may_reopen: Bool, today: Date) {
  fn reopen() {
    var shown = copy loss
    while await is_sure_to_erase(shown) {
      // They may have been reopened and lost again, for a reason that the question didn't show.
      if await Server.losses.current(buyer_id) is some(latest) and latest != shown {
        shown = latest
      } else {
        await Server.losses.reopen(buyer_id, shown.id)
        return
      }
    }
  }

  <div class="panel lost">
    <p>
      <strong>"{loss.who} marked them lost {wording.ago(loss.day, today)}."</strong>
      if loss.why is some(why) { " {why.reason.label}." }
      " Their next order puts them back in the book."
    </p>
    if may_reopen {
      <button class="small" on.click={await reopen()}>"Reopen the follow-up"</button>
    }
  </div>
}

fn is_sure_to_erase(loss: Loss) -> Bool {
  why = loss.why else panic("an owner can read every reason")
  var detail = "{loss.who}'s reason: {why.reason.label}.\n"
  if not why.note.is_blank() { detail.add("Their note: “{why.note}”\n") }
  erased = if why.note.is_blank() { "The reason" } else { "The reason and the note" }
  await dialog.confirm(
    "Reopen the follow-up?",
    detail: "{detail}\n{erased} will be erased from the history and the results.",
    accept: "Erase and reopen",
    decline: "Keep them lost",
    is_destructive: true,
  )
}
