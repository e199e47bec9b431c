// What's being done about a buyer, on their own page. It's empty if nothing needs to be.
import time { Date }
import ../../src/profiles { Profile }
import ./seller_menu { Crew, SellerMenu }
import ./wording
import ../../src/losses { Loss }
import ./lost_form { MarkLostButton }

pub view FollowUpPanel(profile: Profile, crew: Crew, today: Date) {
  if profile.follow_up is some(follow_up) {
    <div class="panel">
      <p>
        <strong>"Being followed up."</strong>
        " Assigned {wording.ago(follow_up.opened_on, today)}. Their next order closes it."
      </p>
      <SellerMenu profile={profile} crew={crew}/>
      <MarkLostButton profile={profile} follow_up={follow_up} class="small"/>
    </div>
  } else if profile.standing.status is :quiet | :late {
    <div class="panel">
      <p><strong>"They're beyond their usual gap,"</strong> " and nobody is following up."</p>
      if crew.me.is_owner { <SellerMenu profile={profile} crew={crew}/> }
    </div>
  }
}

pub view LossPanel(buyer_id: Text, loss: Loss, may_reopen: Bool, today: Date) {
  <div class="panel lost">
    <p>
      <strong>"{loss.who} marked them lost {wording.ago(loss.day, today)}."</strong>
      if loss.why is some(why) { " {why.reason.label}." }
      " Their next order puts them back in the book."
    </p>
    if may_reopen {
      <button class="small" on.click={await Server.losses.reopen(buyer_id, loss.id)}>
        "Reopen the follow-up"
      </button>
    }
  </div>
}
