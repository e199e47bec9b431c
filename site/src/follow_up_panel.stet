// What's being done about a buyer, on their own page. It's empty if nothing needs to be.
import time { Date }
import ../../src/profiles { Profile }
import ./seller_menu { Crew, SellerMenu }
import ./wording

pub view FollowUpPanel(profile: Profile, crew: Crew, today: Date) {
  if profile.follow_up is some(follow_up) {
    <div class="panel">
      <p>
        <strong>"Being followed up."</strong>
        " Assigned {wording.ago(follow_up.opened_on, today)}. Their next order closes it."
      </p>
      <SellerMenu profile={profile} crew={crew}/>
    </div>
  } else if profile.standing.status is :quiet | :late {
    <div class="panel">
      <p><strong>"They're beyond their usual gap,"</strong> " and nobody is following up."</p>
      if crew.me.is_owner { <SellerMenu profile={profile} crew={crew}/> }
    </div>
  }
}
