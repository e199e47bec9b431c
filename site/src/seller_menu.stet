// Who has a buyer's follow-up. For the owner it's a menu, which assigns it or hands it over.
import avatar { Avatar }
import icons { Icon }
import widgets/dialog
import widgets/menus
import widgets/toasts
import ../../src/account { Me }
import ../../src/profiles { OpenFollowUp, Profile }
import ../../src/follow_ups
import ../../src/team { Colleague }

// A screen passes this to its rows, so that each doesn't need queries of its own.
pub data Crew { me: Me, colleagues: List<Colleague> }

pub view SellerMenu(profile: Profile, crew: Crew) {
  if profile.follow_up is some(follow_up) {
    if crew.me.is_owner {
      <HandOverMenu profile={profile} follow_up={follow_up} crew={crew}/>
    } else {
      <Holder follow_up={follow_up} crew={crew}/>
    }
  } else if crew.me.is_owner {
    <AssignMenu profile={profile} crew={crew}/>
  } else {
    <span class="muted">"Not assigned"</span>
  }
}

view AssignMenu(profile: Profile, crew: Crew) {
  fn assign(seller: Colleague) {
    await Server.follow_ups.assign(profile.id, seller.id)
    toasts.show("{profile.details.name} is now on {seller.name}'s list.", kind: :success)
  }

  <menus.Menu class="small" aria-label="Assign {profile.details.name}">
    view label() { <Icon name={icons.user_plus}/> "Assign" }
    for seller in crew.colleagues {
      <menus.MenuItem aria-label="To {seller.name}" on.click={await assign(seller)}>
        <Workload seller={seller}/>
      </menus.MenuItem>
    }
  </menus.Menu>
}

view HandOverMenu(profile: Profile, follow_up: OpenFollowUp, crew: Crew) {
  fn call_off() {
    (buyer_id, id) = (copy profile.id, copy follow_up.id)
    is_sure = await dialog.confirm(
      "Call off the follow-up of {profile.details.name}?",
      detail: "It leaves {follow_up.seller}'s list, and won't count in the results.",
      accept: "Call it off",
      decline: "Keep it",
    )

    if is_sure { await Server.follow_ups.call_off(buyer_id, id) }
  }

  <menus.Menu class="small ghost holder-menu" aria-label="Hand over {profile.details.name}">
    view label() {
      <Holder follow_up={follow_up} crew={crew}/> <Icon name={icons.chevron_down}/>
    }
    for seller in crew.colleagues if seller.id != follow_up.seller_id {
      <menus.MenuItem
        aria-label="To {seller.name}"
        on.click={await Server.follow_ups.hand_over(profile.id, follow_up.id, seller.id)}
      >
        <Workload seller={seller}/>
      </menus.MenuItem>
    }
    <hr/>
    <menus.MenuItem on.click={await call_off()}>"Call off the follow-up"</menus.MenuItem>
  </menus.Menu>
}

view Holder(follow_up: OpenFollowUp, crew: Crew) {
  <span class="holder">
    <Avatar name={follow_up.seller}/>
    <span class="name">
      {follow_up.seller}
      if not crew.colleagues.any(it => it.id == follow_up.seller_id) {
        <span class="danger">" (has left)"</span>
      }
    </span>
  </span>
}

view Workload(seller: Colleague) {
  {seller.name}
  <small class="muted end">"{seller.open_count} open"</small>
}
