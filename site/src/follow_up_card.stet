// An open follow-up, with all that a seller needs to make the call.
import icons { Icon }
import time { Date }
import ../../src/profiles { OpenFollowUp, Profile }
import ./buyer_parts { ClosedBadge, kind_and_town, named, PhoneLink }
import ./dialogs
import ./rhythm_strip { RhythmStrip }
import ./seller_menu { Crew, SellerMenu }
import ./wording
import ./lost_form { MarkLostButton }

pub view FollowUpCard(profile: Profile, follow_up: OpenFollowUp, crew: Crew, today: Date) {
  live details = profile.details
  live standing = profile.standing

  <li class="card is-{@standing.status.name}">
    <header>
      <div>
        <h2><a href="/buyers/{profile.id}">{@details.name}</a></h2>
        <small class="muted">
          {kind_and_town(@details)}
          <ClosedBadge until={@standing.closed_until}/>
        </small>
      </div>
      <SellerMenu profile={profile} crew={crew}/>
    </header>
    if @standing.rhythm is some(rhythm) {
      <div>
        <RhythmStrip gaps={@standing.gaps} rhythm={rhythm}/>
        <small class="muted">{wording.silence(rhythm)}</small>
      </div>
    }
    <div>
      <p class="row">
        if not @details.contact.is_blank() { <strong>{@details.contact}</strong> }
        <PhoneLink phone={@details.phone}/>
      </p>
      if not @details.note.is_blank() { <small class="note muted">{@details.note}</small> }
    </div>
    <div class="progress">
      <strong>{wording.last_call(profile.last_call, today)}</strong>
      if profile.last_call is some(call) and not call.note.is_blank() {
        <p class="note">{call.note}</p>
      }
      <small class="muted">
        if profile.last_call is some(call) { "Called by {call.who}. " }
        "Assigned {wording.ago(follow_up.opened_on, today)}."
      </small>
    </div>
    <footer class="row">
      <button
        aria-label="Log a call to {@details.name}"
        on.click={dialogs.open(:call(named(profile)))}
      >
        <Icon name={icons.phone}/>
        "Log call"
      </button>
      <button
        aria-label="Record an order from {@details.name}"
        on.click={dialogs.open(:order(named(profile)))}
      >
        <Icon name={icons.shopping_basket}/>
        "They ordered"
      </button>
      <MarkLostButton profile={profile} follow_up={follow_up} class="ghost end"/>
    </footer>
  </li>
}
