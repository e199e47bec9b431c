// All that the book has on one buyer.
import icons { Icon }
import ../../share/buyer_details { Details }
import ../../src/buyers
import ./buyer_forms { DeleteBuyerButton, EditBuyerDialog }
import ./buyer_parts { kind_and_town, named, PhoneLink, StatusBadges }
import ./layout { Shell }
import ../../src/history
import ./dialogs
import ./history_list { HistoryList }
import ../../src/closures
import ./closure_list { ClosureList }
import ../../src/calendar
import ./rhythm_panel { GapChart, RhythmFigures }
import ../../src/account
import ../../src/team
import ./follow_up_panel { FollowUpPanel, LossPanel }
import ./seller_menu { Crew }
import ../../src/losses
import ../../src/days_off
import ./days_off_panel { DaysOffPanel }

view BuyerScreen(id: Text, edit entries: Size = 12) at "/buyers/{id}" in Shell {
  live me = await Server.account.me()
  live colleagues = await Server.team.active()
  live today = await Server.calendar.today()
  live profile = await Server.buyers.profile(id)
  live newest = await Server.history.newest(id, @entries)
  live announced = await Server.closures.list(id)
  live week = await Server.days_off.of_buyer(id)
  live loss = await Server.losses.current(id)
  live details = @profile.details
  live standing = @profile.standing

  <title>{@details.name}</title>
  <header>
    <hgroup>
      <h1>{@details.name}</h1>
      <p class="row">
        <StatusBadges status={@standing.status} closed_until={@standing.closed_until}/>
        {kind_and_town(@details)}
      </p>
    </hgroup>
    <div class="row">
      <button on.click={dialogs.open(:call(named(@profile)))}>
        <Icon name={icons.phone}/>
        "Log call"
      </button>
      <button class="primary" on.click={dialogs.open(:order(named(@profile)))}>
        <Icon name={icons.shopping_basket}/>
        "Record order"
      </button>
    </div>
  </header>
  <FollowUpPanel
    profile={@profile}
    crew={Crew { me: @me, colleagues: @colleagues }}
    today={@today}
  />
  if @loss is some(loss) {
    <LossPanel buyer_id={id} loss={loss} may_reopen={@me.is_owner} today={@today}/>
  }
  <RhythmFigures standing={@standing} today={@today}/>
  <div class="record">
    <div class="stack sections">
      if @standing.rhythm is some(rhythm) { <GapChart standing={@standing} rhythm={rhythm}/> }
      <HistoryList buyer_id={id} history={@newest} on.more={@entries += 50}/>
    </div>
    <div class="details stack sections">
      <Contact id={id} details={@details}/>
      <DaysOffPanel buyer={named(@profile)} week={@week}/>
      <ClosureList buyer={named(@profile)} listed={@announced}/>
      if @me.is_owner { <DeleteBuyerButton id={id}/> }
    </div>
  </div>
}

view Contact(id: Text, details: Details) {
  var is_editing = false

  <section>
    <header>
      <h2>"Contact"</h2>
      <button class="ghost small" on.click={@is_editing = true}>"Edit details"</button>
    </header>
    <div class="stack contact">
      if not details.contact.is_blank() { <strong>{details.contact}</strong> }
      <PhoneLink phone={details.phone}/>
      if details.phone.is_blank() { <p class="muted">"No phone number yet."</p> }
      if not details.note.is_blank() { <p class="note muted">{details.note}</p> }
    </div>
    if @is_editing {
      <EditBuyerDialog id={id} details={details} on.close={@is_editing = false}/>
    }
  </section>
}
