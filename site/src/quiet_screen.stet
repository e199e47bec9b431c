// The first screen: who is slipping away, with the furthest gone first.
import icons { Icon }
import locale
import time { Date }
import ../../src/quiet { Flagged, Ranking }
import ./buyer_parts { ClosedBadge, kind_and_town, named }
import ./dialogs
import ./layout { Shell }
import ./rhythm_strip { RhythmStrip, StripKey }
import ./wording
import ../../src/account
import ../../src/team
import ./seller_menu { Crew, SellerMenu }
import ../../src/calendar
import ../../src/farm_calendar { Closed }
import ./order_form { RecordOrdersButton }

view QuietScreen() at "/" in Shell {
  live me = await Server.account.me()
  live colleagues = await Server.team.active()
  live today = await Server.calendar.today()
  live ranking = await Server.quiet.ranking()
  live closed = await Server.farm_calendar.closed_now()
  live crew = Crew { me: @me, colleagues: @colleagues }
  live quiet_ones = @ranking.flagged.filter(it => it.profile.standing.status is :quiet)
  live late_ones = @ranking.flagged.filter(it => it.profile.standing.status is :late)

  <title>"Who has gone quiet"</title>
  <header>
    <hgroup>
      <h1>"Who has gone quiet"</h1>
      <p>"Each buyer is measured against their own usual gap between orders."</p>
    </hgroup>
    if @ranking.buyer_count > 0 { <RecordOrdersButton class="primary"/> }
  </header>
  if @closed is some(closed) { <FarmClosedNotice closed={closed}/> }
  if @ranking.buyer_count == 0 {
    <EmptyBook may_import={@me.is_owner}/>
    return
  }

  <dl class="stats">
    <div><dt>"Quiet"</dt><dd>{@quiet_ones.size}</dd></div>
    <div>
      <dt>"Quiet and not assigned"</dt>
      <dd>{@quiet_ones.count(it => it.profile.follow_up is none)}</dd>
    </div>
    <div><dt>"Running late"</dt><dd>{@late_ones.size}</dd></div>
    <div><dt>"On rhythm"</dt><dd>{@ranking.steady_count}</dd></div>
  </dl>
  if @ranking.flagged.is_empty() {
    <div class="empty">
      <Icon name={icons.sprout}/>
      <h2>"Nobody has gone quiet"</h2>
      <p>"Every buyer who has a rhythm is keeping to it."</p>
    </div>
  }
  if not @quiet_ones.is_empty() {
    <section class="quiet">
      <header><h2>"Quiet"</h2><StripKey/></header>
      <RankedList flagged={@quiet_ones} crew={@crew} today={@today}/>
    </section>
  }
  if not @late_ones.is_empty() {
    <section class="late">
      <header>
        <h2>"Running late"</h2>
        <small class="muted">"Past their usual gap, but not by much yet"</small>
      </header>
      <RankedList flagged={@late_ones} crew={@crew} today={@today}/>
    </section>
  }
}

view FarmClosedNotice(closed: Closed) {
  <div class="alert farm-closed">
    <Icon name={icons.calendar_off}/>
    <p>
      <strong>"The farm is closed until {locale.date(closed.until)}."</strong>
      <br/>
      {closed.reasons.join(" · ")}
    </p>
  </div>
}

view EmptyBook(may_import: Bool) {
  <div class="empty">
    <Icon name={icons.book_user}/>
    <h2>"The book is empty"</h2>
    <p>"Add your buyers and the days they ordered. Three orders are enough to learn a rhythm."</p>
    <div class="row">
      if may_import {
        <a class="button primary" href="/import">"Import past orders"</a>
      }
      <a class="button" href="/buyers">"Add buyers"</a>
    </div>
  </div>
}

view RankedList(flagged: [Flagged], crew: Crew, today: Date) {
  <ol class="ranked" tabindex="-1">
    for buyer in flagged { <RankedRow buyer={buyer} crew={crew} today={today}/> }
  </ol>
}

view RankedRow(buyer: Flagged, crew: Crew, today: Date) {
  live details = buyer.profile.details
  live standing = buyer.profile.standing

  <li class="is-{@standing.status.name}">
    <strong class="times">{wording.times_usual(buyer.rhythm)}</strong>
    <div class="who">
      <h3><a href="/buyers/{buyer.id}">{@details.name}</a></h3>
      <small class="muted">
        {kind_and_town(@details)}
        <ClosedBadge until={@standing.closed_until}/>
      </small>
    </div>
    <div class="rhythm">
      <RhythmStrip gaps={@standing.gaps} rhythm={buyer.rhythm}/>
      <small class="silence muted">{wording.silence(buyer.rhythm)}</small>
    </div>
    <div class="seller">
      <SellerMenu profile={buyer.profile} crew={crew}/>
      if buyer.profile.follow_up is not none or buyer.profile.last_call is not none {
        <small class="last-call muted">{wording.last_call(buyer.profile.last_call, today)}</small>
      }
    </div>
    <div class="row actions">
      <button
        class="ghost icon"
        aria-label="Log a call to {@details.name}"
        data-tip="Log a call"
        on.click={dialogs.open(:call(named(buyer.profile)))}
      >
        <Icon name={icons.phone}/>
      </button>
      <button
        class="ghost icon"
        aria-label="Record an order from {@details.name}"
        data-tip="Record an order"
        on.click={dialogs.open(:order(named(buyer.profile)))}
      >
        <Icon name={icons.shopping_basket}/>
      </button>
    </div>
  </li>
}
