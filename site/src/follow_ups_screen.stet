// The open follow-ups. A seller starts with their own, and the owner with everyone's.
import icons { Icon }
import widgets/tabs
import ../../src/account
import ../../src/calendar
import ../../src/quiet
import ../../src/team
import ./follow_up_card { FollowUpCard }
import ./layout { Shell }
import ./seller_menu { Crew }

table Whose | label: Str {
  mine      | "Mine"
  everyone  | "Everyone's"
}

view FollowUpsScreen(edit show: Whose? = none) at "/follow-ups" in Shell {
  live me = await Server.account.me()
  live colleagues = await Server.team.active()
  live today = await Server.calendar.today()
  live all_open = await Server.quiet.followed_up()
  live whose = @show else if @me.is_owner { Whose.everyone } else { Whose.mine }
  live shown = @all_open.filter(it => @whose is :everyone or it.follow_up?.seller_id == @me.id)
  live crew = Crew { me: @me, colleagues: @colleagues }

  <title>"Follow-ups"</title>
  <header>
    <hgroup>
      <h1>"Follow-ups"</h1>
      <p>"Each one stays open until the buyer orders again or is marked lost."</p>
    </hgroup>
  </header>
  <tabs.Tabs
    id="whose"
    aria-label="Whose"
    items={Whose.all}
    selected={@whose}
    on.select={@show = value}
  >
    view label(tab) { {tab.label} }
  </tabs.Tabs>
  <tabs.Panel id="whose">
    if @shown.is_empty() {
      <div class="empty">
        <Icon name={icons.phone}/>
        <h2>"Nobody to call"</h2>
        <p>
          "A buyer appears here when the owner assigns them from the "
          <a href="/">"quiet list"</a> "."
        </p>
      </div>
    }
    <ul class="cards" tabindex="-1">
      for profile in @shown {
        follow_up = profile.follow_up else continue
        <FollowUpCard profile={profile} follow_up={follow_up} crew={@crew} today={@today}/>
      }
    </ul>
  </tabs.Panel>
}
