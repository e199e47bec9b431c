// The farm's weekly days off and its closures. Everyone reads them, and the owner changes them.
import editing { Draft }
import time { Date }
import ../../share/week { DaysOff }
import ../../src/account
import ../../src/calendar
import ../../src/farm_calendar
import ./closure_list { ClosureFields, ClosureRow }
import ./form_parts { FormButtons, FormDialog }
import ./layout { Shell }
import ./week_parts { DaysOffFields, WeekRow }

view CalendarScreen() at "/calendar" in Shell {
  live me = await Server.account.me()
  live today = await Server.calendar.today()
  live weekly = await Server.farm_calendar.weekly()
  live listed = await Server.farm_calendar.list_closures()
  var is_choosing = false
  var is_adding = false

  <title>"The farm's calendar"</title>
  <header>
    <hgroup>
      <h1>"The farm's calendar"</h1>
      <p>
        "These days are left out of every buyer's gaps and silence."
        if not @me.is_owner { " Only the owner can change them." }
      </p>
    </hgroup>
  </header>
  <section class="calendar-part">
    <header>
      <h2>"Weekly days off"</h2>
      if @me.is_owner {
        <button class="small" on.click={@is_choosing = true}>"Choose days off"</button>
      }
    </header>
    <WeekRow days_off={@weekly}>
      view detail(day) {
        <small>
          {if @weekly.has(day) { "Off" } else { "Open" }}
        </small>
      }
    </WeekRow>
  </section>
  <section class="calendar-part">
    <header>
      <h2>"Closures"</h2>
      if @me.is_owner {
        <button class="small" on.click={@is_adding = true}>"Add closure"</button>
      }
    </header>
    if @listed.is_empty() { <p class="muted">"The farm has no closures."</p> }
    <ul class="list closures" tabindex="-1">
      for closure in @listed {
        <ClosureRow
          closure={closure}
          may_remove={@me.is_owner}
          on.remove={await Server.farm_calendar.remove_closure(closure.id)}
        />
      }
    </ul>
  </section>
  if @is_choosing {
    <FarmDaysOffDialog weekly={@weekly} on.close={@is_choosing = false}/>
  }
  if @is_adding {
    <FarmClosureDialog today={@today} on.close={@is_adding = false}/>
  }
}

view FarmDaysOffDialog(weekly: DaysOff, on.close) {
  var draft = Draft.of(weekly)

  <FormDialog title="The farm's days off" subtitle="For every buyer" on.close={on.close()}>
    <form
      edits={edit @draft}
      key={1}
      on.submit={
        await Server.farm_calendar.set_weekly(form)
        on.close()
      }
    >
      <DaysOffFields legend="Days that the farm has off every week" days_off={edit @draft}/>
      <small class="muted">"Days off are left out of past gaps too."</small>
      <FormButtons submit="Save days off" on.cancel={on.close()}/>
    </form>
  </FormDialog>
}

view FarmClosureDialog(today: Date, on.close) {
  <FormDialog title="Add a farm closure" subtitle="For every buyer" on.close={on.close()}>
    // allow(unchecked-edit): This only adds, and suggests today's date.
    <form
      on.submit={
        await Server.farm_calendar.add_closure(form)
        on.close()
      }
    >
      <ClosureFields today={today}/>
      <FormButtons submit="Save closure" on.cancel={on.close()}/>
    </form>
  </FormDialog>
}
