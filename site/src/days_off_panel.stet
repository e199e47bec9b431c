// A buyer's days off, with how often they've ordered on each day of the week.
import editing { Draft }
import ../../share/week { DaysOff }
import ../../src/buyers { Named }
import ../../src/days_off { BuyerWeek }
import ./form_parts { FormButtons, FormDialog }
import ./week_parts { DaysOffFields, WeekRow }

pub view DaysOffPanel(buyer: Named, week: BuyerWeek) {
  var is_editing = false

  <section>
    <header>
      <h2>"Days off"</h2>
      <button class="ghost small" on.click={@is_editing = true}>"Choose days off"</button>
    </header>
    <WeekRow days_off={week.days_off.union(week.farm_days_off)}>
      view detail(day) {
        <strong>{week.order_counts[Int(day)]}</strong>
        if week.days_off.has(day) { <small>"Off"</small> }
        if week.farm_days_off.has(day) { <small>"Farm"</small> }
      }
    </WeekRow>
    <small class="muted">
      "Their orders on each day, in the last twelve weeks."
      if week.farm_days_off != DaysOff {} { " “Farm” marks the farm's days off." }
    </small>
    if @is_editing {
      <DaysOffDialog buyer={buyer} week={week} on.close={@is_editing = false}/>
    }
  </section>
}

view DaysOffDialog(buyer: Named, week: BuyerWeek, on.close) {
  var draft = Draft.of(week.days_off)

  <FormDialog title="Days off" subtitle={buyer.name} on.close={on.close()}>
    <form
      edits={edit @draft}
      key={buyer.id}
      on.submit={
        await Server.days_off.set(buyer.id, form)
        on.close()
      }
    >
      <DaysOffFields legend="Days on which they don't order" days_off={edit @draft}>
        view detail(day) {
          if week.farm_days_off.has(day) { <span class="badge">"Farm's day off"</span> }
          <small class="muted">{week.order_counts[Int(day)].with_noun("order", "orders")}</small>
        }
      </DaysOffFields>
      <small class="muted">
        "The orders are from the last twelve weeks. Days off are left out of past gaps too."
      </small>
      <FormButtons submit="Save days off" on.cancel={on.close()}/>
    </form>
  </FormDialog>
}
