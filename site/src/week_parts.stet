// The seven days of the week, as a row to read and as boxes to tick.
import editing { Draft }
import ../../share/week { DaysOff, Weekday }

// `detail` goes under each day's name.
pub view WeekRow(days_off: DaysOff, detail: view(Weekday)) {
  <ol class="week">
    for day in Weekday.all {
      <li class.is-off={days_off.has(day)}>
        <span aria-hidden="true">{day.short}</span>
        <span class="sr-only">{day.label}</span>
        detail(day)
      </li>
    }
  </ol>
}

// `detail` goes beside each day's box.
pub view DaysOffFields(
  legend: Str,
  edit days_off: Draft<DaysOff>,
  detail: view(Weekday) = view(_) {},
) {
  <fieldset class="day-boxes">
    <legend>{legend}</legend>
    <DayBox day={:monday} is_off={edit @days_off.monday}>detail(:monday)</DayBox>
    <DayBox day={:tuesday} is_off={edit @days_off.tuesday}>detail(:tuesday)</DayBox>
    <DayBox day={:wednesday} is_off={edit @days_off.wednesday}>detail(:wednesday)</DayBox>
    <DayBox day={:thursday} is_off={edit @days_off.thursday}>detail(:thursday)</DayBox>
    <DayBox day={:friday} is_off={edit @days_off.friday}>detail(:friday)</DayBox>
    <DayBox day={:saturday} is_off={edit @days_off.saturday}>detail(:saturday)</DayBox>
    <DayBox day={:sunday} is_off={edit @days_off.sunday}>detail(:sunday)</DayBox>
  </fieldset>
}

view DayBox(day: Weekday, edit is_off: Draft<Bool>, children: view()) {
  <div class="day-box">
    <label><input type="checkbox" checked={edit @is_off}/>{day.label}</label>
    children()
  </div>
}
