// A buyer's rhythm in figures, and as a chart of their recent gaps.
import time { Date }
import ../../share/rhythm { Rhythm }
import ../../src/standing { Standing }
import ./wording

pub view RhythmFigures(standing: Standing, today: Date) {
  <dl class="stats">
    if standing.rhythm is some(rhythm) {
      <div>
        <dt>"Usual gap"</dt>
        <dd>{wording.half_days(rhythm.usual_gap)}</dd>
        <dd>"Median of {standing.gaps.size} gaps"</dd>
      </div>
      <div>
        <dt>"Silent for"</dt>
        <dd>{wording.days(rhythm.silence)}</dd>
        <dd class={standing.status.tone}>{verdict(rhythm)}</dd>
        if standing.left_out_of_silence > 0 {
          <dd>"{wording.days(standing.left_out_of_silence)} left out"</dd>
        }
      </div>
    } else {
      <div><dt>"Usual gap"</dt><dd>"Not known yet"</dd><dd>"It takes three orders"</dd></div>
    }
    if standing.last_order is some(day) {
      <div>
        <dt>"Last order"</dt>
        <dd>{wording.short_date(day)}</dd>
        <dd>{wording.ago(day, today)}</dd>
      </div>
    }
  </dl>
}

fn verdict(rhythm: Rhythm) -> Text {
  beyond = rhythm.half_days_beyond()
  if beyond <= 0 { return "Within their usual gap" }
  "{wording.half_days(beyond)} beyond, {wording.times_usual(rhythm)} usual"
}

// A bar for each recent gap and one for the present silence, with a line across at the usual gap.
pub view GapChart(standing: Standing, rhythm: Rhythm) {
  live tallest = max(rhythm.silence, standing.gaps.map(gap => gap.days).max() else 1)

  <section>
    <header>
      <h2>"Days between orders"</h2>
      <small class="muted usual-key">"Usual gap"</small>
    </header>
    <div class="gap-chart">
      <div class="plot" aria-hidden="true">
        <div class="usual" style.bottom="{50 * rhythm.usual_gap / @tallest}%"></div>
      </div>
      <ol>
        for gap in standing.gaps {
          <Bar days={gap.days} tallest={@tallest}>
            {wording.short_date(gap.ended_on)}
            <LeftOut days={gap.left_out}/>
          </Bar>
        }
        <Bar days={rhythm.silence} tallest={@tallest} class="now is-{standing.status.name}">
          "So far"
          <LeftOut days={standing.left_out_of_silence}/>
        </Bar>
      </ol>
    </div>
  </section>
}

view LeftOut(days: Int) {
  if days > 0 { <span class="left-out">"{days} left out"</span> }
}

view Bar(days: Int, tallest: Int, children: view(), ...li) {
  <li ...>
    <div class="column">
      <div class="bar" style.height="{100 * days / tallest}%"><span class="days">{days}</span></div>
    </div>
    <small>children()</small>
  </li>
}
