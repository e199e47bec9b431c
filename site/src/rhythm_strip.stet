// A buyer's rhythm at a glance: a dot for each recent order, and then a ring for each one that
// would have come by now. Days that are left out take up no room.
import ../../share/rhythm { Rhythm }
import ../../src/standing { Gap }

// A long silence is cut short, or it would squeeze the orders into a smudge.
const max_missed = 5

pub view RhythmStrip(gaps: [Gap], rhythm: Rhythm) {
  // These lengths are all in half days.
  live orders = List.filled_by(gaps.size + 1, i => 2 * gaps[..i].sum(gap => gap.days))
  live last_order = 2 * gaps.sum(gap => gap.days)
  live silence = min(2 * rhythm.silence, max_missed * rhythm.usual_gap + rhythm.usual_gap / 2)
  live length = max(1, @last_order + @silence)

  <svg class="strip" aria-hidden="true">
    <line class="past" x1="0" x2="{100 * @last_order / @length}%" y1="50%" y2="50%"/>
    <line class="since" x1="{100 * @last_order / @length}%" x2="100%" y1="50%" y2="50%"/>
    <line class="today" x1="100%" x2="100%" y1="10%" y2="90%"/>
    <g>
      for i, at in @orders key i {
        <circle class="order" cx="{100 * at / @length}%" cy="50%" r="4"/>
      }
    </g>
    <g>
      for missed in 1..=@silence / rhythm.usual_gap {
        at = @last_order + missed * rhythm.usual_gap
        <circle class="missed" cx="{100 * at / @length}%" cy="50%" r="4"/>
      }
    </g>
  </svg>
}

pub view StripKey() {
  <small class="key muted">
    <svg aria-hidden="true"><circle class="order" cx="6" cy="6" r="4"/></svg>
    "An order"
    <svg aria-hidden="true"><circle class="missed" cx="6" cy="6" r="4"/></svg>
    "One that didn't come"
  </small>
}
