// The three sliders that weight the owner's marks against cost.
import ../ranking { Priorities, Priority, top_priority }
import ../rounding { rounded }
import ../state
import ./slider { Slider }

pub view Weighting() {
  live now = state.comparison.priorities

  <div class="weighting">
    <header class="leaf-heading">
      <h2>"What matters to you"</h2>
      <p>"Weight each from 0 to {top_priority}."</p>
    </header>
    <Dial
      label="Cost per use"
      priority={@now.cost}
      on.set={state.set_priorities(Priorities { ..@now, cost: value })}
    />
    <Dial
      label="Feel"
      priority={@now.feel}
      on.set={state.set_priorities(Priorities { ..@now, feel: value })}
    />
    <Dial
      label="Ease of ironing"
      priority={@now.ironing}
      on.set={state.set_priorities(Priorities { ..@now, ironing: value })}
    />
  </div>
}

view Dial(label: Str, priority: Priority, on.set: Priority) {
  <label>
    <span>"{label} " <strong>"{priority}"</strong></span>
    <span class="share">
      if priority == 0 {
        "ignored"
      } else {
        "{rounded(100 * priority, state.comparison.priorities.total())}% of the score"
      }
    </span>
    <Slider
      class="slider"
      aria-label="Weight given to {label.lower_ascii()}"
      at={priority}
      most={top_priority}
      on.set={on.set(value)}
    />
  </label>
}
