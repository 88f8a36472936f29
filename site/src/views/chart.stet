// Every sheet across the whole range of the slider. The drawing is 100 units each way and is
// stretched to fit, so its labels and dots are HTML, which keeps their shape.
import widgets/tabs
import ../curves { Axis, Curve, Measure, Reign, Sweep, curves, reigns }
import ../display
import ../state { slider_end }

live sweep = Sweep(state.comparison, slider_end)

fn across(loss: Int) -> F64 { F64(100 * loss) / F64(slider_end) }

pub view Chart() {
  var measure = Measure.score

  live lines = curves(@sweep, @measure)

  <ol class="ribbon" aria-label="The winner at each loss rate">
    for reign in reigns(@sweep) { <Stretch reign={reign}/> }
  </ol>
  <tabs.Panel id="measure" class="panel">
    <Plot lines={@lines} measure={@measure}/>
    <Legend lines={@lines}/>
  </tabs.Panel>
  <tabs.Tabs
    id="measure"
    class="measures"
    aria-label="What to chart"
    items={Measure.all}
    selected={@measure}
    on.select={@measure = value}
  >
    view label(choice) { {choice.label} }
  </tabs.Tabs>
}

// The lead changes somewhere between two steps of the slider, so a stretch ends halfway.
view Stretch(reign: Reign) {
  live left = max(across(reign.from) - across(1) / 2.0, 0.0)
  live right = min(across(reign.to) + across(1) / 2.0, 100.0)

  <li
    class={if reign.threads is [thread] { "thread-{thread.name}" } else { "tied" }}
    style.width="{@right - @left}%"
    data-tip="{reign.titles}: first from {display.percent(reign.from)} to {display.percent(reign.to)}"
  >
    {reign.titles}
  </li>
}

view Plot(lines: [Curve], measure: Measure) {
  live axis = Axis.around(lines.flat_map(line => line.values), measure.finest_step)

  <div class="plot" role="img" aria-label="{measure.label} for each sheet, as losses rise">
    if lines.is_empty() {
      <p>"Each complete sheet gets a line here."</p>
    } else {
      for i, tick in @axis.ticks() key i {
        <div class="gridline" style.top="{@axis.depth(tick)}%">
          <span>
            if measure is :cost {
              "{state.currency.sign}{tick.to_fixed(2)}"
            } else {
              {display.signed(tick, 0)}
            }
          </span>
        </div>
      }
    }
    for loss in 0..=slider_end by 20 {
      <span class="tick" style.left="{across(loss)}%">"{loss / 10}%"</span>
    }
    <div class="plumb-line" style.left="{across(state.loss)}%"></div>
    <svg viewBox="0 0 100 100" preserveAspectRatio="none">
      for line in lines {
        <polyline class="thread-{line.thread.name}" points={points(line, @axis)}/>
      }
    </svg>
    for line in lines {
      <i
        class="knot thread-{line.thread.name}"
        style.left="{across(state.loss)}%"
        style.top="{@axis.depth(line.values[state.loss])}%"
      ></i>
    }
  </div>
}

fn points(line: Curve, axis: Axis) -> Text {
  List
    .filled_by(
      line.values.size,
      loss => "{across(loss).to_fixed(1)},{axis.depth(line.values[loss]).to_fixed(1)}",
    )
    .join(" ")
}

view Legend(lines: [Curve]) {
  <ul class="legend" aria-label="Key to the lines">
    for line in lines {
      <li>
        <svg viewBox="0 0 28 4" aria-hidden="true">
          <polyline class="thread-{line.thread.name}" points="1,2 27,2"/>
        </svg>
        {line.title}
      </li>
    }
  </ul>
}
