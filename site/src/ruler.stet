// Draws a figure on a stretch of ruler, beside the exact value.
import ./rules/figures { Figure }
import ./rules/gauge { gauge_for, reach }
import ./rules/styles { Style }

const width = 320.0
const step_width = 68.0

fn x_at(steps: F64) -> F64 { width / 2.0 + steps * step_width }

pub view Ruler(figure: Figure, style: Style) {
  gauge = gauge_for(figure)
  exact_x = x_at(gauge.exact_at)
  exact = figure.exact().text(style)

  <svg
    class="ruler"
    viewBox="0 0 320 84"
    role="img"
    aria-label="{exact} is written as {figure.text(style)}"
  >
    <rect class="tape" x="0" y="26" width={width} height="56" rx="4"/>
    match figure.direction {
      :down => <UnsafeSide from={exact_x} to={width} label="too high" label_x={width - 30.0}/>
      :up => <UnsafeSide from={0.0} to={exact_x} label="too low" label_x={30.0}/>
      :nearest => {}
    }
    for tenth in -reach * 10 - 3..=reach * 10 + 3 {
      x = x_at(F64(tenth) / 10.0)
      <line
        class="tick"
        x1={x}
        x2={x}
        y1="26"
        y2={if tenth % 10 == 0 { 42 } else if tenth % 5 == 0 { 37 } else { 33 }}
      />
    }
    <rect class="chosen" x={x_at(0.0) - 31.0} y="44" width="62" height="21" rx="4"/>
    for steps in -reach..=reach {
      <text class="number" class.is-chosen={steps == 0} x={x_at(F64(steps))} y="59">
        {style.write(figure.millionths + gauge.step * steps)}
      </text>
    }
    <path class="pointer" d="M {exact_x} 27 l -5 -8 h 10 z"/>
    <text class="exact" x={exact_x} y="13">"Unrounded: {exact}"</text>
  </svg>
}

view UnsafeSide(from: F64, to: F64, label: Str, label_x: F64) {
  <rect class="unsafe" x={from} y="26" width={to - from} height="56"/>
  <text class="warning-label" x={label_x} y="77">{label}</text>
}
