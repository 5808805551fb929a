// A line chart of power against some other quantity, with the target and the current choice.
import ../rules/assumptions { Target }
import ../rules/axis { Axis }

pub data Point { x: F64, chance: F64 }

const height = 180.0
const left = 38.0
const right_margin = 18.0
const top = 10.0
const bottom = 140.0

fn y_of(chance: F64) -> F64 { (bottom - chance * (bottom - top)).round_to(1) }

fn tick_label(tick: F64) -> Text {
  if tick >= 1000.0 { tick.round().to_int_clamped().with_commas() } else { "{tick}" }
}

// `width` is in the drawing's own units, so it sets the chart's shape and the size of its text.
pub view PowerChart(
  title: Str,
  width: F64,
  across: Axis,
  across_label: Str,
  curve: List<Point>,
  current: Point,
  target: Target,
  marks_points: Bool = false,
) {
  live right = width - right_margin

  fn x_of(x: F64) -> F64 { (left + x / across.end() * (@right - left)).round_to(1) }

  live line = curve.map(point => "{x_of(point.x)},{y_of(point.chance)}").join(" ")

  <svg viewBox="0 0 {width} {height}" role="img" aria-label={title}>
    for percent in [0, 25, 50, target.percent, 100] {
      y = y_of(F64(percent) / 100.0)
      <line class="rule" x1={left} x2={@right} y1={y} y2={y}/>
      if percent < 100 or target != :ninety_five {
        <text class.goal={percent == target.percent} x={left - 6.0} y={y + 3.5} text-anchor="end">
          "{percent}%"
        </text>
      }
    }
    for at, tick in across.ticks() key at {
      <text class="tick" x={x_of(tick)} y={bottom + 16.0} text-anchor="middle">
        {tick_label(tick)}
      </text>
    }
    <text x={(left + @right) / 2.0} y={height - 6.0} text-anchor="middle">{across_label}</text>
    <line class="target" x1={left} x2={@right} y1={y_of(target.power())} y2={y_of(target.power())}/>
    <polyline class="curve" points={@line}/>
    if marks_points {
      for at, point in curve key at {
        <circle class="point" cx={x_of(point.x)} cy={y_of(point.chance)} r="2.5"/>
      }
    }
    <g class="current" class.short={not target.is_met_by(current.chance)}>
      <line x1={x_of(current.x)} x2={x_of(current.x)} y1={y_of(current.chance)} y2={bottom}/>
      <circle cx={x_of(current.x)} cy={y_of(current.chance)} r="4.5"/>
    </g>
  </svg>
}
