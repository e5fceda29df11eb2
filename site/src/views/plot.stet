// The frame that every chart is drawn in. Marks are placed in percents, so that a chart fills any
// width while its text stays the same size.
import ./scale { Scale }

pub view Plot(y: Scale, tick_count: Int, suffix: Str = "", children: view(), ...div) {
  <div class="plot" ...>
    for tick in y.ticks(tick_count) {
      <div
        class="gridline"
        class.is-zero={tick == 0}
        style.bottom="{y.percent(F64(tick))}%"
        aria-hidden="true"
      >
        <span>"{tick.with_commas()}{suffix}"</span>
      </div>
    }
    children()
  </div>
}

// Paths in here are written in the data's own units, with each y negated so that up is more.
pub view Drawing(x: Scale, y: Scale, label: Str, children: view()) {
  <svg
    class="drawing"
    viewBox="{x.low} {-y.high} {x.size()} {y.size()}"
    preserveAspectRatio="none"
    role="img"
    aria-label={label}
  >
    children()
  </svg>
}

pub data Tick { at: F64, key label: Text }

pub view Axis(x: Scale, ticks: [Tick]) {
  <div class="axis" aria-hidden="true">
    for tick in ticks {
      <span style.left="{x.percent(tick.at)}%">{tick.label}</span>
    }
  </div>
}
