// Bar charts of claims, in which the run's share is stacked on everyone else's.
import page
import widgets/list_keys
import ../rules/explore { Count }
import ../rules/tally { rate }
import ./plot { Axis, Plot, Tick }
import ./scale { Scale, scale_around }
import ./words { hours_text, rate_text }

pub type Measure = rate | claims

// A rate over fewer hours than this swings wildly. Its bar is hatched, and doesn't set the scale.
pub const thin_hours = 2000

pub data Bar { key label: Text, count: Count, is_picked: Bool = true }

fn Bar.value(self, measure: Measure) -> F64 {
  match measure {
    :claims => F64(@count.claims())
    :rate => rate(@count.claims(), @count.hours) else 0.0
  }
}

fn Bar.is_thin(self, measure: Measure) -> Bool { measure == :rate and @count.hours < thin_hours }

fn Bar.figure(self, measure: Measure) -> Text {
  if measure == :claims { return "{@count.claims()}" }
  if @count.hours == 0 { "–" } else { @value(measure).to_fixed(1) }
}

fn Bar.description(self) -> Text {
  Count { hours, in_run, outside } = @count
  if hours == 0 { return "{@label}: no hours worked" }
  split = if in_run == 0 { "" } else { " ({in_run} in the run, {outside} outside)" }
  claims = @count.claims()
  "{@label}: {claims.with_noun("claim", "claims")}{split} in {hours_text(hours)}, or {rate_text(claims, hours)}"
}

pub fn scale_for(bars: [Bar], measure: Measure) -> Scale {
  steady = bars.filter(bar => not bar.is_thin(measure) and bar.count.claims() > 0)
  scale_around((if steady.is_empty() { bars } else { steady }).map(bar => bar.value(measure)), 4)
}

fn length(bar: Bar, measure: Measure, scale: Scale) -> F64 {
  min(100.0, scale.percent(bar.value(measure)))
}

// Claims stand above the line, and the hours that they came from hang below it. There's room for
// `slots` bars. Tab stops at one of them, and the arrow keys go on from there.
pub view Columns(bars: [Bar], slots: Int, measure: Measure, ticks: [Tick], on.pick: Int) {
  var id = page.uuid()
  var last_focused = 0

  fn move_focus(from: Size, key: KeyEvent) {
    if key.alt or key.meta { return }  // Those are the browser's Back and Forward.
    move = list_keys.move_for(key.key, :row) else return
    key.prevent_default()
    if list_keys.item_after(move, from, bars.size, :stop, _ => true) is some(to) {
      Window.focus("bar-{@id}-{to}")
    }
  }

  y = scale_for(bars, measure)
  hours = scale_around([F64(bars.map(bar => bar.count.hours).max() else 0)], 100)

  <div class="column-chart">
    <Plot class="claims-plot" y={y} tick_count={4}>
      <div class="slots" style.width="{F64(bars.size) / F64(slots) * 100.0}%">
        for i, bar in bars {
          <button
            class="plain column"
            class.is-dimmed={not bar.is_picked}
            id="bar-{@id}-{i}"
            tabindex={if i == min(@last_focused, bars.size - 1) { 0 } else { -1 }}
            aria-label={bar.description()}
            data-tip={bar.description()}
            on.click={on.pick(i)}
            on.focus={@last_focused = i}
            on.keydown={move_focus(i, event)}
          >
            <Stack
              bar={bar}
              measure={measure}
              class="upright"
              style.height="{length(bar, measure, y)}%"
            />
            <span class="below">
              <span class="worked" style.height="{hours.percent(F64(bar.count.hours))}%"></span>
            </span>
          </button>
        }
      </div>
      <span class="hours-label" aria-hidden="true">"hours"</span>
    </Plot>
    <Axis x={Scale { low: 0.0, high: F64(slots) }} ticks={ticks}/>
  </div>
}

// One bar on its side, as a button with its name and its figure.
pub view BarButton(bar: Bar, measure: Measure, scale: Scale, children: view(), ...button) {
  <button
    class="plain bar-button"
    class.is-dimmed={not bar.is_picked}
    data-tip={bar.description()}
    ...
  >
    <span class="name">{bar.label}</span>
    children()
    <span class="figure">{bar.figure(measure)}</span>
    <span class="track">
      <Stack bar={bar} measure={measure} style.width="{length(bar, measure, scale)}%"/>
    </span>
  </button>
}

view Stack(bar: Bar, measure: Measure, ...span) {
  <span class="stacked" class.is-thin={bar.is_thin(measure)} ...>
    <span class="outside" style.flex-grow={bar.count.outside}></span>
    <span class="in-run" style.flex-grow={bar.count.in_run}></span>
  </span>
}
