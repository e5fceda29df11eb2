// Names the machine under the pointer, and opens it on a click. The arrow keys go from one failure
// or machine to the next.
import ../rules/exposure { Unit }
import ../rules/fleet { Fleet }
import ../rules/machine { serial_label }
import ./scale { Scale }
import ./words { hours_text }

// Stalks are under a pixel wide, so a failure's dot catches the pointer from this far away.
const snap_pixels = 9.0

const keys = "Left and Right choose a failure, Up and Down any machine, and Enter opens it"

fn in_view(units: [Unit], x: Scale) -> List<Unit> { units.filter(unit => x.has(F64(unit.serial))) }

fn dots(units: [Unit], x: Scale) -> List<Unit> { in_view(units, x).filter(unit => unit.has_failed) }

fn unit_at(units: [Unit], x: Scale, y: Scale, pointer: PointerEvent) -> Unit? {
  if dots(units, x).min_by(unit => pixels_to(unit, x, y, pointer)) is some(dot)
      and pixels_to(dot, x, y, pointer) <= snap_pixels {
    return dot
  }

  serial = (x.low + pointer.x / pointer.width * x.size()).round()
  units.first_where(unit => F64(unit.serial) == serial)
}

fn pixels_to(unit: Unit, x: Scale, y: Scale, pointer: PointerEvent) -> F64 {
  across = x.percent(F64(unit.serial)) / 100.0 * pointer.width
  down = (1.0 - y.percent(F64(unit.hours)) / 100.0) * pointer.height
  (across - pointer.x).hypot(down - pointer.y)
}

fn state(unit: Unit) -> Text {
  if unit.hours == 0 { return "Not used yet" }
  "{if unit.has_failed { "Failed at" } else { "Working after" }} {hours_text(unit.hours)}"
}

// The pointer is kept, and not the machine under it, so that the label follows a replay or a zoom.
type Aim = nowhere | pointer(PointerEvent) | serial(Int)

pub view Probe(fleet: Fleet, units: [Unit], x: Scale, y: Scale, on.open: Int) {
  var aim = Aim.nowhere

  live target: Unit? = match @aim {
    :nowhere => none
    :pointer(at) => unit_at(units, x, y, at)
    :serial(serial) => in_view(units, x).first_where(unit => unit.serial == serial)
  }

  fn step(stops: [Unit], is_forward: Bool) {
    from = @target?.serial else 0
    next = if is_forward {
      stops.first_where(unit => unit.serial > from)
    } else {
      stops.last_where(unit => unit.serial < from)
    }

    if next is some(unit) { @aim = :serial(unit.serial) }
  }

  fn open_target() {
    if @target is some(unit) { on.open(unit.serial) }
  }

  <div
    class="probe"
    role="button"
    tabindex="0"
    aria-label={keys}
    on.pointermove={if not event.touch { @aim = :pointer(event) }}
    on.pointerleave={if @aim is :pointer(_) { @aim = :nowhere }}
    on.click={if unit_at(units, x, y, event) is some(unit) { on.open(unit.serial) }}
    on.keydown.left.prevent={step(dots(units, x), false)}
    on.keydown.right.prevent={step(dots(units, x), true)}
    on.keydown.up.prevent={step(in_view(units, x), false)}
    on.keydown.down.prevent={step(in_view(units, x), true)}
    on.keydown.enter.prevent={open_target()}
    on.keydown.space.prevent={open_target()}
  >
    if @target is some(unit) {
      left = x.percent(F64(unit.serial))
      <span class="marker" style.left="{left}%" style.height="{y.percent(F64(unit.hours))}%"></span>
      <p class="readout" aria-live="polite" class.is-flipped={left > 50.0} style.left="{left}%">
        <b>"{serial_label(unit.serial)}: {state(unit)}"</b>
        " {fleet.catalog.crops[unit.crop]}, lot {unit.lot.code}"
      </p>
    } else {
      <p class="hint">{keys}</p>
    }
  </div>
}
