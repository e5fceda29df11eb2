// Names the machine under the pointer, and opens it on a click. The arrow keys go from one failure
// or machine to the next.
import ../rules/exposure { Unit }
import ../rules/fleet { Fleet }
import ../rules/months { Month }
import ./field_shapes { place_of, serial_at }
import ./scale { Scale }
import ./words { hours_text, why_no_hours }

// Stalks are under a pixel wide, so a failure's dot catches the pointer from this far away.
const snap_pixels = 9.0

const keys = "Left and Right choose a failure, Up and Down any machine, and Enter opens it"

fn in_view(fleet: Fleet, units: [Unit], x: Scale) -> List<Unit> {
  units.filter(unit => x.has(F64(place_of(fleet, unit.serial))))
}

fn dots(fleet: Fleet, units: [Unit], x: Scale) -> List<Unit> {
  in_view(fleet, units, x).filter(unit => unit.has_failed())
}

fn unit_at(fleet: Fleet, units: [Unit], x: Scale, y: Scale, pointer: PointerEvent) -> Unit? {
  if dots(fleet, units, x).min_by(unit => pixels_to(fleet, unit, x, y, pointer)) is some(dot)
      and pixels_to(fleet, dot, x, y, pointer) <= snap_pixels {
    return dot
  }

  place = try (x.low + pointer.x / pointer.width * x.size()).round().to_int()
  serial = try serial_at(fleet, place)
  units.first_where(unit => unit.serial == serial)
}

fn pixels_to(fleet: Fleet, unit: Unit, x: Scale, y: Scale, pointer: PointerEvent) -> F64 {
  across = x.percent(F64(place_of(fleet, unit.serial))) / 100.0 * pointer.width
  down = (1.0 - y.percent(F64(unit.hours)) / 100.0) * pointer.height
  (across - pointer.x).hypot(down - pointer.y)
}

fn state_text(fleet: Fleet, unit: Unit, today: Month) -> Text {
  if why_no_hours(fleet, unit, today) is some(reason) { return reason.label }
  match unit.state {
    :failed => "Failed at {hours_text(unit.hours)}"
    :working | :waiting => "Working after {hours_text(unit.hours)}"
  }
}

// The pointer is kept, and not the machine under it, so that the label follows a replay or a zoom.
type Aim = nowhere | pointer(PointerEvent) | serial(Int)

pub view Probe(fleet: Fleet, units: [Unit], today: Month, x: Scale, y: Scale, on.open: Int) {
  var aim = Aim.nowhere

  live target: Unit? = match @aim {
    :nowhere => none
    :pointer(at) => unit_at(fleet, units, x, y, at)
    :serial(serial) => in_view(fleet, units, x).first_where(unit => unit.serial == serial)
  }

  fn step(stops: [Unit], is_forward: Bool) {
    from = @target?.serial else -1
    next = if is_forward {
      stops.first_where(unit => unit.serial > from)
    } else {
      stops.last_where(unit => unit.serial < from)
    }

    if next is some(unit) { @aim = :serial(unit.serial) }
  }

  fn open_target() {
    if @target is some(unit) { on.open(unit.serial) }
  }

  <div
    class="probe"
    role="button"
    tabindex="0"
    aria-label={keys}
    on.pointermove={if not event.touch { @aim = :pointer(event) }}
    on.pointerleave={if @aim is :pointer(_) { @aim = :nowhere }}
    on.click={if unit_at(fleet, units, x, y, event) is some(unit) { on.open(unit.serial) }}
    on.keydown.left.prevent={step(dots(fleet, units, x), false)}
    on.keydown.right.prevent={step(dots(fleet, units, x), true)}
    on.keydown.up.prevent={step(in_view(fleet, units, x), false)}
    on.keydown.down.prevent={step(in_view(fleet, units, x), true)}
    on.keydown.enter.prevent={open_target()}
    on.keydown.space.prevent={open_target()}
  >
    if @target is some(unit) {
      left = x.percent(F64(place_of(fleet, unit.serial)))
      <span class="marker" style.left="{left}%" style.height="{y.percent(F64(unit.hours))}%"></span>
      <p class="readout" aria-live="polite" class.is-flipped={left > 50.0} style.left="{left}%">
        <b>"{fleet.label_of(unit.serial)}: {state_text(fleet, unit, today)}"</b>
        " {fleet.catalog.crops[unit.crop]}, lot {unit.lot.code}"
      </p>
    } else {
      <p class="hint">{keys}</p>
    }
  </div>
}
