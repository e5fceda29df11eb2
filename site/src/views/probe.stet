// Names the machine under the pointer, and opens it on a click.
import ../rules/exposure { Unit }
import ../rules/machine { serial_label }
import ./scale { Scale }
import ./words { hours_text }

// Stalks are under a pixel wide, so a failure's dot catches the pointer from this far away.
const snap_pixels = 9.0

fn unit_at(units: [Unit], x: Scale, y: Scale, pointer: PointerEvent) -> Unit? {
  dots = units.filter(unit => unit.has_failed and x.has(F64(unit.serial)))
  if dots.min_by(unit => pixels_to(unit, x, y, pointer)) is some(dot)
      and pixels_to(dot, x, y, pointer) <= snap_pixels {
    return dot
  }

  serial = (x.low + pointer.x / pointer.width * x.size()).round()
  units.first_where(unit => F64(unit.serial) == serial)
}

fn pixels_to(unit: Unit, x: Scale, y: Scale, pointer: PointerEvent) -> F64 {
  across = x.percent(F64(unit.serial)) / 100.0 * pointer.width
  down = (1.0 - y.percent(F64(unit.hours)) / 100.0) * pointer.height
  (across - pointer.x).hypot(down - pointer.y)
}

fn state(unit: Unit) -> Text {
  if unit.hours == 0 { return "Not used yet" }
  "{if unit.has_failed { "Failed at" } else { "Working after" }} {hours_text(unit.hours)}"
}

pub view Probe(units: [Unit], x: Scale, y: Scale, on.open: Int) {
  // The pointer is kept, and not the machine, so that the label follows a replay or a zoom.
  var pointer: PointerEvent? = none

  <div
    class="probe"
    on.pointermove={if not event.touch { @pointer = event }}
    on.pointerleave={@pointer = none}
    on.click={if unit_at(units, x, y, event) is some(unit) { on.open(unit.serial) }}
  >
    if @pointer is some(at) and unit_at(units, x, y, at) is some(unit) {
      left = x.percent(F64(unit.serial))
      <span class="marker" style.left="{left}%" style.height="{y.percent(F64(unit.hours))}%"></span>
      <p class="readout" class.is-flipped={left > 70.0} style.left="{left}%">
        <b>"{serial_label(unit.serial)}: {state(unit)}"</b>
        " {unit.crop.label}, lot {unit.lot.code()}. Click for its record."
      </p>
    }
  </div>
}
