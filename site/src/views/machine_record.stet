// One machine's hour readings, lots and claims, as far as they're known.
import widgets/dialog
import ../rules/catalog { Part }
import ../rules/exposure { unit_of }
import ../rules/machine { Machine, serial_label }
import ../rules/months { Month, month_count, month_name, short_month_name }
import ../rules/study { Study }
import ./plot { Axis, Drawing, Plot, Tick }
import ./scale { Scale, scale_around }
import ./words { hours_text }

pub view MachineRecord(machine: Machine, studies: [Study], today: Month, on.close) {
  name = serial_label(machine.serial)

  <dialog.Dialog class="record" aria-label="Machine {name}" on.close={on.close()}>
    <header>
      <h2>"Machine {name}"</h2>
      <button class="small" on.click={on.close()}>"Close"</button>
    </header>
    <p class="facts muted">
      "Built on {machine.built_on()}, for {machine.crop.name}. Its meter showed {hours_text(machine.readings[today])} at the end of {month_name(today)}."
    </p>
    <Meter machine={machine} today={today}/>
    <ul class="list">
      for study in studies {
        <PartLine machine={machine} study={study} today={today}/>
      }
    </ul>
  </dialog.Dialog>
}

const calendar = Scale { low: 0.0, high: F64(month_count) }

const years: List<Tick> =
  [0, 12, 24].map(month => Tick { at: F64(month), label: short_month_name(month) })

// A reading is taken at the end of its month.
fn meter_line(machine: Machine, today: Month) -> Text {
  var path = "M{machine.built_month} 0"
  for month in machine.built_month..=today { path.add("L{month + 1} {-machine.readings[month]}") }
  path
}

// Returns the place on the meter's line where it passed these hours.
fn time_reaching(machine: Machine, month: Month, hours: Int) -> F64 {
  before = if month == 0 { 0 } else { machine.readings[month - 1] }
  F64(month) + F64(hours - before) / F64(machine.readings[month] - before)
}

view Meter(machine: Machine, today: Month) {
  y = scale_around([100.0, F64(machine.readings[today])], 4)

  <figure>
    <Plot class="meter" y={y} tick_count={4} suffix=" h">
      <Drawing x={calendar} y={y} label="The hour meter, month by month">
        <path d={meter_line(machine, today)}/>
      </Drawing>
      for part in Part.all {
        if machine.claim_month(part) is some(month) and month <= today {
          hours = unit_of(machine, part, today).hours
          <span
            class="claim"
            title={part.label}
            style.left="{calendar.percent(time_reaching(machine, month, hours))}%"
            style.bottom="{y.percent(F64(hours))}%"
          ></span>
        }
      }
    </Plot>
    <Axis x={calendar} ticks={years}/>
  </figure>
}

view PartLine(machine: Machine, study: Study, today: Month) {
  unit = unit_of(machine, study.part, today)

  <li>
    <div>
      <span>
        "{study.part.label} "
        if study.blamed_lot() == some(unit.lot) {
          <span class="badge danger">"Bad lot"</span>
        } else if study.is_in_run(unit.serial) {
          <span class="badge">"In the run"</span>
        }
      </span>
      <small>"{unit.lot.supplier.label}, lot {unit.lot.code()}"</small>
    </div>
    if unit.has_failed and machine.claim_month(study.part) is some(month) {
      <b class="state">"Failed at {hours_text(unit.hours)}, {short_month_name(month)}"</b>
    } else {
      <span class="state muted">
        if unit.hours == 0 { "Not used yet" } else { "Working" }
      </span>
    }
  </li>
}
