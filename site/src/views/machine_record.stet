// One machine's hour readings, lots and claims, as far as they're known.
import widgets/dialog
import ../rules/exposure { unit_of }
import ../rules/fleet { Fleet }
import ../rules/machine { Machine }
import ../rules/months { Calendar, Month }
import ../rules/study { Study }
import ./plot { Axis, Drawing, Plot, Tick }
import ./scale { Scale, scale_around }
import ./words { crop_noun, hours_text, why_no_hours }

pub view MachineRecord(fleet: Fleet, machine: Machine, studies: [Study], today: Month, on.close) {
  name = machine.label

  <dialog.Dialog class="record" aria-label="Machine {name}" on.close={on.close()}>
    <header>
      <h2>"Machine {name}"</h2>
      <button class="small" on.click={on.close()}>"Close"</button>
    </header>
    <p class="facts muted">
      "Built on {machine.built_on(fleet.calendar)}, for {crop_noun(fleet, machine.crop)}. {last_reading(fleet.calendar, machine, today)}"
    </p>
    <Meter fleet={fleet} machine={machine} today={today}/>
    <ul class="list">
      for study in studies {
        <PartLine fleet={fleet} machine={machine} study={study} today={today}/>
      }
    </ul>
  </dialog.Dialog>
}

fn last_reading(calendar: Calendar, machine: Machine, today: Month) -> Text {
  end = "the end of {calendar.name(today)}"
  if not machine.has_been_read(today) { return "It had no reading by {end}." }
  "Its last reading by {end} was {hours_text(machine.meter[today])}."
}

fn years(calendar: Calendar) -> List<Tick> {
  List.filled_by(calendar.month_count().ceil_div(12), year => Tick {
    at: F64(year * 12),
    label: calendar.short_name(year * 12),
  })
}

// A reading is taken at the end of its month.
fn meter_line(machine: Machine, today: Month) -> Text {
  var path = "M{machine.built_month} 0"
  for month in machine.built_month..=today { path.add("L{month + 1} {-machine.meter[month]}") }
  path
}

// Returns the place on the meter's line where it passed these hours.
fn time_reaching(machine: Machine, month: Month, hours: Int) -> F64 {
  before = if month == 0 { 0 } else { machine.meter[month - 1] }
  F64(month) + F64(hours - before) / F64(machine.meter[month] - before)
}

view Meter(fleet: Fleet, machine: Machine, today: Month) {
  x = Scale { low: 0.0, high: F64(fleet.calendar.month_count()) }
  y = scale_around([100.0, F64(machine.meter[today])], 4)

  <figure>
    <Plot class="meter" y={y} tick_count={4} suffix=" h">
      <Drawing x={x} y={y} label="The hour meter, month by month">
        <path d={meter_line(machine, today)}/>
      </Drawing>
      for part, name in fleet.catalog.parts key part {
        if machine.claim_month(part, today) is some(month) {
          hours = unit_of(machine, part, today).hours
          <span
            class="claim"
            title={name}
            style.left="{x.percent(time_reaching(machine, month, hours))}%"
            style.bottom="{y.percent(F64(hours))}%"
          ></span>
        }
      }
    </Plot>
    <Axis x={x} ticks={years(fleet.calendar)}/>
  </figure>
}

view PartLine(fleet: Fleet, machine: Machine, study: Study, today: Month) {
  unit = unit_of(machine, study.part, today)

  <li>
    <div>
      <span>
        "{fleet.catalog.parts[study.part]} "
        if study.blamed_lot() == some(unit.lot) {
          <span class="badge danger">"Bad lot"</span>
        } else if study.is_in_run(unit.serial) {
          <span class="badge">"In the run"</span>
        }
      </span>
      <small>"{unit.lot.supplier}, lot {unit.lot.code}"</small>
      for i, (withdrawal, hours) in machine.fittings[study.part].withdrawals(today) key i {
        date = fleet.calendar.date(withdrawal.month, withdrawal.day)
        <small class="withdrawn">"Claim at {hours_text(hours)} withdrawn on {date}"</small>
      }
    </div>
    match unit.state {
      :failed => {
        month = machine.claim_month(study.part, today) else panic("a reading has reached the claim")
        <b class="state">
          "Failed at {hours_text(unit.hours)}, {fleet.calendar.short_name(month)}"
        </b>
      }
      :waiting => {
        made = machine.fittings[study.part].first_claim(today) else panic("a claim is waiting")
        <b class="state">
          "Claimed at {hours_text(made.hours)} on {fleet.calendar.date(made.month, made.day)}, waiting for a reading"
        </b>
      }
      :working => <span class="state muted">
        {why_no_hours(fleet, unit, today)?.label else "Working"}
      </span>
    }
  </li>
}
