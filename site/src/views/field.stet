// Every machine in serial order, as a stalk that's as tall as the hours that its part has worked.
// The running excess and the supplier lots are drawn below, along the same axis.
import ../rules/explore { Filter }
import ../rules/fleet { Fleet, Run }
import ../rules/machine { serial_label }
import ../rules/study { Study }
import ./field_shapes { excess_line, lot_spans, running_excess, serial_scale, stalks, surroundings }
import ./plot { Axis, Drawing, Plot, Tick }
import ./probe { Probe }
import ./scale { Scale, scale_around }
import ./words { part_noun, run_text }

pub view Field(fleet: Fleet, study: Study, filter: Filter, on.open: Int) {
  var wants_zoom = false

  live whole = fleet.serials()
  live is_zoomed = @wants_zoom and study.batch is not none
  live shown = if @wants_zoom and study.run() is some(run) {
    surroundings(run, @whole)
  } else {
    @whole
  }

  live x = serial_scale(@shown)
  live y = Scale { low: 0.0, high: F64(max(fleet.most_hours(), 100)) * 1.03 }

  <section class="panel field" class.is-zoomed={@is_zoomed}>
    <header>
      <hgroup>
        <h3>"Every machine, in the order it was built"</h3>
        <p class="legend">
          <span class="swatch hours">"Hours its {part_noun(fleet, study.part)} has worked"</span>
          if study.batch is none {
            <span class="swatch dot">"Failure"</span>
          } else {
            <span class="swatch dot in-run">"Failure in the run"</span>
            <span class="swatch dot">"Failure outside it"</span>
          }
          <span>"Click a machine for its record."</span>
        </p>
      </hgroup>
      <div class="segmented" role="group" aria-label="Zoom">
        <button aria-pressed={not @is_zoomed} on.click={@wants_zoom = false}>"Whole fleet"</button>
        <button
          aria-pressed={@is_zoomed}
          disabled={study.batch is none}
          on.click={@wants_zoom = true}
        >
          "The run"
        </button>
      </div>
    </header>
    <div class="tracks">
      if study.run() is some(run) { <RunBand run={run} x={@x}/> }
      <Plot class="stalks" y={@y} tick_count={4} suffix=" h">
        <Stalks study={study} filter={filter} x={@x} y={@y}/>
        <Probe fleet={fleet} units={study.units} x={@x} y={@y} on.open={on.open(value)}/>
      </Plot>
      <Axis
        x={@x}
        ticks={@x.ticks(8).map(serial => Tick { at: F64(serial), label: serial_label(serial) })}
      />
      <ExcessTrack study={study} shown={@shown}/>
      for supplier in fleet.catalog.suppliers
          if study.units.any(unit => unit.lot.supplier == supplier) {
        <LotLane study={study} supplier={supplier} shown={@shown}/>
      }
    </div>
  </section>
}

view RunBand(run: Run, x: Scale) {
  edges = serial_scale(run)

  <div class="backdrop">
    <div
      class="run-band"
      style.left="{x.percent(edges.low)}%"
      style.right="{100.0 - x.percent(edges.high)}%"
    >
      <span>{run_text(run)}</span>
    </div>
  </div>
}

view Stalks(study: Study, filter: Filter, x: Scale, y: Scale) {
  <Drawing x={x} y={y} label="Hours worked by each machine, by serial number">
    if filter != (Filter {}) {
      <path class="stalk is-dimmed" d={stalks(study.units, Filter {})}/>
    }
    <path class="stalk" d={stalks(study.units, filter)}/>
  </Drawing>
  for unit in study.units if unit.has_failed and x.has(F64(unit.serial)) key unit.serial {
    <span
      class="failure"
      class.is-dimmed={not filter.picks_claim(unit)}
      class.in-run={study.is_in_run(unit.serial)}
      style.left="{x.percent(F64(unit.serial))}%"
      style.bottom="{y.percent(F64(unit.hours))}%"
    ></span>
  }
}

view ExcessTrack(study: Study, shown: Run) {
  live totals = running_excess(study.finding.scored)
  live y = scale_around(@totals, 6)

  <h4>
    "Failures beyond those expected, as a running total. "
    <span>"The search looks for its greatest climb."</span>
  </h4>
  <Plot class="excess" y={@y} tick_count={3}>
    <Drawing x={serial_scale(shown)} y={@y} label="Running excess of failures, by serial number">
      <path class="total" d={excess_line(study.finding.scored, @totals, shown)}/>
      if study.run() is some(run) {
        <path class="climb" d={excess_line(study.finding.scored, @totals, run)}/>
      }
    </Drawing>
  </Plot>
}

view LotLane(study: Study, supplier: Str, shown: Run) {
  x = serial_scale(shown)

  <div class="lane" role="list" aria-label="Lots from {supplier}">
    <span class="supplier" aria-hidden="true">{supplier}</span>
    for span in lot_spans(study.units) if span.lot.supplier == supplier {
      visible = Run {
        first: max(span.run.first, shown.first),
        last: min(span.run.last, shown.last),
      }
      if visible.first > visible.last { continue }
      edges = serial_scale(visible)
      <span
        class="lot"
        class.is-blamed={study.blamed_lot() == some(span.lot)}
        role="listitem"
        style.left="{x.percent(edges.low)}%"
        style.right="{100.0 - x.percent(edges.high)}%"
      >
        <span>{span.lot.code}</span>
      </span>
    }
  </div>
}
