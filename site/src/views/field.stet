// Every machine in serial order, as a stalk that's as tall as the hours that its part has worked.
// The running excess and the supplier lots are drawn below, along the same axis.
import ../rules/explore { Filter }
import ../rules/fleet { Fleet, Run }
import ../rules/months { Month }
import ../rules/study { Study }
import ./field_shapes {
  Lane, Places, all_places, excess_line, lanes_for, place_of, places_of, running_excess, serial_at,
  stalks, surroundings,
}
import ./plot { Axis, Drawing, Plot, Tick }
import ./probe { Probe }
import ./scale { Scale, scale_around }
import ./words { part_noun, run_text }

pub view Field(fleet: Fleet, study: Study, today: Month, filter: Filter, on.open: Int) {
  var wants_zoom = false

  live whole = all_places(fleet)
  live is_zoomed = @wants_zoom and study.batch is not none
  live shown = if @wants_zoom and study.run() is some(run) {
    surroundings(places_of(fleet, run), @whole)
  } else {
    @whole
  }

  live lanes = lanes_for(fleet, study)
  live x = @shown.scale()
  live y = Scale { low: 0.0, high: F64(max(fleet.most_hours(), 100)) * 1.03 }

  live order = if fleet.follows_build_dates() {
    "in the order it was built"
  } else {
    "by serial number"
  }

  <section class="panel field" class.is-zoomed={@is_zoomed}>
    <header>
      <hgroup>
        <h3>"Every machine, {@order}"</h3>
        <p class="legend">
          <span class="swatch hours">"Hours its {part_noun(fleet, study.part)} has worked"</span>
          if study.batch is none {
            <span class="swatch dot">"Failure"</span>
          } else {
            <span class="swatch dot in-run">"Failure in the run"</span>
            <span class="swatch dot">"Failure outside it"</span>
          }
          <span>"Click a machine for its record."</span>
        </p>
      </hgroup>
      <div class="segmented" role="group" aria-label="Zoom">
        <button aria-pressed={not @is_zoomed} on.click={@wants_zoom = false}>"Whole fleet"</button>
        <button
          aria-pressed={@is_zoomed}
          disabled={study.batch is none}
          on.click={@wants_zoom = true}
        >
          "The run"
        </button>
      </div>
    </header>
    <div class="tracks">
      if study.run() is some(run) { <RunBand fleet={fleet} run={run} x={@x}/> }
      <Plot class="stalks" y={@y} tick_count={4} suffix=" h">
        <Stalks fleet={fleet} study={study} filter={filter} x={@x} y={@y}/>
        <Probe
          fleet={fleet}
          units={study.units}
          today={today}
          x={@x}
          y={@y}
          on.open={on.open(value)}
        />
      </Plot>
      <Axis x={@x} ticks={serial_ticks(fleet, @x)}/>
      <ExcessTrack fleet={fleet} study={study} shown={@shown}/>
      for i, lane in @lanes.drawn key i {
        <LotLane fleet={fleet} study={study} lane={lane} shown={@shown}/>
      }
    </div>
    if @lanes.lots_left_out > 0 {
      <p class="left-out">
        "There’s no room to draw {@lanes.lots_left_out.with_noun("more lot")}."
      </p>
    }
  </section>
}

fn serial_ticks(fleet: Fleet, x: Scale) -> List<Tick> {
  has_long_serials = (fleet.machines.last()?.label.size else 0) > 8
  x.ticks(if has_long_serials { 4 } else { 8 }).filter_map(place => Tick {
    at: F64(place),
    label: fleet.label_of(try serial_at(fleet, place)),
  })
}

view RunBand(fleet: Fleet, run: Run, x: Scale) {
  edges = places_of(fleet, run).scale()

  <div class="backdrop">
    <div
      class="run-band"
      style.left="{x.percent(edges.low)}%"
      style.right="{100.0 - x.percent(edges.high)}%"
    >
      <span>{run_text(fleet, run)}</span>
    </div>
  </div>
}

view Stalks(fleet: Fleet, study: Study, filter: Filter, x: Scale, y: Scale) {
  <Drawing x={x} y={y} label="Hours worked by each machine, by serial number">
    if filter != (Filter {}) {
      <path class="stalk is-dimmed" d={stalks(fleet, study.units, Filter {})}/>
    }
    <path class="stalk" d={stalks(fleet, study.units, filter)}/>
  </Drawing>
  for unit in study.units if unit.has_failed() key unit.serial {
    place = F64(place_of(fleet, unit.serial))
    if not x.has(place) { continue }
    <span
      class="failure"
      class.is-dimmed={not filter.picks_claim(unit)}
      class.in-run={study.is_in_run(unit.serial)}
      style.left="{x.percent(place)}%"
      style.bottom="{y.percent(F64(unit.hours))}%"
    ></span>
  }
}

view ExcessTrack(fleet: Fleet, study: Study, shown: Places) {
  live totals = running_excess(study.finding.scored)
  live y = scale_around(@totals, 6)

  <h4>
    "Failures beyond those expected, as a running total. "
    <span>"The search looks for its greatest climb."</span>
  </h4>
  <Plot class="excess" y={@y} tick_count={3}>
    <Drawing x={shown.scale()} y={@y} label="Running excess of failures, by serial number">
      <path class="total" d={excess_line(fleet, study.finding.scored, @totals, shown)}/>
      if study.run() is some(run) {
        <path
          class="climb"
          d={excess_line(fleet, study.finding.scored, @totals, places_of(fleet, run))}
        />
      }
    </Drawing>
  </Plot>
}

view LotLane(fleet: Fleet, study: Study, lane: Lane, shown: Places) {
  x = shown.scale()

  <div class="lane" role="list" aria-label="Lots from {lane.supplier}">
    <span class="supplier" aria-hidden="true" title={lane.supplier}>{lane.supplier}</span>
    for span in lane.spans {
      places = places_of(fleet, span.run)
      visible = Places { first: max(places.first, shown.first), last: min(places.last, shown.last) }
      if visible.first > visible.last { continue }
      edges = visible.scale()
      <span
        class="lot"
        class.is-blamed={study.blamed_lot() == some(span.lot)}
        role="listitem"
        style.left="{x.percent(edges.low)}%"
        style.right="{100.0 - x.percent(edges.high)}%"
      >
        <span>{span.lot.code}</span>
      </span>
    }
  </div>
}
