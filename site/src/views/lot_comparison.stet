// The supplier lots that were fitted in the run, side by side.
import fields
import extra/data_table { Query }
import ../rules/baseline { in_failures }
import ../rules/catalog { Lot }
import ../rules/fleet { Fleet }
import ../rules/lots { LotRecord }
import ../rules/study { Batch, Study }
import ../rules/survival { Step, failure_curve, min_reached }
import ./plot { Axis, Drawing, Plot, Tick }
import ./scale { scale_around }
import ./words { hours_text, run_text }

pub view LotComparison(fleet: Fleet, study: Study, batch: Batch) {
  live bond = if fleet.follows_build_dates() { "built" } else { "numbered" }

  <section class="panel lots">
    <header>
      <hgroup>
        <h3>"Supplier lots in the run"</h3>
        <p>"Machines {run_text(fleet, batch.run)} were {@bond} together. {conclusion(batch)}"</p>
      </hgroup>
    </header>
    <div class="comparison">
      <LotTable study={study} batch={batch}/>
      <Curves study={study} batch={batch}/>
    </div>
  </section>
}

// Some lot always looks the worst in the table, so this says whether that means anything.
fn conclusion(batch: Batch) -> Text {
  match batch.blame {
    :lot(lot) => {
      others = batch.also_stand_out.map(other => " Lot {other.code} also stands out.").join("")
      "Lot {lot.code} has far more than its share of the failures here, and is the likely cause.{others}"
    }
    :too_few => "No lot has had enough failures to be blamed, however bad its figures look."
    :none_stands_out => "The differences between their lots aren’t enough to blame one."
  }
}

data LotRow {
  lot: Text,
  supplier: Text,
  machines: Int,
  hours: Int,
  failures: Int,
  expected: F64,
  elsewhere: Text,
}

LotRow is fields.Fields

fn row_for(record: LotRecord) -> LotRow {
  LotRecord { lot, inside, outside, .. } = record
  LotRow {
    lot: lot.code,
    supplier: lot.supplier,
    machines: inside.machines,
    hours: inside.hours,
    failures: inside.failures,
    expected: in_failures(inside.expected),
    elsewhere: if outside.machines == 0 {
      "Not fitted"
    } else {
      "{outside.failures} failed in {hours_text(outside.hours)}"
    },
  }
}

view LotTable(study: Study, batch: Batch) {
  var query = Query {}

  live columns = [
    data_table.column("lot", "Lot"),
    data_table.column("machines", "Machines", numeric: true),
    data_table.column("hours", "Hours", numeric: true),
    data_table.column("failures", "Failures", numeric: true),
    data_table.column("expected", "Expected", numeric: true),
    data_table.column("elsewhere", "Outside the run", sortable: false, cell_class: "wrap"),
  ]
  live table = data_table.table(
    batch.lots.map(row_for),
    row => row.lot,
    @columns,
    @query,
    default_sort: "-failures",
    on.query: @query = value,
  )

  // A later page would hide the next part's worst lots.
  task turn_back {
    restart on study.part

    @query.page = 1
  }

  <div>
    <data_table.Table table={@table} label="Supplier lots">
      view cell(row, field) {
        match field {
          "lot" => <span
            class="lot-name"
            class.is-blamed={study.blamed_lot()?.code == some(row.lot)}
          >
            <b>{row.lot}</b>" {row.supplier}"
          </span>
          "hours" => "{row.hours.with_commas()}"
          "expected" => "{row.expected.to_fixed(1)}"
          else => "{@table.cell_text(row, field)}"
        }
      }
    </data_table.Table>
    if @table.page_count > 1 or batch.lots.size > (Query {}).page_size {
      <data_table.Footer table={@table}/>
    }
  </div>
}

data Curve { key code: Text, steps: List<Step>, is_blamed: Bool }

const curve_room = 12

// Returns the lots that have enough machines for a curve. If there's no room for them all, the
// blamed one comes first, and then those with the most failures.
fn lots_to_draw(study: Study, batch: Batch) -> List<Lot> {
  var used = Map<Lot, Int>()
  for unit in study.units {
    if batch.run.has(unit.serial) and unit.hours > 0 { used.get_or_insert(unit.lot, 0) += 1 }
  }

  batch.lots
    .filter(record => (used.get(record.lot) else 0) >= min_reached)
    .sorted_by(record => (study.blamed_lot() != some(record.lot), -record.inside.failures))
    .map(record => record.lot)
}

fn curves_for(study: Study, batch: Batch, lots: [Lot]) -> List<Curve> {
  in_run = study.units.filter(unit => batch.run.has(unit.serial))
  batch.lots.filter(record => lots.has(record.lot)).map(record => Curve {
    code: record.lot.code,
    steps: failure_curve(in_run.filter(unit => unit.lot == record.lot)),
    is_blamed: study.blamed_lot() == some(record.lot),
  })
}

fn staircase(steps: [Step]) -> Text {
  "M0 0"
    + steps[1..].map(step => "H{step.hours}V-{(step.share_failed * 100.0).to_fixed(2)}").join("")
}

view Curves(study: Study, batch: Batch) {
  live lots = lots_to_draw(study, batch)
  live curves = curves_for(study, batch, @lots[..min(@lots.size, curve_room)])
  live steps = @curves.flat_map(curve => curve.steps)
  live x = scale_around(@steps.map(step => F64(step.hours)), 10)
  live y = scale_around(@steps.map(step => step.share_failed * 100.0), 4)

  <figure>
    <figcaption>
      "Share failed, by hours worked "
      <span>"while {min_reached} or more are left"</span>
    </figcaption>
    <Plot class="curves" y={@y} tick_count={4} suffix="%">
      <Drawing x={@x} y={@y} label="Share of each lot that has failed, by hours worked">
        for i, curve in @curves {
          <Line
            class="curve"
            index={i}
            curve={curve}
            data-lot={curve.code}
            d={staircase(curve.steps)}
          />
        }
      </Drawing>
    </Plot>
    <Axis
      x={@x}
      ticks={@x.ticks(5).map(hours => Tick { at: F64(hours), label: hours.with_commas() })}
    />
    <p class="legend">
      for i, curve in @curves {
        <span class="key">
          <svg viewBox="0 0 28 4" aria-hidden="true">
            <Line index={i} curve={curve} d="M0 2H28"/>
          </svg>
          {curve.code}
        </span>
      }
      if @lots.size > curve_room {
        <span class="muted">
          "There’s no room for {(@lots.size - curve_room).with_noun("more curve")}."
        </span>
      }
    </p>
  </figure>
}

const color_count = 5

// Each time that the colors run out, the lines get other dashes. The blamed lot's is red and solid.
view Line(index: Int, curve: Curve, ...path) {
  round = if curve.is_blamed { 0 } else { index / color_count }

  <path
    class="line color-{index % color_count}"
    class.is-blamed={curve.is_blamed}
    stroke-dasharray={if round == 0 { none } else { "7 3" + " 2 3".repeat(round - 1) }}
    ...
  />
}
