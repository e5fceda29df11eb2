// The geometry of the chart that shows every machine.
import ../rules/baseline { Scored, in_failures }
import ../rules/catalog { Lot }
import ../rules/explore { Filter }
import ../rules/exposure { Unit, band_width }
import ../rules/fleet { Run }
import ./scale { Scale }

// Each machine gets a slot one unit wide, with its serial number in the middle.
pub fn serial_scale(run: Run) -> Scale {
  Scale { low: F64(run.first) - 0.5, high: F64(run.last) + 0.5 }
}

// Returns the run and some of its neighbors on each side.
pub fn surroundings(run: Run, whole: Run) -> Run {
  margin = max(20, (run.last - run.first) / 4)
  Run { first: max(whole.first, run.first - margin), last: min(whole.last, run.last + margin) }
}

// Draws the part of each machine's hours that the filter picks.
pub fn stalks(units: [Unit], filter: Filter) -> Text {
  foot = filter.bands.first * band_width
  var path = ""
  for unit in units {
    hours = unit.hours_in(filter.bands)
    if filter.picks(unit) and hours > 0 { path.add("M{unit.serial} {-foot}V-{foot + hours}") }
  }

  path
}

// Returns the running excess in failures, after each machine.
pub fn running_excess(scored: [Scored]) -> List<F64> {
  var total = 0
  scored.map(it => {
    total += it.excess()
    in_failures(total)
  })
}

// Draws the running excess across some machines, from where it stood before the first of them.
pub fn excess_line(scored: [Scored], totals: [F64], across: Run) -> Text {
  var path = ""
  for i, it in scored {
    if not across.has(it.unit.serial) { continue }
    if path.is_empty() {
      before = if i == 0 { 0.0 } else { totals[i - 1] }
      path.add("M{F64(it.unit.serial) - 0.5} {(-before).to_fixed(2)}")
    }

    path.add("L{F64(it.unit.serial) + 0.5} {(-totals[i]).to_fixed(2)}")
  }

  path
}

// The first and last machines that have a lot.
pub data LotSpan { key lot: Lot, run: Run }

pub fn lot_spans(units: [Unit]) -> List<LotSpan> {
  var runs = Map<Lot, Run>()
  for unit in units {
    runs.get_or_insert(unit.lot, Run { first: unit.serial, last: unit.serial }).last = unit.serial
  }

  runs.map((lot, run) => LotSpan { lot, run })
}
