// The geometry of the chart that shows every machine.
import ../rules/baseline { Scored, in_failures }
import ../rules/catalog { Lot }
import ../rules/explore { Filter }
import ../rules/exposure { Unit, chart_band_width }
import ../rules/fleet { Fleet, Run }
import ../rules/study { Study }
import ./scale { Scale }

// Machines stand side by side in serial order, so a gap in their numbers takes no room. Places are
// counted from the first serial's last digits, so that without gaps the ticks are on round serials.
fn first_place(fleet: Fleet) -> Int { (fleet.machines.first()?.serial else 0) % 10_000 }

pub fn place_of(fleet: Fleet, serial: Int) -> Int { first_place(fleet) + fleet.index_of(serial) }

pub fn serial_at(fleet: Fleet, place: Int) -> Int? {
  fleet.machines.get(place - first_place(fleet))?.serial
}

pub data Places { first: Int, last: Int }

pub fn places_of(fleet: Fleet, run: Run) -> Places {
  Places { first: place_of(fleet, run.first), last: place_of(fleet, run.last) }
}

pub fn all_places(fleet: Fleet) -> Places {
  Places { first: first_place(fleet), last: first_place(fleet) + fleet.machines.size - 1 }
}

// Each machine gets a slot one unit wide, with its place in the middle.
pub fn Places.scale(self) -> Scale { Scale { low: F64(@first) - 0.5, high: F64(@last) + 0.5 } }

// Returns the run and some of its neighbors on each side.
pub fn surroundings(run: Places, whole: Places) -> Places {
  margin = max(20, (run.last - run.first) / 4)
  Places { first: max(whole.first, run.first - margin), last: min(whole.last, run.last + margin) }
}

// Draws the part of each machine's hours that the filter picks.
pub fn stalks(fleet: Fleet, units: [Unit], filter: Filter) -> Text {
  foot = filter.bands.first * chart_band_width
  var path = ""
  for unit in units {
    hours = unit.hours_in(filter.bands)
    if filter.picks(unit) and hours > 0 {
      path.add("M{place_of(fleet, unit.serial)} {-foot}V-{foot + hours}")
    }
  }

  path
}

// Returns the running excess in failures, after each machine.
pub fn running_excess(scored: [Scored]) -> List<F64> {
  var total = 0
  scored.map(it => {
    total += it.excess()
    in_failures(total)
  })
}

// Draws the running excess across some machines, from where it stood before the first of them.
pub fn excess_line(fleet: Fleet, scored: [Scored], totals: [F64], across: Places) -> Text {
  var path = ""
  for i, it in scored {
    place = place_of(fleet, it.unit.serial)
    if place < across.first or place > across.last { continue }
    if path.is_empty() {
      before = if i == 0 { 0.0 } else { totals[i - 1] }
      path.add("M{F64(place) - 0.5} {(-before).to_fixed(2)}")
    }

    path.add("L{F64(place) + 0.5} {(-totals[i]).to_fixed(2)}")
  }

  path
}

// The first and last machines that have a lot, and how many do.
pub data LotSpan { key lot: Lot, run: Run, machines: Int = 0 }

fn lot_spans(units: [Unit]) -> List<LotSpan> {
  var spans = Map<Lot, LotSpan>()
  for unit in units {
    alone = Run { first: unit.serial, last: unit.serial }
    edit span = spans.get_or_insert(unit.lot, LotSpan { lot: unit.lot, run: alone })
    span.run.last = unit.serial
    span.machines += 1
  }

  spans.values()
}

fn overlap(a: Run, b: Run) -> Bool { a.first <= b.last and b.first <= a.last }

// A row of one supplier's lots, in which none covers another.
pub data Lane { supplier: Text, spans: List<LotSpan> }

pub data Lanes { drawn: List<Lane>, lots_left_out: Int }

const lane_room = 8
const lot_room = 100

// If there's no room for every lot, the blamed one comes first, then those that reach into the run,
// and then the larger.
pub fn lanes_for(fleet: Fleet, study: Study) -> Lanes {
  (blamed, run) = (study.blamed_lot(), study.run())
  spans = lot_spans(study.units).sorted_by(
    it => (
      blamed != some(it.lot),
      not (run is some(named) and overlap(named, it.run)),
      -it.machines,
    )
  )

  var lanes = List<Lane>(), drawn = 0
  for span in spans {
    if drawn == lot_room { break }
    free = lanes.find_where(
      lane => lane.supplier == span.lot.supplier
        and lane.spans.all(it => not overlap(it.run, span.run))
    )
    if free is some(i) {
      lanes[i].spans.push(span)
    } else if lanes.size < lane_room {
      lanes.push(Lane { supplier: span.lot.supplier, spans: [span] })
    } else {
      continue
    }

    drawn += 1
  }

  for edit lane in lanes { lane.spans.sort_by(it => it.run.first) }
  lanes.sort_by(
    lane => fleet.catalog.suppliers.find(lane.supplier) else panic("the catalog has every supplier")
  )
  Lanes { drawn: lanes, lots_left_out: spans.size - drawn }
}
