// Makes up three years of harvesters. The same number always gives the same fleet.
import random { Rng }
import ../rules/catalog { Lot }
import ../rules/fleet { Fleet, Run }
import ../rules/machine { Claim, Fitting, Hours, Machine }
import ./flaws { Flaw, draw_life }
import ./maker { MadeUpCrop, MadeUpPart, Supplier, maker_catalog }
import ./seasons { draw_meter, last_month, three_years }

const first_serial = 4001
const machines_a_month = 40
const machine_count = machines_a_month * three_years.month_count()

// `flaws` has one for each part, in the order of `MadeUpPart.all`.
pub data MadeUp { fleet: Fleet, flaws: List<Flaw> }

pub fn make_up(number: Int) -> MadeUp {
  var rng = random.new(number)
  lots = MadeUpPart.all.map(part => draw_lots(edit rng, part))
  flaws = draw_flaws(edit rng, lots)

  // One large order for rice farms makes a run of serial numbers with a harder life than the rest.
  rice_order = draw_run(edit rng, 130)
  machines = List.filled_by(machine_count, position => {
    serial = first_serial + position
    crop = if rice_order.has(serial) and rng.chance(0.8) {
      MadeUpCrop.rice
    } else {
      draw_crop(edit rng)
    }

    built_month = position / machines_a_month
    meter = draw_meter(edit rng, built_month, crop)
    fittings = List.filled_by(flaws.size, i => {
      lot = lots[i][position]
      Fitting { lot, claims: claims_for(draw_life(edit rng, flaws[i], serial, lot, crop), meter) }
    })

    Machine {
      serial,
      label: "H{serial}",
      built_month,
      built_day: 1 + position % machines_a_month * 28 / machines_a_month,
      crop: crop.in_catalog(),
      meter,
      first_reading_month: built_month,
      fittings,
    }
  })

  MadeUp {
    fleet: Fleet.of(maker_catalog, three_years, machines)
      else panic("the machines were made in order"),
    flaws,
  }
}

// Made-up meters are read every month, and a failure is claimed before its month is out. Nothing
// works in February, so no claim has the date of a sample file's reading, which would then be lost.
fn claims_for(life: Hours, meter: [Hours]) -> List<Claim> {
  if meter[last_month] < life { return [] }
  [Claim { month: meter.partition_point(reading => reading < life), day: 28, hours: life }]
}

fn draw_crop(edit rng: Rng) -> MadeUpCrop {
  match rng.below(100) {
    0..40 => :wheat
    40..68 => :maize
    68..88 => :soybeans
    else => :rice
  }
}

// The lot from one supplier that's being used up beside the line.
type Bin { supplier: Supplier, number: Int = 0, lot: Lot, left: Int = 0 }

fn Bin.new(supplier: Supplier) -> Bin { Bin { supplier, lot: supplier.lot(0) } }

fn Bin.pick(edit self, edit rng: Rng) -> Lot {
  if @left == 0 {
    @number += 1
    @lot = @supplier.lot(@number)
    @left = rng.between(80, 115)
  }

  @left -= 1
  @lot
}

// Returns the lot of this part that each machine gets.
fn draw_lots(edit rng: Rng, part: MadeUpPart) -> List<Lot> {
  var main = Bin(part.main_supplier), second = Bin(part.second_supplier)
  List.filled_by(machine_count, _ => if rng.chance(0.55) {
    main.pick(edit rng)
  } else {
    second.pick(edit rng)
  })
}

// Flaws are planted in machines that are old enough to have seen two harvests.
fn draw_position(edit rng: Rng) -> Int { rng.between(200, 560) }

fn draw_run(edit rng: Rng, length: Int) -> Run {
  first = first_serial + draw_position(edit rng)
  Run { first, last: first + length - 1 }
}

// Every fleet has each kind of flaw once, on whichever part it falls to.
fn draw_flaws(edit rng: Rng, lots: [List<Lot>]) -> List<Flaw> {
  var kinds = List.filled_by(lots.size, i => i)
  rng.shuffle(edit kinds)
  List.filled_by(lots.size, i => match kinds[i] {
    0 => :weak_lot(lots[i][draw_position(edit rng)])
    1 => :tiring_lot(lots[i][draw_position(edit rng)])
    2 => :line_fault(draw_run(edit rng, 110))
    3 => :handful(draw_run(edit rng, 6))
    4 => :hard_crop(:rice)
    else => :old_age
  })
}
