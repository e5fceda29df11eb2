// What's secretly wrong with each part of a made-up fleet. The search never sees any of this.
import random { Rng }
import ../rules/catalog { Lot }
import ../rules/fleet { Run }
import ./maker { MadeUpCrop }

pub type Flaw =
  | weak_lot(Lot)
  | tiring_lot(Lot)
  | line_fault(Run)
  | handful(Run)
  | hard_crop(MadeUpCrop)
  | old_age

// A tiring lot is as good as any other until it has worked this long.
pub const tiring_hours = 300

// Draws the hours at which a part will fail. Most machines never get that far.
pub fn draw_life(edit rng: Rng, flaw: Flaw, serial: Int, lot: Lot, crop: MadeUpCrop) -> Size {
  ordinary = wait(edit rng, if flaw is :handful(_) { 150_000.0 } else { 15_000.0 })
  flawed = match flaw {
    :weak_lot(bad) if lot == bad => wait(edit rng, 1000.0)
    :tiring_lot(bad) if lot == bad => F64(tiring_hours) + wait(edit rng, 550.0)
    :line_fault(run) if run.has(serial) => wait(edit rng, 1100.0)
    :handful(run) if run.has(serial) => wait(edit rng, 150.0)
    :hard_crop(hard) if crop == hard => wait(edit rng, 1900.0)
    :old_age => 1500.0 * wait(edit rng, 1.0).pow(0.25)
    else => ordinary
  }

  min(ordinary, flawed).ceil().to_int_clamped(1, 1_000_000)
}

// Draws the wait for something that's equally likely in every hour.
fn wait(edit rng: Rng, mean: F64) -> F64 { -mean * (1.0 - rng.float()).ln() }
