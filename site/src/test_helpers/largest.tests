// Records that are as large as the limits allow.
import ../records/reader { Texts }

pub const part_names: List<Text> = [
  "Rotor bearing",
  "Feeder chain",
  "Hydraulic pump",
  "Drive belt",
  "Knife drive",
  "Fuel injector",
  "PTO shaft",
  "Unloading auger gearbox, left-hand side",
  "Straw chopper",
  "Sieve",
  "Reel motor",
  "Cab fan",
]

const crop_names: List<Text> = [
  "Wheat",
  "Maize",
  "Soybeans",
  "Rice",
  "Barley",
  "Oats",
  "Winter oilseed rape",
  "Sunflowers",
]

// Every part is bought in its own way. The second has a lot for each machine, the third has 40 lots
// in use at all times, and the fourth has a supplier for each lot.
fn lot_of(part: Int, i: Int) -> Text {
  match part {
    1 => "Brandvold,L{i}"
    2 => "Marnex,M-{i % 40}"
    3 => "Supplier number {i / 25} and Sons,S-{i / 25}"
    else => if i % 2 == 0 { "Halden,HA-{i / 200}" } else { "Korvik,KO-{i / 200}" }
  }
}

fn has_claim(part: Int, i: Int) -> Bool {
  if part == 1 or part == 2 { return 1000 <= i < 4000 and i % 3 > 0 }
  (i * 7 + part) % 31 == 0 or (i / 200 == part and i % 2 == 0)
}

// The machines have 12 parts and 8 crops, and a reading in every month from January 2022 to
// December 2026. Their serials have one huge gap, and their meters go almost to 99,999 hours.
// With `has_withdrawals`, every part also has a claim from its first day that's withdrawn on the
// last.
pub fn largest(machines: Int = 5000, has_withdrawals: Bool = false) -> Texts {
  var builds = "serial,built,crop,part,supplier,lot\n"
  var readings = "serial,date,hours\n"
  var claims = "serial,date,part,hours{if has_withdrawals { ",withdrawn" } else { "" }}\n"
  dates = List.filled_by(60, month => "{2022 + month / 12}-{(month % 12 + 1).zero_pad(2)}-28")
  for i in 0..machines {
    serial = "KX{if i < 2500 { 10_000 + i * 3 } else { 90_000_000_000_000_000 + i }}"
    hours_a_month = 1666 - i * 37 % 1000
    for month, date in dates {
      readings.add("{serial},{date},{(month + 1) * hours_a_month}\n")
    }

    for part, name in part_names {
      builds.add("{serial},2022-01-03,{crop_names[i / 2 % 8]},\"{name}\",{lot_of(part, i)}\n")
      month = (i * 13 + part) % 59
      if has_claim(part, i) {
        claims.add("{serial},{dates[month]},\"{name}\",{month * hours_a_month + 500 + i % 400}\n")
      }

      if has_withdrawals { claims.add("{serial},2022-01-03,\"{name}\",1,2026-12-31\n") }
    }
  }

  Texts { builds, readings, claims }
}
