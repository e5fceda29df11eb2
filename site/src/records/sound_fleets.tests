// Drawn records in which every part has the same chances, so that any run that's named is innocent.
import random { Rng }
import ../rules/study { study_of }
import ./reader { Texts, read_fleet }

fn date_of(month: Int, day: Int) -> Text {
  "{2021 + month / 12}-{(month % 12 + 1).zero_pad(2)}-{day}"
}

// Draws a life that's equally likely to end in every hour, with a mean of 1.
fn steady_life(edit rng: Rng) -> F64 { -(1.0 - rng.float()).ln() }

// 1,000 machines are built evenly over 30 months, and work 400 to 600 hours from each July to
// October. Meters are read each December, and at each claim.
fn sound_records(seed: Int, months: Int, draw_life: fn(edit Rng) -> F64) -> Texts {
  var rng = random.new(seed), builds = "serial,built,crop,part,supplier,lot\n"
  var readings = "serial,date,hours\n", claims = "serial,date,part,hours\n"
  for i in 0..1000 {
    (built, hours_a_month) = (i * 30 / 1000, 100 + rng.below(51))
    life = draw_life(edit rng).ceil().to_int_clamped(1, 99_999)
    builds.add("K{i},{date_of(built, 10)},Barley,Auger,Bolt,L{built / 12}\n")
    var meter = 0
    for month in built..months {
      worked = if 6 <= month % 12 <= 9 { hours_a_month } else { 0 }
      if meter < life <= meter + worked {
        claims.add("K{i},{date_of(month, 20)},Auger,{life}\n")
        readings.add("K{i},{date_of(month, 20)},{life}\n")
      }

      meter += worked
      if month % 12 == 11 { readings.add("K{i},{date_of(month, 31)},{meter}\n") }
    }
  }

  Texts { builds, readings, claims }
}

fn months_with_a_run(texts: Texts) -> List<Int> {
  fleet = read_fleet(texts)
  expect study_of(fleet, 0, fleet.calendar.last_month).finding.failures() >= 50
  List
    .filled_by(fleet.calendar.month_count(), month => month)
    .filter(month => study_of(fleet, 0, month).run() is not none)
}

test "parts that fail at a steady rate make no run, though meters are read at each claim" {
  texts = sound_records(each(0..10), 34, (edit rng) => 5000.0 * steady_life(edit rng))
  expect months_with_a_run(texts) == []
}

test "parts that wear out late make no run of the oldest machines" {
  texts = sound_records(each(0..10), 60, (edit rng) => 2500.0 * steady_life(edit rng).pow(0.2))
  expect months_with_a_run(texts) == []
}
