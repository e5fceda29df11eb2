import random
import ./examples { Sample, failed, numbered, rice, units_from, working }

// The middle machines have serial numbers from 200, with 100 sound ones on each side.
fn amid_sound(middle: [Unit], hours: Size = 100) -> Finding {
  sound = List.filled(100, working(hours))
  investigate(numbered(sound + middle + sound))
}

test "ten failures together are a batch, and nine are too few" {
  finding = amid_sound(List.filled(10, failed(100)))
  expect finding.verdict == :batch(Run { first: 200, last: 209 })
  expect finding.inside == Tally { machines: 10, hours: 1000, failures: 10, expected: 476_190 }
  expect finding.outside.machines == 200 and finding.outside.failures == 0
  expect amid_sound(List.filled(9, failed(100))).verdict == :too_few
}

test "failures aren't a batch when the other machines haven't worked" {
  expect amid_sound(List.filled(20, failed(100)), hours: 0).run() is none
}

test "failures aren't a batch when no other machine is as old" {
  expect amid_sound(List.filled(20, failed(900)), hours: 500).run() is none
}

test "failures aren't a batch when their crop explains them" {
  expect amid_sound(List.filled(20, Unit { ..failed(100), crop: rice })).run() is none
}

test "unused machines neither split a run nor lengthen it" {
  (five, unused) = (List.filled(5, failed(100)), List.filled(300, working(0)))
  finding = amid_sound(unused + five + unused + five + unused)
  expect finding.verdict == :batch(Run { first: 500, last: 809 })
}

test "a cluster that chance could make among many failures isn't named" {
  alternating = List.filled_by(200, i => if i % 2 == 0 { working(100) } else { failed(100) })
  finding = investigate(numbered(alternating + List.filled(12, failed(100)) + alternating))
  expect finding.inside.failures >= 12
  expect finding.verdict == :too_little_excess
}

test "the excess has to pass the square root of five times all the failures" {
  outside = Tally { machines: 99, hours: 99, failures: 8, expected: 18_000_000 }
  inside = Tally { machines: 20, hours: 20, failures: 12, expected: 2_000_000 }
  expect not has_enough_excess(inside, outside)
  expect has_enough_excess(Tally { ..inside, expected: 1_999_000 }, outside)
  expect excess_needed(20) == 10.0

  // Far fewer failures than expected is no batch either.
  expect not has_enough_excess(Tally { ..inside, expected: 30_000_000 }, outside)
}

test "an empty fleet has no batch" { expect investigate([]).verdict == :too_few }

test "unused machines never change the verdict" (samples: List<Sample>) {
  units = units_from(samples) + List.filled(12, failed(30)) + List.filled(60, working(90))
  plain = investigate(numbered(units))
  padded = investigate(numbered(units.flat_map(unit => [unit, working(0)])))
  expect padded.inside.excess() == plain.inside.excess()
  expect padded.inside.failures == plain.inside.failures
  expect (padded.run() is none) == (plain.run() is none)
}

test "when failures fall at random, a run is named less than once in 500 looks" {
  set_time_limit(2m)
  var rng = random.new(1), named = 0
  for _ in 0..10_000 {
    // As in a real fleet, the later machines have worked less. About one in six fails.
    units = List.filled_by(500, i => {
      reached: Size = rng.below(1200 - 2 * i)
      life = (-1900.0 * (1.0 - rng.float()).ln()).ceil().to_int_clamped(1, 1_000_000)
      if life <= reached { failed(life) } else { working(reached) }
    })

    if investigate(numbered(units)).run() is not none { named += 1 }
  }

  // The rule allows 20. This was measured, and shows if a change makes the search bolder or shyer.
  expect named == 3
}

test "a run goes across the gaps in the serial numbers" {
  sound = List.filled(100, working(100))
  units = numbered(sound + List.filled(10, failed(100)) + sound)
  finding = investigate(units.map(unit => Unit { ..unit, serial: unit.serial * unit.serial }))
  expect finding.verdict == :batch(Run { first: 200 * 200, last: 209 * 209 })
  expect finding.inside.machines == 10
}
