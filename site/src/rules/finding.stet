// Decides whether a part has a bad batch, and which machines are in it.
import ./baseline { Scored, one_failure, score }
import ./exposure { Unit }
import ./fleet { Run, is_in_serial_order }
import ./proofs/runs { run_is_slice }
import ./search { Span, greatest_span }
import ./tally { Tally, tally }

part proofs/finding

// No run and no lot is named on fewer failures than this.
pub const min_failures = 10

pub type Verdict = batch(Run) | too_few | too_little_excess

// `inside` is the stretch of machines with the greatest excess, and `outside` is all the others.
// Only a verdict of `batch` gives away which serial numbers those are.
pub data Finding { scored: List<Scored>, inside: Tally, outside: Tally, verdict: Verdict }

pub fn Finding.run(self) -> Run? {
  claim every run: Run { (result == some(run)) == (@verdict == :batch(run)) }

  if @verdict is :batch(run) { run } else { none }
}

pub fn Finding.failures(self) -> Int { @inside.failures + @outside.failures }

// Some stretch always has the greatest excess, even if failures fall at random. By Kuiper's test,
// chance takes that excess past the square root of five times all the failures about once in 500.
// Falling short of that clears nothing, since a small batch can't reach it among many failures.
const chance_factor = 5

pub fn excess_needed(failures: Int) -> F64 { F64(chance_factor * failures).sqrt() }

pub fn has_enough_excess(inside: Tally, outside: Tally) -> Bool {
  spec millionths = inside.failures * 1_000_000 - inside.expected
  claim result
    == (millionths > 0
      and millionths * millionths
        > 5 * (inside.failures + outside.failures) * 1_000_000 * 1_000_000)

  // Both sides are squared, so that no rounding can decide a verdict.
  excess = i128(inside.excess())
  excess > 0
    and excess * excess
      > i128(inside.failures + outside.failures) * chance_factor * one_failure * one_failure
}

fn worst_stretch(scored: [Scored]) -> Span {
  claim result.end <= scored.size
  claim every end in 0..=scored.size {
    every start in 0..=end {
      scored[start..end].sum(it => it.excess()) <= tally(scored[result.start..result.end]).excess()
    }
  }

  claim result.start == result.end
    or (scored[result.start].excess() > 0 and scored[result.end - 1].excess() > 0)

  excesses = scored.map(it => it.excess())
  span = greatest_span(excesses)
  proof excesses_add_up(scored[span.start..span.end], excesses[span.start..span.end])
  span
}

pub fn investigate(units: [Unit]) -> Finding {
  proved require is_in_serial_order(units)
  claim result.scored == score(units)

  // Named or not, `inside` is a real stretch, and no other has a greater excess.
  claim any end in 0..=units.size {
    any start in 0..=end { result.inside.is_total_of(result.scored[start..end]) }
  }

  claim every end in 0..=units.size {
    every start in 0..=end {
      result.scored[start..end].sum(it => it.excess()) <= result.inside.excess()
    }
  }

  // Every claim, machine and hour is either inside or outside, and is counted once.
  claim result.inside.failures + result.outside.failures == units.count(unit => unit.has_failed())
  claim result.inside.machines + result.outside.machines == units.size
  claim result.inside.hours + result.outside.hours == units.sum(unit => unit.hours)
  claim result.inside.expected + result.outside.expected == result.scored.sum(it => it.expected)

  // Each verdict is given for its own reason.
  spec has_enough = result.inside.failures >= 10
  claim (result.verdict == :too_few) == not has_enough
  claim (result.verdict == :too_little_excess)
    == (has_enough and not has_enough_excess(result.inside, result.outside))
  claim (result.verdict is :batch(_))
    == (has_enough and has_enough_excess(result.inside, result.outside))

  // The figures are those of the serial numbers that are named.
  claim if result.verdict is :batch(run) {
    result.inside.is_total_of(result.scored.filter(it => run.has(it.unit.serial)))
  }

  // A run begins and ends with a failure, so no sound or unused machines are tacked on.
  claim if result.verdict is :batch(run) {
    units.any(unit => unit.serial == run.first and unit.has_failed())
      and units.any(unit => unit.serial == run.last and unit.has_failed())
  }

  // Nobody is sent to inspect a run in which fewer than ten machines have failed.
  claim if result.verdict is :batch(run) {
    units.count(unit => run.has(unit.serial) and unit.has_failed()) >= 10
  }

  scored = score(units)
  Span { start, end } = worst_stretch(scored)
  inside = tally(scored[start..end])
  outside = tally(scored[..start] + scored[end..])
  proof scoring_keeps_totals(units, scored)

  // The prover can do without this step, but only by a long search.
  proof split_keeps_totals(scored, start, end, inside, outside)

  verdict: Verdict = if inside.failures < min_failures {
    :too_few
  } else if has_enough_excess(inside, outside) {
    run = Run { first: units[start].serial, last: units[end - 1].serial }
    proof run_is_slice(scored, run, start, end)
    :batch(run)
  } else {
    :too_little_excess
  }

  Finding { scored, inside, outside, verdict }
}
