// A fact about runs, which the search and the lots both use.
import ../baseline { Scored }
import ../fleet { Run }

// Picking machines by serial number gives the same ones as picking them by position.
pub proof fn run_is_slice(scored: [Scored], run: Run, start: Int, end: Int) {
  require 0 <= start <= end <= scored.size
  require every i, it in scored { run.has(it.unit.serial) == (start <= i < end) }
  claim scored.filter(it => run.has(it.unit.serial)) == scored[start..end]

  rest = scored.size - 1
  if rest >= 0 {
    run_is_slice(scored[..rest], run, min(start, rest), min(end, rest))
  }
}
