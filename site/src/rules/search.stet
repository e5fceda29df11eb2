// Finds the consecutive machines whose failures most exceed what their hours explain.

// The positions from `start` up to, but not including, `end`.
pub data Span { start: Size, end: Size } where start <= end

// Returns the running totals, beginning with 0.
pub fn running_totals(values: [Int]) -> List<Int> {
  claim result.size == values.size + 1
  claim every i in 0..=values.size { result[i] == values[..i].sum() }

  var totals: List<Int> = [0]
  for i, value in values { totals.push(totals[i] + value) }
  totals
}

// Returns the span with the greatest sum, which is empty if no sum is above zero. Of equal spans it
// takes the first to end, and keeps it as short as it can.
pub fn greatest_span(values: [Int]) -> Span {
  claim result.end <= values.size
  claim every end in 0..=values.size {
    every start in 0..=end {
      values[start..end].sum() <= values[result.start..result.end].sum()
    }
  }

  // Nothing is tacked on at either end that doesn't add to the sum.
  claim result.start == result.end or (values[result.start] > 0 and values[result.end - 1] > 0)

  // A span's sum is how far the running total climbs over it, so the best start for each end is
  // the lowest point so far.
  totals = running_totals(values)
  var best = Span { start: 0, end: 0 }, lowest = 0
  for end in 1..=values.size {
    invariant lowest < end and best.end < end
    invariant every i in 0..end { totals[lowest] <= totals[i] }
    invariant every i in lowest + 1..end { totals[lowest] < totals[i] }
    invariant every j in 0..end {
      every i in 0..=j {
        totals[j] - totals[i] <= totals[best.end] - totals[best.start]
      }
    }

    invariant best.start == best.end
      or (totals[best.start] < totals[best.start + 1] and totals[best.end - 1] < totals[best.end])

    if totals[end] <= totals[lowest] { lowest = end }
    if totals[end] - totals[lowest] > totals[best.end] - totals[best.start] {
      best = Span { start: lowest, end }
    }
  }

  best
}
