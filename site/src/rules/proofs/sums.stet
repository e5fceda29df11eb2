// Facts about sums, which the proofs for the lots and the charts share.

// If each item is under just one of the headings, the headings' subtotals add up to the whole.
pub proof fn subtotals_add_up<T: Exact, H: Exact>(
  items: [T],
  headings: [H],
  is_under: fn(T, H) -> Bool,
  amount: fn(T) -> Int,
  subtotal: fn(H) -> Int,
) {
  require every item in items {
    amount(item) == 0 or headings.count(heading => is_under(item, heading)) == 1
  }

  require every heading in headings {
    subtotal(heading) == items.sum(item => if is_under(item, heading) { amount(item) } else { 0 })
  }

  claim headings.sum(subtotal) == items.sum(amount)

  prove every item in items {
    amount(item) == headings.sum(heading => if is_under(item, heading) { amount(item) } else { 0 })
  } by {
    sum_of_matches(headings, heading => is_under(item, heading), amount(item))
  }

  sum_by_rows_or_columns(
    items,
    headings,
    (item, heading) => if is_under(item, heading) { amount(item) } else { 0 },
    amount,
    subtotal,
  )
}

proof fn sum_of_matches<T: Exact>(items: [T], matches: fn(T) -> Bool, amount: Int) {
  claim items.sum(item => if matches(item) { amount } else { 0 }) == items.count(matches) * amount

  if items.size > 0 { sum_of_matches(items[..items.size - 1], matches, amount) }
}
