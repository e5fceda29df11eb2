// A fact about sums, by which the lots add up to the run.

// If each item is under just one of the headings, the headings' subtotals add up to the whole.
pub proof fn subtotals_add_up<T: Exact, H: Exact>(
  items: [T],
  headings: [H],
  is_under: fn(T, H) -> Bool,
  amount: fn(T) -> Int,
  subtotal: fn(H) -> Int,
) {
  require every item in items {
    amount(item) == 0 or headings.count(heading => is_under(item, heading)) == 1
  }

  require every heading in headings {
    subtotal(heading) == items.sum(item => if is_under(item, heading) { amount(item) } else { 0 })
  }

  claim headings.sum(subtotal) == items.sum(amount)

  sum_by_rows_or_columns(
    items,
    headings,
    (item, heading) => if is_under(item, heading) { amount(item) } else { 0 },
    amount,
    subtotal,
  )
}
