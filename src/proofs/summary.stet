// Why sorting finds the median, and medians keep the order that their values have.
part of summary

proof fn medians_are_in_order(lows: [Int], highs: [Int], low: Int, high: Int) {
  require lows.size == highs.size, every i in 0..lows.size { lows[i] <= highs[i] }
  require is_median(lows, low), is_median(highs, high)
  claim low <= high

  if high < low { lower_values_count_more(lows, highs, low, high) }
}

proof fn lower_values_count_more(lows: [Int], highs: [Int], low: Int, high: Int) {
  require lows.size == highs.size, every i in 0..lows.size { lows[i] <= highs[i] }
  require high < low
  claim highs.count(value => value <= high) <= lows.count(value => value < low)

  if lows.size > 0 {
    lower_values_count_more(lows[..lows.size - 1], highs[..lows.size - 1], low, high)
  }
}

proof fn middle_is_median(values: [Int], in_order: [Int]) {
  require values.size > 0, is_permutation(in_order, values)
  require every j in 0..in_order.size {
    every i in 0..j { in_order[i] <= in_order[j] }
  }

  spec at = (values.size - 1) / 2
  claim in_order.size == values.size
  claim is_median(values, in_order[at]) and values.has(in_order[at])
  claim median_of(values) == in_order[at]

  middle = in_order[at]
  prove in_order[at..].count(value => value < middle) == 0
  prove in_order[..at + 1].count(value => value <= middle) == at + 1
  if values.first_where(value => is_median(values, value)) is some(found) {
    medians_are_in_order(values, values, middle, found)
  }
}

pub proof fn highest_is_possible(pass: [Member], rate: Int) {
  require rate >= 0, every call in pass { 2 * call.shape.max_hz <= rate }
  claim 2 * figures_of(pass).max_hz <= rate
}
