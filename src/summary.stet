// Sums a pass up by the medians of its calls.
import ./frequency { max_end }
import ./passes { Member, is_pass }
import ./shape { Shape }

part proofs/summary

type Samples = Int where 0 <= it <= max_end

// Its times are in samples, but for the one in `shape`. A lone call has no interval.
pub data Summary {
  start: Size,
  length: Samples,
  calls: Size,
  shape: Shape,
  duration: Samples,
  interval: Samples?,
}

// A Summary's numbers, with no limits on them.
pub spec data Figures {
  start: Size,
  length: Int,
  calls: Int,
  max_hz: Int,
  min_hz: Int,
  char_hz: Int,
  flat_micros: Int,
  duration: Int,
  interval: Int?,
}

pub spec fn Summary.figures(self) -> Figures {
  Figures {
    start: @start,
    length: @length,
    calls: @calls,
    max_hz: @shape.max_hz,
    min_hz: @shape.min_hz,
    char_hz: @shape.char_hz,
    flat_micros: @shape.flat_micros,
    duration: @duration,
    interval: @interval,
  }
}

// Fewer than half of the values are below it, and at least half are no greater.
spec fn is_median(values: [Int], middle: Int) -> Bool {
  2 * values.count(value => value < middle)
    < values.size
    <= 2 * values.count(value => value <= middle)
}

spec fn median_of(values: [Int]) -> Int {
  opaque
  values.first_where(value => is_median(values, value)) else 0
}

// The definition of what a pass's line shows.
pub spec fn figures_of(pass: [Member]) -> Figures {
  opaque
  start = pass.first()?.start else 0
  Figures {
    start,
    length: latest_end(pass) - start,
    calls: pass.size,
    max_hz: median_of(pass.map(call => Int(call.shape.max_hz))),
    min_hz: median_of(pass.map(call => Int(call.shape.min_hz))),
    char_hz: median_of(pass.map(call => Int(call.shape.char_hz))),
    flat_micros: median_of(pass.map(call => call.shape.flat_micros)),
    duration: median_of(pass.map(call => call.end - call.start)),
    interval: if pass.size > 1 { median_of(intervals_of(pass)) } else { none },
  }
}

pub spec fn figures_of_each(passes: [List<Member>]) -> [Figures] {
  pass = passes.last() else return []
  figures_of_each(passes[..passes.size - 1]) + [figures_of(pass)]
}

spec fn latest_end(pass: [Member]) -> Int {
  claim every call in pass { call.end <= result }
  claim pass.is_empty() or any call in pass { call.end == result }

  last = pass.last() else return 0
  max(latest_end(pass[..pass.size - 1]), last.end)
}

spec fn intervals_of(pass: [Member]) -> [Int] {
  range_list(1, pass.size).map(i => pass[i].start - pass[i - 1].start)
}

pub fn Summary.of(pass: [Member]) -> Summary {
  proved require is_pass(pass)
  claim result.figures() == figures_of(pass)
  claim never panics

  start = pass[0].start
  end = pass.map(call => call.end).max() else panic("a pass has a call")
  intervals = List.filled_by(pass.size - 1, i => pass[i + 1].start - pass[i].start)
  prove intervals == intervals_of(pass)

  highest = pass.map(call => Int(call.shape.max_hz))
  lowest = pass.map(call => Int(call.shape.min_hz))
  characteristic = pass.map(call => Int(call.shape.char_hz))
  (max_hz, min_hz, char_hz) = (median(highest), median(lowest), median(characteristic))
  proof medians_are_in_order(lowest, characteristic, min_hz, char_hz)
  proof medians_are_in_order(characteristic, highest, char_hz, max_hz)
  Summary {
    start,
    length: end - start,
    calls: pass.size,
    shape: Shape {
      max_hz: u32(max_hz),
      min_hz: u32(min_hz),
      char_hz: u32(char_hz),
      flat_micros: median(pass.map(call => call.shape.flat_micros)),
    },
    duration: median(pass.map(call => call.end - call.start)),
    interval: if intervals.is_empty() { none } else { median(intervals) },
  }
}

// Of two middle values, it takes the lower.
fn median(values: [Int]) -> Int {
  require values.size > 0
  claim is_median(values, result) and values.has(result) and result == median_of(values)
  claim never panics

  in_order = values.sorted()
  proof middle_is_median(values, in_order)
  in_order[(values.size - 1) / 2]
}

expect median([7]) == 7 and median([9, 2, 5]) == 5 and median([9, 2, 5, 6]) == 5
