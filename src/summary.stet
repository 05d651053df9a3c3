// Sums a pass up by the medians of its calls.
import ./passes { Member }
import ./shape { Shape }

// Its times are in samples, but for the one in `shape`. A lone call has no interval.
pub data Summary {
  start: Size,
  length: Int,
  calls: Size,
  shape: Shape,
  duration: Int,
  interval: Int?,
}

pub fn Summary.of(pass: [Member]) -> Summary {
  require pass.size > 0

  start = pass[0].start
  end = pass.map(call => call.end).max() else panic("a pass has a call")
  intervals = List.filled_by(pass.size - 1, i => pass[i + 1].start - pass[i].start)
  Summary {
    start,
    length: end - start,
    calls: pass.size,
    shape: Shape {
      max_hz: u32(median(pass.map(call => Int(call.shape.max_hz)))),
      min_hz: u32(median(pass.map(call => Int(call.shape.min_hz)))),
      char_hz: u32(median(pass.map(call => Int(call.shape.char_hz)))),
      flat_micros: median(pass.map(call => call.shape.flat_micros)),
    },
    duration: median(pass.map(call => call.end - call.start)),
    interval: if intervals.is_empty() { none } else { median(intervals) },
  }
}

// Of two middle values, it takes the lower.
fn median(take values: List<Int>) -> Int {
  require values.size > 0

  values.sort()
  values[(values.size - 1) / 2]
}

expect median([7]) == 7 and median([9, 2, 5]) == 5 and median([9, 2, 5, 6]) == 5
