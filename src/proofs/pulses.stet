// What's true of the pulses that any dots make, and why it doesn't matter when they're asked for.
part of pulses

// `kept` is the same tracking, but it may have ended its run early, knowing that no dot will start
// before `horizon`.
pub spec fn Tracking.is_kept_as(self, kept: Tracking, horizon: Int, rate: Rate) -> Bool {
  kept == self or (@run is some(run) and run.pulse.end < horizon and kept == @ended(rate))
}

// The pulse runs from the start of one of the dots to the end of one, and has their spans. It's as
// loud as one of them that lies within it, and no fainter than those two.
pub spec fn Pulse.is_made_of(self, dots: [MeteredDot]) -> Bool {
  (any each in dots {
    each.dot.start == @start and each.dot.span == @first and each.loudness <= @loudness
  })
    and (any each in dots {
      each.dot.end() == @end and each.dot.span == @last and each.loudness <= @loudness
    })
    and any each in dots {
      @start <= each.dot.start and each.dot.end() <= @end and each.loudness == @loudness
    }
}

pub proof fn pulses_are_made_of_dots(dots: [MeteredDot], rate: Rate, count: Int) {
  require 0 <= count <= dots.size

  spec tracking = tracked(dots, rate, count)
  claim every pulse in tracking.pulses { pulse.is_made_of(dots) }
  claim every pulse in tracking.ended(rate).pulses { pulse.is_made_of(dots) }
  claim if tracking.run is some(run) { run.pulse.is_made_of(dots) }

  if count > 0 { pulses_are_made_of_dots(dots, rate, count - 1) }
}

// The stretch is the dots just before `end`, which touch.
spec fn is_last_of(stretch: Stretch, dots: [MeteredDot], end: Int) -> Bool {
  first = end - stretch.dots
  0 <= first
    and end <= dots.size
    and dots[first].dot.start + stretch.samples == dots[end - 1].dot.end()
    and every i in first + 1..end { dots[i - 1].dot.end() == dots[i].dot.start }
}

// The pulse's highest and lowest frequencies are those of dots that lie within it, and so do the
// touching dots of its flat part.
pub spec fn Pulse.is_shaped_by(self, dots: [MeteredDot]) -> Bool {
  (any each in dots { @covers(each.dot) and each.dot.span == @shortest })
    and (any each in dots { @covers(each.dot) and each.dot.span == @longest })
    and any last in 0..dots.size {
      is_last_of(@flat, dots, last + 1) and @start + @flat.samples <= dots[last].dot.end() <= @end
    }
}

spec fn Pulse.covers(self, dot: Dot) -> Bool { @start <= dot.start and dot.end() <= @end }

pub proof fn pulses_are_shaped_by_dots(dots: [MeteredDot], rate: Rate, count: Int) {
  require 0 <= count <= dots.size

  spec tracking = tracked(dots, rate, count)
  claim every pulse in tracking.pulses { pulse.is_shaped_by(dots) }
  claim every pulse in tracking.ended(rate).pulses { pulse.is_shaped_by(dots) }
  claim if tracking.run is some(run) {
    run.pulse.is_shaped_by(dots)
      and is_last_of(run.stretch, dots, count)
      and run.pulse.end == dots[count - 1].dot.end()
  }

  if count > 0 { pulses_are_shaped_by_dots(dots, rate, count - 1) }
}

// The samples from one of these crossings to a later one are just the stretch's cycles.
pub spec fn is_measured_in(stretch: Stretch, times: [Int]) -> Bool {
  any i in 0..times.size - 8 * stretch.dots {
    times[i] + stretch.samples == times[i + 8 * stretch.dots]
  }
}

spec fn are_measured(metered: [MeteredDot], times: [Int]) -> Bool {
  (every j in 0..times.size {
    every i in 0..j { times[i] < times[j] }
  }) and every each in metered { dots.is_measured(times, each.dot.start, each.dot.span) }
}

proof fn touching_dots_are_measured(metered: [MeteredDot], times: [Int], first: Int, count: Int) {
  require are_measured(metered, times), 0 <= first, 1 <= count, first + count <= metered.size
  require every i in first + 1..first + count { metered[i - 1].dot.end() == metered[i].dot.start }
  claim any i in 0..times.size - 8 * count {
    times[i] == metered[first].dot.start
      and times[i + 8 * count] == metered[first + count - 1].dot.end()
  }

  if count > 1 { touching_dots_are_measured(metered, times, first, count - 1) }
}

pub proof fn flat_part_is_measured(pulse: Pulse, metered: [MeteredDot], times: [Int]) {
  require pulse.is_shaped_by(metered), are_measured(metered, times)
  claim is_measured_in(pulse.flat, times)

  if range_list(0, metered.size).find_where(last => is_last_of(pulse.flat, metered, last + 1))
      is some(last) {
    touching_dots_are_measured(metered, times, last + 1 - pulse.flat.dots, pulse.flat.dots)
  }
}

pub proof fn later_dots_change_nothing(
  dots: [MeteredDot],
  later: [MeteredDot],
  rate: Rate,
  count: Int,
) {
  require count <= dots.size
  claim tracked(dots + later, rate, count) == tracked(dots, rate, count)

  if count > 0 { later_dots_change_nothing(dots, later, rate, count - 1) }
}
