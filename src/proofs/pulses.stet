// What's true of the pulses that any dots make, and why it doesn't matter when they're asked for.
part of pulses

// `kept` is the same tracking, but it may have ended its run early, knowing that no dot will start
// before `horizon`.
pub spec fn Tracking.is_kept_as(self, kept: Tracking, horizon: Int, rate: Rate) -> Bool {
  kept == self or (@run is some(run) and run.pulse.end < horizon and kept == @ended(rate))
}

// The pulse runs from the start of one of the dots to the end of one, and has their spans. It's as
// loud as one of them that lies within it, and no fainter than those two.
pub spec fn Pulse.is_made_of(self, dots: [MeteredDot]) -> Bool {
  (any each in dots {
    each.dot.start == @start and each.dot.span == @first and each.loudness <= @loudness
  })
    and (any each in dots {
      each.dot.end() == @end and each.dot.span == @last and each.loudness <= @loudness
    })
    and any each in dots {
      @start <= each.dot.start and each.dot.end() <= @end and each.loudness == @loudness
    }
}

pub proof fn pulses_are_made_of_dots(dots: [MeteredDot], rate: Rate, count: Int) {
  require 0 <= count <= dots.size

  spec tracking = tracked(dots, rate, count)
  claim every pulse in tracking.pulses { pulse.is_made_of(dots) }
  claim every pulse in tracking.ended(rate).pulses { pulse.is_made_of(dots) }
  claim if tracking.run is some(run) { run.pulse.is_made_of(dots) }

  if count > 0 { pulses_are_made_of_dots(dots, rate, count - 1) }
}

pub proof fn later_dots_change_nothing(
  dots: [MeteredDot],
  later: [MeteredDot],
  rate: Rate,
  count: Int,
) {
  require count <= dots.size
  claim tracked(dots + later, rate, count) == tracked(dots, rate, count)

  if count > 0 { later_dots_change_nothing(dots, later, rate, count - 1) }
}
