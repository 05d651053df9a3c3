// Why the filter's blocks give the levels of the whole recording.
part of high_pass

// The samples in use fill the window of this level, which is counted from the first in the margin.
spec fn Filter.has_window(self, at: Int) -> Bool { 0 <= at < @filled - 2 * @weights.size }

// The first `count` are right, from the first in the margin on, as far as the samples go.
spec fn Filter.has_levels(self, levels: [Level; levels_room], count: Int) -> Bool {
  every at in 0..min(count, levels_room) {
    if @has_window(at) { levels[at] == @level_at(at - margin) }
  }
}

// The masks of the first `batches` are right for each of the block's levels.
spec fn Filter.has_compared(self, signs: Signs, batches: Int) -> Bool {
  every at in 0..min(64 * batches, @level_count()) {
    signs.is_arming(at) == @is_arming_at(at) and signs.is_negative(at) == (@level_at(at) < 0)
  }
}

proof fn level_is_bounded(filter: Filter, at: Int, distance: Int) {
  require filter.has_window(at + margin), 0 <= distance <= filter.weights.size
  claim level_within(filter.heard, filter.cutoff, filter.block_start() + at, distance).abs()
    <= 2 * filter.weights[..distance].sum(weight => Int(weight).abs())
      * (filter.highest - filter.lowest)

  if distance > 0 {
    level_is_bounded(filter, at, distance - 1)
    (center, weight) = (at + filter.delay(), filter.weights[distance - 1])
    difference = 2 * Int(filter.samples[center])
      - filter.samples[center - distance]
      - filter.samples[center + distance]
    prove (weight * difference).abs() <= 2 * Int(weight).abs() * (filter.highest - filter.lowest)
  }
}

// Once a level has waited long enough, it's settled, and so is whether it arms the scan.
pub proof fn later_sound_changes_no_level(samples: [i16], later: [i16], cutoff: Cutoff, time: Int) {
  require samples.size > 0, time + delay_of(cutoff) < samples.size
  claim level(samples + later, cutoff, time) == level(samples, cutoff, time)
  claim every threshold: Amplitude {
    is_arming(samples + later, cutoff, threshold, time)
      == is_arming(samples, cutoff, threshold, time)
  }

  prove every near in time - margin..time + margin {
    level(samples + later, cutoff, near) == level(samples, cutoff, near)
  }
}
