// Why scanning a block's signs carries on the plain scan of the whole recording.
part of detector

proof fn later_sound_changes_nothing(
  samples: [i16],
  later: [i16],
  cutoff: Cutoff,
  threshold: Amplitude,
  count: Int,
) {
  require 0 <= count <= level_count_of(samples, cutoff)
  claim scanned(samples + later, cutoff, threshold, count)
    == scanned(samples, cutoff, threshold, count)

  if count > 0 {
    later_sound_changes_nothing(samples, later, cutoff, threshold, count - 1)
    high_pass.later_sound_changes_no_level(samples, later, cutoff, count - 1)
  }
}

spec fn scan_until(filter: Filter, count: Int) -> Scan {
  scanned(filter.heard, filter.cutoff, filter.threshold, count)
}

// `done` is how many levels came before the block.
proof fn signs_are_followed(filter: Filter, signs: Signs, done: Int, count: Int) {
  require 0 <= done, 0 <= count <= max_block, filter.block_start() == done, filter.has_signs(signs)

  spec before = scan_until(filter, done)
  spec after = scan_until(filter, done + min(count, filter.level_count()))
  claim after.is_armed == signs.is_armed_at(before.is_armed, count)
  claim after.times == before.times + signs.crossings(before.is_armed, count).map(at => done + at)
  claim every at in signs.crossings(before.is_armed, count) { at < filter.level_count() }

  if count > 0 { signs_are_followed(filter, signs, done, count - 1) }
}

proof fn quiet_levels_add_nothing(filter: Filter, done: Int, count: Int) {
  require 0 <= done, 0 <= count <= filter.level_count(), filter.block_start() == done
  require filter.is_quiet(), not scan_until(filter, done).is_armed
  claim scan_until(filter, done + count) == scan_until(filter, done)

  if count > 0 { quiet_levels_add_nothing(filter, done, count - 1) }
}
