// Finds a recording's crossings a block at a time, by filtering it and then scanning it.
import ./crossings { Offset, Signs, max_block, offsets_room }
import ./cutoff { Cutoff }
import ./high_pass {
  Amplitude, Filter, Loudness, is_arming, level, level_count_of, loudness_at, samples_of,
}

part proofs/detector

pub spec data Scan { is_armed: Bool, times: List<Int> }

// The definition of a recording's crossings, as far as its first `count` levels. It goes a sample
// at a time, in exact numbers, and knows nothing of blocks.
pub spec fn scanned(samples: [i16], cutoff: Cutoff, threshold: Amplitude, count: Int) -> Scan {
  claim every time in result.times { 0 <= time < count - Int(result.is_armed) }
  claim every i in 1..result.times.size { result.times[i - 1] + 2 <= result.times[i] }

  if count <= 0 { return Scan { is_armed: false, times: [] } }
  before = scanned(samples, cutoff, threshold, count - 1)
  if is_arming(samples, cutoff, threshold, count - 1) {
    Scan { ..before, is_armed: true }
  } else if before.is_armed and level(samples, cutoff, count - 1) >= 0 {
    Scan { is_armed: false, times: before.times + [count - 1] }
  } else {
    before
  }
}

pub spec fn scan_of(samples: [i16], cutoff: Cutoff, threshold: Amplitude) -> Scan {
  scanned(samples, cutoff, threshold, level_count_of(samples, cutoff))
}

pub type Detector {
  pub readonly filter: Filter,
  is_armed: Bool = false,
  // The time of the next level to be scanned.
  pub readonly now: Size = 0,
  signs: Signs = Signs {},
  loudness: [Loudness; max_block] = [0; max_block],
  offsets: [Offset; offsets_room] = [0; offsets_room],
  count: Size = 0,
} where count <= max_block / 2
  claim @now == level_count_of(@filter.heard, @filter.cutoff)
  claim @is_armed == scan_of(@filter.heard, @filter.cutoff, @filter.threshold).is_armed

pub fn Detector.new(cutoff: Cutoff, threshold: Amplitude) -> Detector {
  claim result.filter.heard == [] and result.times() == []
  claim result.filter.cutoff == cutoff and result.filter.threshold == threshold

  Detector { filter: Filter(cutoff, threshold) }
}

// The times of the crossings that the definition finds in all that's been heard.
pub spec fn Detector.times(self) -> [Int] {
  scan_of(@filter.heard, @filter.cutoff, @filter.threshold).times
}

// The latest block's crossings, counted from what `now` was before it.
pub fn Detector.latest_offsets(self) -> [Offset] { @offsets[..@count] }

pub spec fn Detector.block_start(self) -> Int { @now - @filter.level_count() }

// The loudness of the latest block's levels, if `has_loudness`.
pub fn Detector.latest_loudness(self) -> [Loudness] { @loudness[..@filter.level_count()] }

pub spec fn Detector.has_loudness(self) -> Bool {
  every at, loudness in @latest_loudness() {
    loudness == loudness_at(@filter.heard, @filter.cutoff, @block_start() + at)
  }
}

// Finds the crossings in the next 16-bit little-endian samples. A block that's too quiet to have
// any is only filtered if it `needs_loudness`.
pub fn Detector.add_block(edit self, sound: [u8], needs_loudness: Bool) {
  require sound.size <= 2 * max_block, sound.size % 2 == 0
  claim @filter.heard == old @filter.heard + samples_of(sound)
  claim @filter.cutoff == old @filter.cutoff and @filter.threshold == old @filter.threshold

  // The crossings that it finds are just those that the definition adds for these samples.
  claim @times() == (old self).times() + crossings.times_of(old @now, @latest_offsets())
  claim old @now <= @now and every offset in @latest_offsets() { old @now + offset < @now }
  claim @block_start() == old @now
  claim if needs_loudness or @latest_offsets().size > 0 { @has_loudness() }
  claim never panics except [clock_runs_out]

  spec done = level_count_of(@filter.heard, @filter.cutoff)
  @filter.load(sound)
  proof later_sound_changes_nothing(
    old @filter.heard,
    samples_of(sound),
    @filter.cutoff,
    @filter.threshold,
    done,
  )
  @count = 0
  if needs_loudness or @is_armed or not @filter.is_quiet() {
    @filter.compare(edit @signs, edit @loudness)
    proof signs_are_followed(@filter, @signs, done, max_block)
    @count = crossings.scan(@signs, edit @is_armed, edit @offsets)
    prove crossings.times_of(@now, @offsets[..@count])
      == @signs.crossings(old @is_armed, max_block).map(at => @now + at)
  } else {
    proof quiet_levels_add_nothing(@filter, done, @filter.level_count())
  }

  @now = Size.of(@now + @filter.level_count()) else clock_runs_out()
}

pub fn clock_runs_out() -> never { panic("a recording is under 285 years long") }
