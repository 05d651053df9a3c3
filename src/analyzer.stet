// The whole analysis, from samples to calls, a block at a time and in fixed buffers.
import ./calls { CallFinder }
import ./crossings { max_block }
import ./cutoff { Cutoff }
import ./definition { Sound }
import ./detector { Detector }
import ./dots { Divider, Dot }
import ./folding { Call, Tally }
import ./frequency { Lowest, Rate, Span, cycles_per_dot }
import ./high_pass { Amplitude, samples_of }
import ./kinship { EchoMicros, Windows }
import ./meter { Meter, MeteredDot, metered }

part proofs/analyzer

// A dot takes at least 16 samples, and the first may have begun in an earlier block.
const max_block_dots = max_block / 16 + 1

const unused_dot = Dot { start: 0, span: 16 }

pub data Tuning { threshold: Amplitude, lowest: Lowest, echo_micros: EchoMicros }

pub fn Tuning.suits(self, rate: Rate) -> Bool { 2 * @lowest <= rate }

// Any longer span measures below the lowest frequency.
pub fn Tuning.longest_span(self, rate: Rate) -> Span {
  require @suits(rate)

  cycles_per_dot * rate / @lowest
}

pub fn Tuning.cutoff(self, rate: Rate) -> Cutoff {
  require @suits(rate)

  Cutoff { rate, lowest: @lowest }
}

pub type Analyzer {
  detector: Detector,
  divider: Divider,
  meter: Meter,
  finder: CallFinder,
  dots: [Dot; max_block_dots] = [unused_dot; max_block_dots],
  metered_dots: [MeteredDot; max_block_dots] =
    [MeteredDot { dot: unused_dot, loudness: 0 }; max_block_dots],
  dot_count: Size = 0,
  // How many times the recording's last sample has been repeated, to get it through the filter.
  tail_size: Size = 0,
  pub readonly is_finished: Bool = false,
  tuning: ProofOnly<Tuning>,
} where dot_count <= max_block_dots
  claim @divider == @division().divider
  claim @finder.dots == metered(@division().dots, @detector.filter.heard, @detector.filter.cutoff)
  claim @is_finished == (@finder.tracker.dots_from == Int.max_value())
  claim @is_finished or @finder.tracker.dots_from <= @divider.horizon(@detector.now)
  claim dots.are_between(@division().dots, 0, @finder.tracker.dots_from)
  claim if @divider.last_crossing is some(last) { last <= @detector.now }
  claim @meter.starts == @divider.starts(@detector.now)
  claim @meter.has_heard(@detector.filter.heard, @detector.filter.cutoff)
  claim @tuning.suits(@finder.tracker.rate)
  claim @detector.filter.cutoff == @tuning.cutoff(@finder.tracker.rate)
  claim @detector.filter.threshold == @tuning.threshold
  claim @divider.longest_span == @tuning.longest_span(@finder.tracker.rate)
  claim @finder.folder.windows == Windows(@tuning.echo_micros, @finder.tracker.rate)
  claim @tail_size <= @detector.filter.delay() and has_tail(@detector.filter.heard, @tail_size)
  claim if @is_finished { @detector.filter.heard == @sound().heard() }

// All the blocks so far, joined up.
pub spec fn Analyzer.sound(self) -> Sound {
  heard = @detector.filter.heard
  Sound {
    samples: heard[..max(heard.size - @tail_size, 0)],
    rate: @finder.tracker.rate,
    tuning: @tuning,
  }
}

// The dots that `latest_dots` has had.
pub spec fn Analyzer.all_dots(self) -> [Dot] { @division().dots }

// The calls that `next_call` has returned.
pub spec fn Analyzer.reported(self) -> [Tally] { @finder.folder.reported }

// There's room for all the calls that a block could add.
pub spec fn Analyzer.has_room(self) -> Bool { @finder.folder.size <= calls.max_left_waiting }

// It hasn't begun to wind down.
pub spec fn Analyzer.is_listening(self) -> Bool { @tail_size == 0 and not @is_finished }

spec fn Analyzer.division(self) -> dots.Division {
  dots.division_of(@detector.times(), @divider.longest_span)
}

pub fn Analyzer.new(rate: Rate, tuning: Tuning) -> Analyzer {
  require tuning.suits(rate)
  claim result.has_room() and result.is_listening() and result.horizon() == 0
  claim result.sound() == Sound { samples: [], rate, tuning } and result.reported() == []

  Analyzer {
    detector: Detector(tuning.cutoff(rate), tuning.threshold),
    divider: Divider(tuning.longest_span(rate)),
    meter: Meter(),
    finder: CallFinder(rate, tuning.echo_micros),
    tuning: proof_only(tuning),
  }
}

// Analyzes the next 16-bit little-endian samples. Take every `next_call` before adding more, to
// leave room.
pub fn Analyzer.add_block(edit self, sound: [u8]) {
  require sound.size <= 2 * max_block, sound.size % 2 == 0
  proved require @has_room() and @is_listening()
  claim @is_listening()
  claim @sound()
    == Sound { ..(old self).sound(), samples: (old self).sound().samples + samples_of(sound) }
  claim @all_dots() == (old self).all_dots() + @latest_dots()
  claim @reported() == (old self).reported() and @horizon() >= (old self).horizon()
  claim never panics except [detector.clock_runs_out]
  claim never allocates
  claim never frees

  @hear(sound)
}

// Ends the recording, which may take several blocks. Call it until it returns false, and each time
// that it returns true, take its dots and calls as after `add_block`.
pub fn Analyzer.wind_down(edit self) -> Bool {
  proved require @has_room()
  claim result != (old self).is_finished and (result or self == old self)
  claim if result { @all_dots() == (old self).all_dots() + @latest_dots() }
  claim if @is_finished { @all_dots() == @sound().dots() }
  claim @sound() == (old self).sound() and @reported() == (old self).reported()
  claim @horizon() >= (old self).horizon()
  claim never panics except [detector.clock_runs_out]
  claim never allocates
  claim never frees

  if @is_finished { return false }

  count = min(@detector.filter.delay() - @tail_size, max_block)
  if count > 0 and @detector.filter.latest() is some(last) {
    var block = [u8(0); 2 * max_block]
    for i in 0..count {
      invariant every j in 0..i { i16.wrap(block.load_le16(2 * j)) == last }

      block.store_le16(2 * i, u16.wrap(last))
    }

    @hear(block[..2 * count])
    @tail_size += count
  } else {
    @release_calls()
  }

  true
}

// Has `next_call` give up the calls that were still waiting for more sound.
fn Analyzer.release_calls(edit self) {
  proved require @has_room(), @detector.filter.heard == @sound().heard()
  claim @is_finished and @latest_dots() == []
  claim never panics

  @dot_count = 0
  @is_finished = true
  @finder.add([], Int.max_value())
}

// Passes a block of the recording, or of its tail, through every stage.
fn Analyzer.hear(edit self, sound: [u8]) {
  require sound.size <= 2 * max_block, sound.size % 2 == 0
  proved require @has_room() and not @is_finished
  proved require @tail_size == 0
    or every sample in samples_of(sound) { sample == @detector.filter.heard.last() }
  claim not @is_finished
  claim @detector.filter.heard == old @detector.filter.heard + samples_of(sound)
  claim @all_dots() == (old self).all_dots() + @latest_dots()
  claim @reported() == (old self).reported() and @horizon() >= (old self).horizon()
  claim never panics except [detector.clock_runs_out]

  start = @detector.now
  @detector.add_block(sound, @meter.starts.are_under_way())
  spec earlier = (old @detector).times()
  spec times = crossings.times_of(start, @detector.latest_offsets())
  proof block_can_be_divided(old @detector, @detector, times, @divider)
  proof dots.division_carries_on(earlier, times, @divider.longest_span, times.size)
  @dot_count = dots.divide(edit @divider, start, @detector.latest_offsets(), edit @dots)
  proof dots.horizon_is_kept(old @divider, times, times.size, start, @detector.now)
  proof dots.starts_are_kept(old @divider, times, times.size, start, @detector.now)
  proof meter.later_sound_changes_nothing(
    @meter,
    (old self).division().dots,
    (old @detector).filter.heard,
    samples_of(sound),
    @detector.filter.cutoff,
  )
  @meter.add_block(
    @detector,
    @dots[..@dot_count],
    @divider.starts(@detector.now),
    edit @metered_dots[..@dot_count],
  )
  @finder.add(@metered_dots[..@dot_count], @divider.horizon(@detector.now))
}

// Returns the next call that can gain no more harmonics or echoes.
pub fn Analyzer.next_call(edit self) -> Call? {
  claim @is_finished == (old self).is_finished
  claim @sound() == (old self).sound() and @latest_dots() == (old self).latest_dots()
  claim @reported()
    == (old self).reported() + if result is some(call) { [call.tally()] } else { [] }
  claim if result is none { @has_room() }

  // The horizon never passes a call that's still to come.
  claim @horizon() >= (old self).horizon()
  claim if result is some(call) { call.pulse.start == (old self).horizon() }
  claim if result is none and @is_finished { @horizon() == Int.max_value() }

  // Each starts after those before it, so none comes twice.
  claim folding.start_apart(@reported(), 1)

  // In the end it has returned just the calls of the whole sound, however that was cut up.
  claim if result is none and @is_finished { @reported() == @sound().calls() }
  claim never panics
  claim never allocates
  claim never frees

  @finder.next_call()
}

// The earliest that a call still to come from `next_call` can start. It moves on in silence too.
pub fn Analyzer.horizon(self) -> Int { @finder.call_horizon() }

// The dots that ended in the latest block, whether or not they belong to a call.
pub fn Analyzer.latest_dots(self) -> [Dot] { @dots[..@dot_count] }
