// The whole analysis, from samples to calls, a block at a time and in fixed buffers.
import ./calls { CallFinder }
import ./crossings { max_block }
import ./detector { Detector }
import ./dots { Divider, Dot }
import ./folding { Call }
import ./frequency { Lowest, Rate }
import ./high_pass { Amplitude }
import ./kinship { EchoMicros }

part proofs/analyzer

// A dot takes at least 16 samples, and the first may have begun in an earlier block.
const max_block_dots = max_block / 16 + 1

pub data Tuning { threshold: Amplitude, lowest: Lowest, echo_micros: EchoMicros }

pub fn Tuning.suits(self, rate: Rate) -> Bool { 2 * @lowest <= rate }

pub type Analyzer {
  detector: Detector,
  divider: Divider,
  finder: CallFinder,
  dots: [Dot; max_block_dots] = [Dot { start: 0, span: 16 }; max_block_dots],
  dot_count: Size = 0,
} where dot_count <= max_block_dots
  claim @divider == @division().divider and @finder.dots == @division().dots
  claim @is_finished() or @finder.tracker.dots_from <= @divider.horizon(@detector.now)

// There's room for all the calls that a block could add.
pub spec fn Analyzer.has_room(self) -> Bool { @finder.folder.size <= calls.max_left_waiting }

pub spec fn Analyzer.is_finished(self) -> Bool { @finder.tracker.dots_from == Int.max_value() }

// What the plain definitions make of all that's been heard.
pub spec fn Analyzer.division(self) -> dots.Division {
  dots.division_of(@detector.times(), @divider.longest_cycle)
}

pub fn Analyzer.new(rate: Rate, tuning: Tuning) -> Analyzer {
  require tuning.suits(rate)
  claim result.has_room() and not result.is_finished()

  // A window of half the longest cycle passes a third of the lowest frequency, and all of its
  // double.
  longest_cycle = rate / tuning.lowest
  reach = max(longest_cycle / 4, 1)
  Analyzer {
    detector: Detector(reach, tuning.threshold),
    divider: Divider(longest_cycle),
    finder: CallFinder(rate, tuning.echo_micros),
  }
}

// Analyzes the next 16-bit little-endian samples. Take every `next_call` before adding more, to
// leave room.
pub fn Analyzer.add_block(edit self, sound: [u8]) {
  require sound.size <= 2 * max_block, sound.size % 2 == 0
  proved require @has_room() and not @is_finished()
  claim not @is_finished()
  claim @division().dots == (old self).division().dots + @latest_dots()
  claim never panics except [detector.clock_runs_out]
  claim never allocates
  claim never frees

  start = @detector.now
  @detector.add_block(sound)
  spec earlier = (old @detector).times()
  spec times = crossings.times_of(start, @detector.latest_offsets())
  proof block_can_be_divided(old @detector, @detector, times, @divider)
  proof dots.division_carries_on(earlier, times, @divider.longest_cycle, times.size)
  @dot_count = dots.divide(edit @divider, start, @detector.latest_offsets(), edit @dots)
  proof dots.horizon_is_kept(old @divider, times, times.size, start, @detector.now)
  @finder.add(@dots[..@dot_count], @divider.horizon(@detector.now))
}

// Ends the recording, so that `next_call` gives up the calls that were still waiting.
pub fn Analyzer.finish(edit self) {
  proved require @has_room()
  claim @is_finished()
  claim never panics
  claim never allocates
  claim never frees

  @dot_count = 0
  @finder.add([], Int.max_value())
}

// Returns the next call that can gain no more harmonics or echoes.
pub fn Analyzer.next_call(edit self) -> Call? {
  claim @is_finished() == (old self).is_finished()
  claim if result is none { @has_room() }
  claim never panics
  claim never allocates
  claim never frees

  @finder.next_call()
}

// The dots that ended in the latest block, whether or not they belong to a call.
pub fn Analyzer.latest_dots(self) -> [Dot] { @dots[..@dot_count] }
