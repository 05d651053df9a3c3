// The whole analysis, from samples to calls, a block at a time and in fixed buffers.
import ./crossings { max_block }
import ./detector { Detector }
import ./dots { Divider, Dot }
import ./folding { Call, Folder }
import ./frequency { Lowest, Rate }
import ./high_pass { Amplitude }
import ./kinship { EchoMicros, Windows }
import ./pulses { Tracker }

part proofs/analyzer

// A dot takes at least 16 samples, and the first may have begun in an earlier block.
const max_block_dots = max_block / 16 + 1

pub data Tuning { threshold: Amplitude, lowest: Lowest, echo_micros: EchoMicros }

pub fn Tuning.suits(self, rate: Rate) -> Bool { 2 * @lowest <= rate }

pub type Analyzer {
  detector: Detector,
  divider: Divider,
  tracker: Tracker,
  folder: Folder,
  // No more pulses will start before this time.
  horizon: Int = 0,
  dots: [Dot; max_block_dots] = [Dot { start: 0, span: 16 }; max_block_dots],
  dot_count: Size = 0,
} where dot_count <= max_block_dots
  claim @divider == @division().divider

// What the plain definitions make of all that's been heard.
pub spec fn Analyzer.division(self) -> dots.Division {
  dots.division_of(@detector.times(), @divider.longest_cycle)
}

pub fn Analyzer.new(rate: Rate, tuning: Tuning) -> Analyzer {
  require tuning.suits(rate)

  // A window of half the longest cycle passes a third of the lowest frequency, and all of its
  // double.
  longest_cycle = rate / tuning.lowest
  reach = max(longest_cycle / 4, 1)
  Analyzer {
    detector: Detector(reach, tuning.threshold),
    divider: Divider(longest_cycle),
    tracker: Tracker(rate),
    folder: Folder(Windows(tuning.echo_micros, rate)),
  }
}

// Analyzes the next 16-bit little-endian samples. Take every `next_call` before adding more, to
// leave room.
pub fn Analyzer.add_block(edit self, sound: [u8]) {
  require sound.size <= 2 * max_block, sound.size % 2 == 0
  claim @division().dots == (old self).division().dots + @latest_dots()
  claim never allocates
  claim never frees

  start = @detector.now
  @detector.add_block(sound)
  spec earlier = (old @detector).times()
  spec times = crossings.times_of(start, @detector.latest_offsets())
  proof block_can_be_divided(old @detector, @detector, times, @divider)
  proof dots.division_carries_on(earlier, times, @divider.longest_cycle, times.size)
  @dot_count = dots.divide(edit @divider, start, @detector.latest_offsets(), edit @dots)
  for dot in @dots[..@dot_count] {
    if @tracker.add(dot) is some(pulse) { @folder.add(pulse) }
  }

  @settle(@divider.horizon(@detector.now))
}

// Ends the recording, so that `next_call` gives up the calls that were still waiting.
pub fn Analyzer.finish(edit self) {
  claim never allocates
  claim never frees

  @dot_count = 0
  @settle(Int.max_value())
}

// Returns the next call that can gain no more harmonics or echoes.
pub fn Analyzer.next_call(edit self) -> Call? {
  claim never allocates
  claim never frees

  @folder.next_finished(@horizon)
}

// The dots that ended in the latest block, whether or not they belong to a call.
pub fn Analyzer.latest_dots(self) -> [Dot] { @dots[..@dot_count] }

fn Analyzer.settle(edit self, dot_horizon: Int) {
  while @tracker.next_finished(dot_horizon) is some(pulse) { @folder.add(pulse) }
  @horizon = @tracker.horizon(dot_horizon)
}
