// Reads a recording, from a file or a live feed, as blocks of samples.
import io
import system
import ./crossings { max_block }
import ./frequency { Rate }
import ./high_pass { samples_of }
import ./pcm { Channel, Layout }
import ./wav { Extent }

pub table Damage | message: Str {
  cut_short      | "the recording is cut short"
  no_samples     | "the recording has no samples"
  counts_none    | "the WAV header counts no samples"
  not_a_number   | "a sample is not a number"
}

// The one error that a recording gets when its samples run out, which is the first that fits. It
// `is_whole` if it ends between frames, with nothing that was counted still to come. If none fits,
// `Recording.close` may yet find one.
table damage_at_end(
  extent: Extent,
  is_whole: Bool,
  has_samples: Bool,
  has_non_number: Bool,
) -> Damage? {
  _     | true  | false | _    => :no_samples
  :zero | _     | _     | _    => :counts_none
  _     | false | _     | _    => :cut_short
  _     | _     | _     | true => :not_a_number
  _     | _     | _     | _    => none
}

pub program_only unique type Recording {
  input: io.Reader,
  pub readonly layout: Layout,
  extent: Extent,
  // The frames in the latest block, which stay in the input's buffer until the next is asked for.
  count: Size = 0,
  decoded: [u8; 2 * max_block] = [0; 2 * max_block],
  has_samples: Bool = false,
  has_non_number: Bool = false,
  // Where the samples begin in the input, and how many bytes of them the header promised.
  pub readonly start: ProofOnly<Int>,
  pub readonly data_size: ProofOnly<Size?>,
  // The bytes of all the blocks so far.
  pub readonly passed: ProofOnly<List<u8>> = proof_only([]),
} where count <= max_block
  claim @input.end == system.no_limit and @count * @layout.frame_size() <= @input.buffered().size
  claim @start >= 0 and @input.position() + @count * @layout.frame_size() == @start + @passed.size
  claim @passed.size % @layout.frame_size() == 0 and @has_samples == (@passed.size > 0)
  claim @has_samples or not @has_non_number
  claim if @data_size is some(size) {
    @extent is :counted(left) and @passed.size + left == size
  } else {
    @extent is not :counted(_)
  }

pub spec fn Recording.name(self) -> Str { @input.name }

pub spec fn Recording.counts_none(self) -> Bool { @extent is :zero }

pub spec fn Recording.samples(self, channel: Channel) -> [i16] { @layout.samples(@passed, channel) }

// It's the same recording, though more of it may have been read.
pub spec fn Recording.is_like(self, was: Recording) -> Bool {
  @name() == was.name()
    and @layout == was.layout
    and @counts_none() == was.counts_none()
    and @start == was.start
    and @data_size == was.data_size
}

// The blocks so far are the input's bytes from `start` on, with none skipped or repeated.
pub spec fn Recording.has_come_from(self, contents: [u8]) -> Bool {
  @passed.is_empty() or appears_at(contents, @passed, @start)
}

// It knows whether the channel's samples so far are all numbers.
pub spec fn Recording.has_checked(self, channel: Channel) -> Bool {
  @has_non_number != @layout.are_numbers(@passed, channel)
}

// The bytes of samples in an input: as many as the header promised, or else all that there are.
pub spec fn Recording.data_in(self, contents: [u8]) -> [u8] {
  rest = contents[min(@start, contents.size)..]
  if @data_size is some(size) { rest[..min(size, rest.size)] } else { rest }
}

// The input isn't cut short of what the header promised, or in the middle of a frame.
pub spec fn Recording.is_whole_in(self, contents: [u8]) -> Bool {
  size = @data_in(contents).size
  size % @layout.frame_size() == 0 and if @data_size is some(promised) { size == promised }
}

// The recorder worked: the input is whole, it has samples and doesn't say that it has none, and the
// channel's are all numbers.
pub spec fn Recording.is_good_in(self, contents: [u8], channel: Channel) -> Bool {
  @is_whole_in(contents)
    and not @data_in(contents).is_empty()
    and not @counts_none()
    and @layout.are_numbers(@data_in(contents), channel)
}

// The input really has this damage. A sample that isn't a number didn't stop the rest being read.
pub spec fn Recording.shows(self, damage: Damage, contents: [u8], channel: Channel) -> Bool {
  match damage {
    :cut_short => not @is_whole_in(contents)
    :no_samples => @is_whole_in(contents) and @data_in(contents).is_empty()
    :counts_none => @counts_none() and @data_in(contents).size - @passed.size < @layout.frame_size()
    :not_a_number => @passed == @data_in(contents) and not @layout.are_numbers(@passed, channel)
  }
}

fn Recording.new(take input: io.Reader, layout: Layout, extent: Extent) -> Recording {
  proved require input.end == system.no_limit

  spec start = input.position()
  Recording {
    input,
    layout,
    extent,
    start: proof_only(start),
    data_size: proof_only(extent.bytes_left()),
  }
}

// Bare 16-bit samples of one channel.
pub fn Recording.raw(take input: io.Reader, rate: Rate) -> Recording {
  proved require input.end == system.no_limit
  claim result.name() == input.name and result.passed == []
  claim result.start == input.position() and result.data_size is none
  claim result.layout.is_plain() and result.layout.rate == rate

  layout = Layout { rate, encoding: :int16, channels: 1 }
  Recording(input, layout, :raw)
}

// `true_rate` overrides the header's, which is lower in a time-expanded recording.
pub fn Recording.wav(take input: io.Reader, true_rate: Rate?) -> Recording {
  proved require input.end == system.no_limit
  claim if succeeds { result.name() == old input.name and result.passed == [] }

  header = wav.read_header(edit input, true_rate)
  Recording(input, header.layout, header.extent)
}

// The latest block, as 16-bit little-endian samples.
pub fn Recording.block(self) -> [u8] {
  claim result.size <= 2 * max_block and result.size % 2 == 0

  if @layout.is_plain() { @input.buffered()[..2 * @count] } else { @decoded[..2 * @count] }
}

// Moves on to a channel's next block, or returns false at the end. It takes whatever has arrived
// and doesn't wait for a full block, so that a live feed's calls aren't held up.
pub fn Recording.advance(edit self, channel: Channel) -> Bool {
  require channel <= @layout.channels
  proved require @has_checked(channel)
  claim @is_like(old self) and @has_checked(channel)
  claim if succeeds and result {
    @samples(channel) == (old self).samples(channel) + samples_of(@block())
  } else {
    @passed == old @passed
  }

  claim never uses files except [files.read]
  claim every contents: List<u8> {
    if io.holds(@name(), contents) and (old self).has_come_from(contents) {
      @has_come_from(contents)
        and if succeeds and not result {
          @is_good_in(contents, channel) and @passed == @data_in(contents)
        }
    }
  }

  claim every contents: List<u8> {
    if fails Damage(damage) and io.holds(@name(), contents) and @has_come_from(contents) {
      @shows(damage, contents, channel)
    }
  }

  frame_size = @layout.frame_size()
  @input.skip(replace(edit @count, 0) * frame_size)

  // Once all that was counted has come, a pipe that stays open mustn't hold up the last calls.
  left = @extent.bytes_left()
  buffered = if left == 0 { 0 } else { @input.fill(frame_size) }
  available = min(buffered, left else buffered)
  if available < frame_size {
    is_whole = (left else available) == 0
    damage = damage_at_end(@extent, is_whole, @has_samples, @has_non_number) else return false
    fail damage
  }

  @count = min(available / frame_size, max_block)
  frames = @input.buffered()[..@count * frame_size]
  @extent.pass(frames)
  proof pcm.samples_join(@layout, @passed, frames, channel)
  @passed = proof_only(@passed + frames)
  @has_samples = true
  prove if @layout.is_plain() { samples_of(frames) == @layout.samples(frames, channel) }
  if not @layout.is_plain() {
    are_numbers = @layout.decode(frames, channel, edit @decoded[..2 * @count])
    if not are_numbers { @has_non_number = true }
  }

  true
}

// Call this once `advance` has returned false. It fails if there's more sound than the header
// counted, or if all that was taken for sound was metadata.
pub fn Recording.close(take self) {
  var input = take @input
  match @extent {
    :counted(_) => wav.read_trailer(edit input)
    :unknown(watch) => if watch.saw_only_metadata() { fail Damage.no_samples }
    :zero | :raw => {}
  }
}
