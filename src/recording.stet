// Reads a recording, from a file or a live feed, as blocks of samples.
import io
import ./crossings { max_block }
import ./frequency { Rate }
import ./pcm { Channel, Layout }
import ./wav

pub table Damage | message: Str {
  cut_short      | "the recording is cut short"
}

pub program_only unique type Recording {
  input: io.Reader,
  pub readonly layout: Layout,
  // The bytes of samples that are still to come, if the header said.
  remaining: Size? = none,
}

// Bare 16-bit samples of one channel.
pub fn Recording.raw(take input: io.Reader, rate: Rate) -> Recording {
  Recording { input, layout: Layout { rate, encoding: :int16, channels: 1 } }
}

// `true_rate` overrides the header's, which is lower in a time-expanded recording.
pub fn Recording.wav(take input: io.Reader, true_rate: Rate?) -> Recording {
  header = wav.read_header(edit input, true_rate)
  Recording { input, layout: header.layout, remaining: header.data_size }
}

// Reads samples into `block`, and returns how many, or none at the end. It returns whatever has
// arrived and doesn't wait for a full block, so that a live feed's calls aren't held up.
pub fn Recording.read_block(edit self, channel: Channel, edit block: [i16; max_block]) -> Size? {
  frame_size = @layout.frame_size()
  if @remaining == 0 { return none }
  buffered = @input.fill(frame_size)
  if buffered == 0 and @remaining is none { return none }
  available = min(buffered, @remaining else buffered)
  if available < frame_size { fail Damage.cut_short }

  count = min(available / frame_size, max_block)
  @layout.decode(@input.buffered()[..count * frame_size], channel, edit block[..count])
  @input.skip(count * frame_size)
  if @remaining is some(left) { @remaining = left - count * frame_size }
  count
}
