// Reads a recording, from a file or a live feed, as blocks of samples.
import io
import ./crossings { max_block }
import ./frequency { Rate }
import ./pcm { Channel, Layout }
import ./wav

pub table Damage | message: Str {
  cut_short      | "the recording is cut short"
}

pub program_only unique type Recording {
  input: io.Reader,
  pub readonly layout: Layout,
  // The bytes of samples that are still to come, if the header said.
  remaining: Size? = none,
}

// Bare 16-bit samples of one channel.
pub fn Recording.raw(take input: io.Reader, rate: Rate) -> Recording {
  Recording { input, layout: Layout { rate, encoding: :int16, channels: 1 } }
}

// `true_rate` overrides the header's, which is lower in a time-expanded recording.
pub fn Recording.wav(take input: io.Reader, true_rate: Rate?) -> Recording {
  header = wav.read_header(edit input, true_rate)
  Recording { input, layout: header.layout, remaining: header.data_size }
}

// Passes a channel to `handle` as blocks of 16-bit little-endian samples. It passes on whatever has
// arrived and doesn't wait for a full block, so that a live feed's calls aren't held up.
pub fn Recording.each_block<E>(edit self, channel: Channel, handle: fn([u8]) fails E) {
  frame_size = @layout.frame_size()
  var decoded = [u8(0); 2 * max_block]
  while @remaining != 0 {
    buffered = @input.fill(frame_size)
    if buffered == 0 and @remaining is none { return }
    available = min(buffered, @remaining else buffered)
    if available < frame_size { fail Damage.cut_short }

    count = min(available / frame_size, max_block)
    frames = @input.buffered()[..count * frame_size]
    if not @layout.is_plain() { @layout.decode(frames, channel, edit decoded[..2 * count]) }
    handle(if @layout.is_plain() { frames } else { decoded[..2 * count] })
    @input.skip(count * frame_size)
    if @remaining is some(left) { @remaining = left - count * frame_size }
  }
}
