// Picks one channel's samples out of the bytes of a recording.
must not panic

import ./frequency { Rate }
import ./high_pass { samples_of }

// How a sample is stored. All are little-endian.
pub table Encoding | size: Width {
  int16            | 2
  int24            | 3
  int32            | 4
  float32          | 4
}

type Width = Int where 2 <= it <= 4

// A number of channels, or one of them counted from 1.
pub type Channel = Int where 1 <= it <= 65_535

pub data Layout { rate: Rate, encoding: Encoding, channels: Channel }

// The bytes of one sample from every channel.
pub fn Layout.frame_size(self) -> Int { @encoding.size * @channels }

// True if the frames are already what `decode` would write. Nearly every bat recorder's are.
pub fn Layout.is_plain(self) -> Bool { @encoding is :int16 and @channels == 1 }

// A channel's sample in the frame that begins at `at`.
spec fn Layout.sample(self, frames: [u8], at: Int, channel: Channel) -> i16 {
  end = at + channel * @encoding.size
  if not (@encoding.size <= end <= frames.size) { return 0 }
  match @encoding {
    :int16 | :int24 | :int32 => i16.wrap(frames.load_le16(end - 2))
    :float32 => from_float(F32.from_bits(frames.load_le32(end - 4)))
  }
}

// A channel's samples in all the whole frames.
pub spec fn Layout.samples(self, frames: [u8], channel: Channel) -> [i16] {
  range_list(0, frames.size / @frame_size()).map(i => @sample(frames, i * @frame_size(), channel))
}

// The channel's sample in the frame that begins at `at` is neither NaN nor infinite.
spec fn Layout.is_number(self, frames: [u8], at: Int, channel: Channel) -> Bool {
  end = at + channel * @encoding.size
  if @encoding is not :float32 or not (4 <= end <= frames.size) { return true }
  F32.from_bits(frames.load_le32(end - 4)).is_finite()
}

pub spec fn Layout.are_numbers(self, frames: [u8], channel: Channel) -> Bool {
  every i in 0..frames.size / @frame_size() { @is_number(frames, i * @frame_size(), channel) }
}

// It doesn't matter which frames are decoded together.
pub proof fn samples_join(layout: Layout, frames: [u8], later: [u8], channel: Channel) {
  require channel <= layout.channels
  require frames.size % layout.frame_size() == 0, later.size % layout.frame_size() == 0
  claim (frames + later).size % layout.frame_size() == 0
  claim layout.samples(frames + later, channel)
    == layout.samples(frames, channel) + layout.samples(later, channel)
  claim layout.are_numbers(frames + later, channel)
    == (layout.are_numbers(frames, channel) and layout.are_numbers(later, channel))

  size = layout.frame_size()
  (count, later_count) = (frames.size / size, later.size / size)
  prove every i in 0..count + later_count {
    layout.sample(frames + later, i * size, channel)
      == if i < count {
        layout.sample(frames, i * size, channel)
      } else {
        layout.sample(later, (i - count) * size, channel)
      }
  }

  prove every i in 0..later_count {
    layout.is_number(frames + later, (count + i) * size, channel)
      == layout.is_number(later, i * size, channel)
  }
}

// Fills `sound` with a 16-bit little-endian sample from each frame. Wider samples are scaled down.
// Returns false if any was NaN or infinite.
pub simd fn Layout.decode(self, frames: [u8], channel: Channel, edit sound: [u8]) -> Bool {
  require channel <= @channels, sound.size / 2 * @frame_size() == frames.size
  claim samples_of(sound) == @samples(frames, channel) and result == @are_numbers(frames, channel)
  claim never allocates
  claim never frees

  stride = @frame_size()
  channel_end = channel * @encoding.size
  var are_numbers = true
  for i in 0..sound.size / 2 {
    invariant are_numbers == every j in 0..i { @is_number(frames, j * stride, channel) }
    invariant every j in 0..i {
      i16.wrap(sound.load_le16(2 * j)) == @sample(frames, j * stride, channel)
    }

    end = i * stride + channel_end
    sample = match @encoding {
      :int16 | :int24 | :int32 => frames.load_le16(end - 2)
      :float32 => {
        float = F32.from_bits(frames.load_le32(end - 4))
        if not float.is_finite() { are_numbers = false }
        u16.wrap(from_float(float))
      }
    }

    sound.store_le16(2 * i, sample)
  }

  are_numbers
}

// A float may go past full scale, and is clipped there.
fn from_float(sample: F32) -> i16 {
  if sample.is_nan() { return 0 }
  i16((F64(sample) * 32_768.0).to_int_clamped(-32_768, 32_767))
}
