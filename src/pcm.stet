// Picks one channel's samples out of the bytes of a recording.
must not panic

import ./frequency { Rate }

// How a sample is stored. All are little-endian.
pub table Encoding | size: Width {
  int16            | 2
  int24            | 3
  int32            | 4
  float32          | 4
}

type Width = Int where 2 <= it <= 4

// A number of channels, or one of them counted from 1.
pub type Channel = Int where 1 <= it <= 65_535

pub data Layout { rate: Rate, encoding: Encoding, channels: Channel }

// The bytes of one sample from every channel.
pub fn Layout.frame_size(self) -> Int { @encoding.size * @channels }

// Fills `samples` from as many frames. Wider samples are scaled to 16 bits.
pub simd fn Layout.decode(self, bytes: [u8], channel: Channel, edit samples: [i16]) {
  require channel <= @channels, samples.size * @frame_size() == bytes.size
  claim never allocates
  claim never frees

  // Nearly every bat recorder writes this, and a fixed stride lets it be vectorized.
  if @encoding is :int16 and @channels == 1 {
    for i in 0..samples.size { samples[i] = i16.wrap(bytes.load_le16(2 * i)) }
    return
  }

  stride = @frame_size()
  channel_end = channel * @encoding.size
  for i in 0..samples.size {
    end = i * stride + channel_end
    samples[i] = match @encoding {
      :int16 | :int24 | :int32 => i16.wrap(bytes.load_le16(end - 2))
      :float32 => from_float(F32.from_bits(bytes.load_le32(end - 4)))
    }
  }
}

// A float may go past full scale. Clipping it moves no crossing.
fn from_float(sample: F32) -> i16 {
  if sample.is_nan() { return 0 }
  i16((F64(sample) * 32_768.0).to_int_clamped(-32_768, 32_767))
}
