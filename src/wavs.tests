// Makes the WAV files that the tests read.

pub const float_tag = 3
pub const extensible_tag = 0xfffe

// What a writer puts for a size that it doesn't know, or that's in an RF64 chunk.
pub const all_ones = 0xffff_ffff

pub data Format {
  rate: u32 = 192_000,
  channels: u16 = 1,
  bits: u16 = 16,
  tag: u16 = 1,
  extension: List<u8> = [],
}

// The extension gives its own size, the bits in use, the speakers and the real tag.
pub const extensible_stereo = Format {
  channels: 2,
  bits: 24,
  tag: extensible_tag,
  extension: concat([[u8(22), 0, 24, 0, 3, 0, 0, 0, 1, 0], [u8(0); 14]]),
}

pub fn Format.bytes(self) -> List<u8> {
  frame_size = @channels * @bits / 8
  concat([
    @tag.le_bytes(),
    @channels.le_bytes(),
    @rate.le_bytes(),
    (@rate * frame_size).le_bytes(),
    frame_size.le_bytes(),
    @bits.le_bytes(),
    @extension,
  ])
}

pub data Wav {
  format: Format = Format {},
  sound: List<u8> = [],
  // What the data chunk gives for its size, if that isn't the sound's.
  data_size: Int? = none,
  // The real size in an RF64 file. Any other has none.
  rf64_size: Int? = none,
  // What comes before the format chunk, and after the data chunk.
  before: List<u8> = [],
  after: List<u8> = [],
}

pub fn Wav.bytes(self) -> List<u8> {
  chunks =
    concat([@before, chunk("fmt ", @format.bytes()), chunk("data", @sound, @data_size), @after])
  real_size = @rf64_size else return riff(chunks)
  sizes = chunk("ds64", concat([[u8(0); 8], u64(real_size).le_bytes(), [u8(0); 12]]))
  chunk("RF64", concat(["WAVE", sizes, chunks]), all_ones)
}

// Where the samples begin.
pub fn Wav.header_size(self) -> Int { Wav { ..self, sound: [], after: [] }.bytes().size }

pub fn chunk(id: Str, body: [u8], size: Int? = none) -> List<u8> {
  concat([id, u32(size else body.size).le_bytes(), body, List.filled(body.size % 2, u8(0))])
}

// A file of just these chunks, which may lack one that a WAV needs.
pub fn riff(chunks: [u8]) -> List<u8> { chunk("RIFF", concat(["WAVE", chunks])) }

// A file of floats, which are given by their bits.
pub fn Wav.of_floats(bits: [u32], rate: u32 = 192_000, channels: u16 = 1) -> Wav {
  Wav {
    format: Format { rate, channels, bits: 32, tag: float_tag },
    sound: bits.flat_map(sample => copy sample.le_bytes()[..]),
  }
}

// 24-bit stereo frames, from two channels of raw sound.
pub fn stereo_frames(first: [u8], second: [u8]) -> List<u8> {
  var frames = List<u8>()
  for at in 0..first.size by 2 {
    frames.extend([0, first[at], first[at + 1], 0, second[at], second[at + 1]])
  }

  frames
}
