// Reads what comes before and after a WAV file's samples, in order, so that it can come down a
// pipe.
must not panic

import io
import ./frequency { Rate }
import ./pcm { Channel, Encoding, Layout }

const integer_tag = 1
const float_tag = 3
const extensible_tag = 0xfffe

// An extensible format chunk is the longest, and has its real tag in the last of these bytes.
const format_bytes_needed = 26

pub table Problem  | message: Str {
  not_wav          | "this isn't a WAV file (for bare samples, use --raw)"
  bad_header       | "the WAV header is damaged"
  unknown_encoding | "the samples aren't 16, 24 or 32-bit integers, or 32-bit floats"
  bad_rate         | "the sample rate isn't from 8000 to 8000000 Hz"
  runs_on          | "there's more after the samples that the WAV header counts, and it wasn't analyzed"
}

pub data Header { layout: Layout, extent: Extent }

// How far a recording's samples go. Unless they're counted, it's to the end of the input.
pub type Extent =
  | counted(Size)        // This many bytes of them are still to come.
  | unknown(ChunkWatch)  // The header has a placeholder, so what follows may be only metadata.
  | zero                 // The header counts none, as a recorder that lost power leaves it.
  | raw                  // There's no header.

pub fn Extent.bytes_left(self) -> Size? {
  if self is :counted(left) { left } else { none }
}

// Moves past some bytes that were read as samples.
pub fn Extent.pass(edit self, bytes: [u8]) {
  proved require if self is :counted(left) { bytes.size <= left }

  match edit self {
    :counted(left) => left -= bytes.size
    :unknown(watch) => watch.add(bytes)
    :zero | :raw => {}
  }
}

table encoding_of(tag: u16, bits: u16) -> Encoding? {
  wav.integer_tag | 16 => :int16
  wav.integer_tag | 24 => :int24
  wav.integer_tag | 32 => :int32
  wav.float_tag   | 32 => :float32
  _               | _  => none
}

fn parse_format(chunk: [u8], true_rate: Rate?) -> Layout {
  if chunk.size < 16 { fail Problem.bad_header }

  var tag = chunk.load_le16(0)
  if tag == extensible_tag { tag = chunk.le16(24) else fail Problem.bad_header }
  layout = Layout {
    encoding: encoding_of(tag, chunk.load_le16(14)) else fail Problem.unknown_encoding,
    channels: Channel.of(chunk.load_le16(2)) else fail Problem.bad_header,
    rate: true_rate else Rate.of(chunk.load_le32(4)) else fail Problem.bad_rate,
  }

  if layout.frame_size() != chunk.load_le16(12) { fail Problem.bad_header }
  layout
}

// A program that writes to a pipe can't know the size, and puts a number near 2 or 4 GB. RF64 puts
// all ones, and has the real size in a chunk of its own.
fn is_placeholder(data_size: u32, may_be_feed: Bool) -> Bool {
  is_near_limit = 0x7fff_0000 <= data_size <= 0x8000_ffff or data_size >= 0xffff_0000
  data_size == 0xffff_ffff or (may_be_feed and is_near_limit)
}

// RF64's size only counts if the data chunk has no real one.
fn extent_of(data_size: u32, rf64_size: Size?, may_be_feed: Bool) -> Extent {
  uncounted: Extent = if data_size == 0 {
    :zero
  } else if is_placeholder(data_size, may_be_feed) {
    :unknown(ChunkWatch())
  } else {
    return :counted(Int(data_size))
  }

  if rf64_size is some(size) { :counted(size) } else { uncounted }
}

fn parse_rf64_size(chunk: [u8]) -> Size? {
  data_size = chunk.le64(8) else fail Problem.bad_header
  if data_size == 0 { return none }
  Size.of(data_size) else fail Problem.bad_header
}

// Returns the next `size` bytes, or as many as there are, without moving past them.
fn peek(edit input: io.Reader, size: Size) -> List<u8> {
  _ = input.fill(size)
  input.buffered().first_items(size)
}

// Fails with `problem` if the input ends first.
fn pass_over(edit input: io.Reader, size: Int, problem: Problem = :bad_header) {
  offset = input.position().checked_add(size) else fail problem
  if not input.seek(Size.of(offset) else fail problem) { fail problem }
}

fn is_riff(start: [u8]) -> Bool { start.starts_with("RIFF") or start.starts_with("RF64") }

// Leaves `input` at the first sample. `true_rate` overrides the header's.
pub fn read_header(edit input: io.Reader, true_rate: Rate?) -> Header {
  claim input.name == old input.name and input.end == old input.end

  start = peek(edit input, 12)
  if not is_riff(start) or start.slice(8, 12) != "WAVE".bytes { fail Problem.not_wav }

  // A feed that was saved to a file may have outgrown the size that it began with.
  riff_size = start.le32(4) else fail Problem.not_wav
  may_be_feed = if input.size() is some(file_size) { file_size > 8 + Int(riff_size) } else { true }

  pass_over(edit input, 12)
  var layout: Layout? = none, rf64_size: Size? = none
  loop {
    chunk_header = peek(edit input, 8)
    size = chunk_header.le32(4) else fail Problem.bad_header
    is_format = chunk_header.starts_with("fmt ")
    is_rf64_sizes = chunk_header.starts_with("ds64")
    is_data = chunk_header.starts_with("data")
    pass_over(edit input, 8)

    if is_data {
      return Header {
        layout: layout else fail Problem.bad_header,
        extent: extent_of(size, rf64_size, may_be_feed),
      }
    }

    if is_format {
      layout = parse_format(peek(edit input, min(Int(size), format_bytes_needed)), true_rate)
    }

    if is_rf64_sizes {
      rf64_size = parse_rf64_size(peek(edit input, min(Int(size), 16)))
    }

    pass_over(edit input, Int(size).round_up(2))
  }
}

// Reads from the last sample to the end of the input, and fails if there may be sound in that. Only
// whole chunks of metadata may follow, and zeros, which pad a chunk or fill out a file.
pub fn read_trailer(edit input: io.Reader) {
  while input.fill(1) > 0 {
    zeros = input.buffered().find_where(byte => byte != 0) else input.buffered().size
    if zeros > 0 {
      input.skip(zeros)
      continue
    }

    chunk_header = peek(edit input, 8)
    size = chunk_header.le32(4) else fail Problem.runs_on
    if not is_metadata(chunk_header[..4]) { fail Problem.runs_on }
    pass_over(edit input, 8 + Int(size), :runs_on)
  }
}

// Watches what's read as samples for want of a size. There may have been none, and then they are
// really the chunks that follow.
pub type ChunkWatch {
  has_chunk: Bool = false,
  has_sound: Bool = false,
  // The part of a chunk's header that has come, and how much of the last one's body is still to.
  header: [u8; 8] = [0; 8],
  filled: Size = 0,
  body_left: Size = 0,
} where filled < 8

fn ChunkWatch.new() -> ChunkWatch { ChunkWatch {} }

fn ChunkWatch.add(edit self, bytes: [u8]) {
  var rest = bytes
  while not @has_sound {
    skipped = min(@body_left, rest.size)
    @body_left -= skipped
    byte = rest.get(skipped) else return
    rest = rest[skipped + 1..]
    if byte == 0 and @has_chunk and @filled == 0 { continue }

    @header[@filled] = byte
    @filled = (@filled + 1) % 8
    if @filled == 0 {
      if is_metadata(@header[..4]) { @has_chunk = true } else { @has_sound = true }
      @body_left = @header.load_le32(4)
    }
  }
}

// True if it has seen only whole chunks of metadata, and the zeros after them.
pub fn ChunkWatch.saw_only_metadata(self) -> Bool {
  @has_chunk and not @has_sound and @filled == 0 and @body_left == 0
}

fn is_metadata(id: [u8]) -> Bool {
  id.all(byte => byte is ' '..='~') and not (is_riff(id) or id.starts_with("data"))
}
