fn decoded(encoding: Encoding, channels: Channel, channel: Channel, bytes: [u8]) -> List<i16> {
  layout = Layout { rate: 384_000, encoding, channels }
  var sound = List.filled(2 * (bytes.size / layout.frame_size()), u8(0))
  _ = layout.decode(bytes, channel, edit sound)
  expect not layout.is_plain() or sound == bytes
  sound.load_le16s(sample => i16.wrap(sample))
}

test "16-bit samples come from the chosen channel" {
  bytes: List<u8> = [1, 0, 0xff, 0xff, 0, 0x80, 0xff, 0x7f]
  expect decoded(:int16, 1, 1, bytes) == [1, -1, -32_768, 32_767]
  expect decoded(:int16, 2, 1, bytes) == [1, -32_768]
  expect decoded(:int16, 2, 2, bytes) == [-1, 32_767]
}

test "wider integers keep their top 16 bits" {
  expect decoded(:int24, 2, 2, [9, 9, 9, 9, 2, 1, 9, 9, 9, 9, 0xff, 0xff]) == [258, -1]
  expect decoded(:int32, 1, 1, [9, 9, 2, 1, 9, 9, 0, 0x80]) == [258, -32_768]
}

test "floats are scaled and clipped, and what isn't a number is silence" {
  var bytes = List<u8>()
  for sample in [F32(0.5), -1.0, 7.0, -F32.infinity()] { bytes.put_le32(sample.bits()) }
  bytes.put_le32(0x7fc0_0000)
  expect decoded(:float32, 1, 1, bytes) == [16_384, -32_768, 32_767, -32_768, 0]
}
