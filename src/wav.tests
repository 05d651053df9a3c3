test "metadata is told from sound, however it's cut up" {
  notes = concat(["guan", u32(3).le_bytes(), "odd", [u8(0)], "LIST", u32(2).le_bytes(), "ab"])
  piece_size = each(1..=9)
  for size in 0..=notes.size {
    var watch = ChunkWatch()
    for piece in notes[..size].chunks(piece_size) { watch.add(piece) }
    expect watch.saw_only_metadata() == (size is 11 | 12 | 22)
  }
}
