// Why a dot's start and span are unpacked as they were packed.
part of findings

spec fn end_of(dots: [Dot], from: Int) -> Int {
  if dots.last() is some(dot) { dot.end() } else { from }
}

// Each dot starts after the one before it, and the first at `from` or later.
spec fn follow(dots: [Dot], from: Int) -> Bool {
  every i, dot in dots { end_of(dots[..i], from) <= dot.start }
}

spec fn packed(dots: [Dot], from: Int) -> [u8] {
  dot = dots.first() else return []
  leb128.encoding(max(dot.start - from, 0))
    + leb128.encoding(dot.span)
    + packed(dots[1..], dot.end())
}

proof fn dot_is_packed_last(dots: [Dot], from: Int, dot: Dot) {
  require end_of(dots, from) <= dot.start
  claim packed(dots + [dot], from)
    == packed(dots, from)
      + leb128.encoding(dot.start - end_of(dots, from))
      + leb128.encoding(dot.span)

  if dots.first() is some(first) { dot_is_packed_last(dots[1..], first.end(), dot) }
}
