// Holds what's been found in a recording, in little memory, until it can be printed.
import leb128
import ./analyzer { Analyzer }
import ./dots { Dot }
import ./folding { Call }
import ./frequency { Rate }
import ./report { Report }

// Lines are written once about this many bytes of them are ready.
const piece_size = 32 * 1024

const bytes_per_call = 64

pub type Findings {
  report: Report,
  shows_dots: Bool,
  calls: List<Call> = [],
  // Each dot's gap from the end of the one before, and its span. In a call that's two bytes.
  dots: List<u8> = [],
  // The ends of the latest dot that was gathered, and of the latest that was printed.
  gathered_until: Int = 0,
  printed_until: Int = 0,
}

pub fn Findings.new(name: Str, rate: Rate, shows_dots: Bool) -> Findings {
  Findings { report: Report(name, rate), shows_dots }
}

// About how many bytes are waiting to be printed.
pub fn Findings.size(self) -> Int { bytes_per_call * @calls.size + @dots.size }

// Takes what the latest block gave. The calls are taken even if they aren't shown, to make room.
pub fn Findings.gather(edit self, edit analyzer: Analyzer) {
  claim analyzer.has_room() and analyzer.is_finished() == (old analyzer).is_finished()

  while analyzer.next_call() is some(call) {
    invariant analyzer.is_finished() == (old analyzer).is_finished()

    if not @shows_dots { @calls.push(call) }
  }

  if not @shows_dots { return }
  for dot in analyzer.latest_dots() {
    leb128.put(edit @dots, u64(dot.start - @gathered_until))
    leb128.put(edit @dots, u64(dot.span))
    @gathered_until = dot.end()
  }
}

// Prints all that's waiting. `lines` is a buffer to reuse, which is left empty.
pub fn Findings.print(edit self, edit lines: List<u8>) {
  for call in @calls {
    @report.add_call(edit lines, call)
    if lines.size >= piece_size { write(edit lines) }
  }

  var at = 0
  while leb128.read(@dots, edit at) is some(gap) {
    span = leb128.read(@dots, edit at) else panic("a gap is followed by a span")
    dot = Dot { start: @printed_until + Int(gap), span: Int(span) }
    @printed_until = dot.end()
    @report.add_dot(edit lines, dot)
    if lines.size >= piece_size { write(edit lines) }
  }

  if not lines.is_empty() { write(edit lines) }
  @calls.clear()
  @dots.clear()
}

fn write(edit lines: List<u8>) {
  Stdout.write(lines)
  lines.clear()
}
