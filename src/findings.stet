// Holds what's been found in a recording, in little memory, until it can be printed.
import leb128
import system
import ./analyzer { Analyzer }
import ./definition { Sound }
import ./dots { Dot }
import ./folding { Call, Tally, start_apart, tallies_of }
import ./frequency { Rate }
import ./passes { Grouper, Limits, Member, Timing, members_of }
import ./report { Report, last_start, lines_of_calls, lines_of_dots, lines_of_passes }
import ./summary { Figures, Summary, figures_of_each }

part proofs/findings

// Lines are written once about this many bytes of them are ready.
const piece_size = 32 * 1024

const bytes_per_call = 88
const bytes_per_pass = 72

// What there's a line for.
pub table View | header: Str? {
  calls        | report.call_header
  dots         | report.dot_header
  passes       | report.pass_header
  noise_files  | none
}

pub type Findings {
  pub readonly name: Text,
  pub readonly report: Report,
  pub readonly view: View,
  calls: List<Call> = [],
  // This is all that the list of noise files keeps of the calls.
  pub readonly has_call: Bool = false,
  // The passes that are under way, and those that are complete.
  pub readonly grouper: Grouper,
  passes: List<Summary> = [],
  // Each dot's gap from the end of the one before, doubled and plus one if it wavers, and its span.
  // In a call that's two bytes.
  dots: List<u8> = [],
  // The ends of the latest dot that was gathered, and of the latest that was printed.
  gathered_until: Int = 0,
  printed_until: Int = 0,
  held_dots: ProofOnly<List<Dot>> = proof_only([]),
  printed_dots: ProofOnly<List<Dot>> = proof_only([]),
  printed_calls: ProofOnly<List<Tally>> = proof_only([]),
  printed_passes: ProofOnly<List<Figures>> = proof_only([]),
}
  claim @dots == packed(@held_dots, @printed_until)
  claim follow(@held_dots, @printed_until) and @gathered_until == end_of(@held_dots, @printed_until)
  claim @printed_until >= 0 and @report.previous_start == last_start(@printed_calls)
  claim @printed_until == end_of(@printed_dots, 0) and start_apart(@all_calls(), 1)
  claim (@view is :calls or @calls.is_empty()) and (@view is :dots or @held_dots.is_empty())
  claim @all_passes() == figures_of_each(@grouper.given)
    and (@view is :passes or @passes.is_empty())

// The dots, calls and passes that have been gathered, whether or not they've been printed yet.
pub spec fn Findings.all_dots(self) -> [Dot] { @printed_dots + @held_dots }

pub spec fn Findings.all_calls(self) -> [Tally] { @printed_calls + tallies_of(@calls) }

pub spec fn Findings.all_passes(self) -> [Figures] {
  @printed_passes + @passes.map(pass => pass.figures())
}

spec fn Findings.lines_of(self, dots: [Dot], calls: [Tally], passes: [Figures]) -> [u8] {
  match @view {
    :calls => lines_of_calls(@report.name_cell, @report.rate, calls)
    :dots => lines_of_dots(@report.name_cell, @report.rate, dots)
    :passes => lines_of_passes(@report.name_cell, @report.rate, passes)
    :noise_files => []
  }
}

pub spec fn Findings.lines(self) -> [u8] { @lines_of(@all_dots(), @all_calls(), @all_passes()) }

pub spec fn Findings.printed_lines(self) -> [u8] {
  @lines_of(@printed_dots, @printed_calls, @printed_passes)
}

// What follows its lines, if the recording turns out to be good.
pub spec fn Findings.listing(self) -> [u8] {
  if @view is :noise_files and not @has_call { line_of_name(@name) } else { [] }
}

// A name in the very bytes that it was given in, which needn't be UTF-8.
pub spec fn line_of_name(name: Str) -> [u8] { system.raw_name_bytes(name) + ['\n'] }

pub spec fn Findings.is_new(self) -> Bool {
  @all_dots() == []
    and @all_calls() == []
    and not @has_call
    and @printed_lines() == []
    and @grouper.taken == []
    and @grouper.horizon == 0
}

// What it shows is all that the definition finds in the sound.
pub spec fn Findings.are_of(self, sound: Sound) -> Bool {
  match @view {
    :calls => @all_calls() == sound.calls()
    :dots => @all_dots() == sound.dots()
    :passes => @all_passes() == figures_of_each(sound.passes(@grouper.limits))
    :noise_files => @has_call == (sound.calls() != [])
  }
}

// Unless it shows dots, it has taken every call that the analyzer has reported, and has ended no
// pass too soon.
pub spec fn Findings.has_calls_of(self, analyzer: Analyzer) -> Bool {
  match @view {
    :calls => @all_calls() == analyzer.reported()
    :dots => true
    :passes => @grouper.taken == members_of(analyzer.reported(), @report.rate)
      and @grouper.horizon <= analyzer.horizon()
    :noise_files => @has_call == (analyzer.reported() != [])
  }
}

// It has taken all that the analyzer has given so far.
pub spec fn Findings.has_caught_up_with(self, analyzer: Analyzer) -> Bool {
  @report.rate == analyzer.sound().rate
    and @has_calls_of(analyzer)
    and if @view is :dots { @all_dots() == analyzer.sound().dots() }
}

// It prints the same kind of line as it did, for the same recording.
pub spec fn Findings.is_like(self, was: Findings) -> Bool {
  @view == was.view
    and @name == was.name
    and @report.name_cell == was.report.name_cell
    and @report.rate == was.report.rate
    and @grouper.limits == was.grouper.limits
}

pub fn Findings.new(name: Str, rate: Rate, view: View, timing: Timing) -> Findings {
  claim result.name == name and result.view == view and result.report.rate == rate
  claim result.report.name_cell == report.cell_of(name) and result.is_new()
  claim result.grouper.limits == Limits(timing, rate)

  Findings { name, report: Report(name, rate), view, grouper: Grouper(Limits(timing, rate)) }
}

// About how many bytes are waiting to be printed.
pub fn Findings.size(self) -> Int {
  bytes_per_call * @calls.size + bytes_per_pass * @passes.size + @dots.size
}

// Takes what the latest block gave. The calls are taken even if they aren't shown, to make room.
pub fn Findings.gather(edit self, edit analyzer: Analyzer) {
  proved require @has_calls_of(analyzer), @report.rate == analyzer.sound().rate
  proved require if @view is :dots {
    @all_dots() + analyzer.latest_dots() == analyzer.sound().dots()
  }

  claim never panics
  claim analyzer.has_room() and analyzer.is_finished() == (old analyzer).is_finished()
  claim analyzer.sound() == (old analyzer).sound()
  claim @is_like(old self) and @printed_lines() == (old self).printed_lines()
  claim if @view is :dots {
    @all_dots() == (old self).all_dots() + (old analyzer).latest_dots()
  }

  claim @has_calls_of(analyzer)
  claim if @view is :passes {
    @grouper.horizon == analyzer.horizon() and @grouper.is_up_to_date()
  }

  claim if @view is :passes and analyzer.is_finished() { @are_of(analyzer.sound()) }
  claim if analyzer.is_finished() { analyzer.reported() == analyzer.sound().calls() }

  while analyzer.next_call() is some(call) {
    invariant @has_calls_of(analyzer) and (@view is :calls or @calls.is_empty())
    invariant @grouper.given == old @grouper.given and @grouper.limits == old @grouper.limits

    match @view {
      :calls => @calls.push(call)
      :dots => {}
      :passes => @grouper.add(Member.of(call.pulse, @report.rate))
      :noise_files => @has_call = true
    }
  }

  if @view is :passes {
    finished = @grouper.take_finished(analyzer.horizon())
    for i, pass in finished {
      invariant @all_passes() == figures_of_each(old @grouper.given + finished[..i])

      @passes.push(Summary.of(pass))
    }
  }

  if @view is not :dots { return }
  for dot in analyzer.latest_dots() {
    invariant follow(@held_dots, @printed_until)
      and @gathered_until == end_of(@held_dots, @printed_until)

    prove @gathered_until == end_of(analyzer.sound().dots()[..@all_dots().size], 0)
    leb128.put(edit @dots, 2 * u64(dot.start - @gathered_until) + u64(Int(dot.wavers)))
    leb128.put(edit @dots, u64(dot.span))
    proof dot_is_packed_last(@held_dots, @printed_until, dot)
    @gathered_until = dot.end()
    @held_dots = proof_only(@held_dots + [dot])
  }
}

// Room for lines, which each print reuses.
pub type LineBuffer { bytes: List<u8> = [] }
  claim @bytes.is_empty()

pub fn LineBuffer.new() -> LineBuffer { LineBuffer {} }

// Prints all that's waiting.
pub fn Findings.print(edit self, edit buffer: LineBuffer) {
  claim @is_like(old self) and @has_call == old @has_call
  claim never panics
  claim @all_dots() == (old self).all_dots() and @all_calls() == (old self).all_calls()
  claim @all_passes() == (old self).all_passes() and @grouper == old @grouper

  // It prints just the lines that were still owed.
  claim @printed_lines() == @lines()
  claim (old self).printed_lines() + written() == @printed_lines()

  if @view is :passes { return @print_passes(edit buffer) }

  edit lines = buffer.bytes
  for i, call in @calls {
    invariant @is_like(old self) and @report.previous_start == last_start(@printed_calls)
    invariant @printed_calls == old @printed_calls + tallies_of(@calls[..i])
    invariant (old self).printed_lines() + written() + lines == @printed_lines()

    prove call.tally() == (old self).all_calls()[@printed_calls.size]
    prove @printed_calls == (old self).all_calls()[..@printed_calls.size]
    @report.add_call(edit lines, call)
    @printed_calls = proof_only(@printed_calls + [call.tally()])
    prove @printed_calls[..@printed_calls.size - 1] == old @printed_calls + tallies_of(@calls[..i])
    if lines.size >= piece_size { write(edit lines) }
  }

  var at = 0
  spec var count = 0
  while at < @dots.size {
    invariant @is_like(old self) and @report.previous_start == last_start(@printed_calls)
    invariant 0 <= count <= @held_dots.size
      and @printed_dots == old @printed_dots + @held_dots[..count]
    invariant @printed_until == end_of(@held_dots[..count], old @printed_until)
    invariant 0 <= at <= @dots.size and @dots[at..] == packed(@held_dots[count..], @printed_until)
    invariant (old self).printed_lines() + written() + lines == @printed_lines()

    dot = unpack(@dots, edit at, @printed_until, proof_only(@held_dots[count..]))
    @printed_until = dot.end()
    @report.add_dot(edit lines, dot)
    @printed_dots = proof_only(@printed_dots + [dot])
    spec count += 1
    if lines.size >= piece_size { write(edit lines) }
  }

  if not lines.is_empty() { write(edit lines) }
  prove lines.is_empty()
  @calls.clear()
  @dots.clear()
  @held_dots = proof_only([])
}

fn Findings.print_passes(edit self, edit buffer: LineBuffer) {
  proved require @view is :passes
  claim @is_like(old self) and @grouper == old @grouper
  claim never panics
  claim @all_dots() == (old self).all_dots() and @all_calls() == (old self).all_calls()
  claim @all_passes() == (old self).all_passes() and @printed_lines() == @lines()
  claim (old self).printed_lines() + written() == @printed_lines()

  edit lines = buffer.bytes
  for i, pass in @passes {
    invariant @is_like(old self) and @report.previous_start == last_start(@printed_calls)
    invariant @printed_passes == old @printed_passes + @passes[..i].map(each => each.figures())
    invariant (old self).printed_lines() + written() + lines == @printed_lines()

    @report.add_pass(edit lines, pass)
    @printed_passes = proof_only(@printed_passes + [pass.figures()])
    if lines.size >= piece_size { write(edit lines) }
  }

  if not lines.is_empty() { write(edit lines) }
  @passes.clear()
}

// Call this only once the whole recording has been read with no error, since the part that couldn't
// be read may hold a call.
pub fn Findings.list_if_noise(self) {
  claim written() == @listing()
  claim never panics

  if @view is :noise_files and not @has_call { Stdout.write(system.raw_name_bytes(@name) + ['\n']) }
}

// Reads the next dot, given the end of the one before. `held` are the dots from there on.
inline fn unpack(bytes: [u8], edit at: Int, from: Int, held: ProofOnly<List<Dot>>) -> Dot {
  proved require 0 <= at < bytes.size, bytes[at..] == packed(held, from)
  proved require held.size > 0, 0 <= from <= held[0].start
  claim result == held[0]
    and 0 <= at <= bytes.size
    and bytes[at..] == packed(held[1..], result.end())
  claim never panics

  gap = leb128.read(bytes, edit at) else panic("a dot begins with a gap")
  span = leb128.read(bytes, edit at) else panic("a gap is followed by a span")
  Dot { start: from + Int(gap / 2), span: Int(span), wavers: gap % 2 == 1 }
}

// All that a function has written to standard output.
pub spec fn written() -> [u8] { Stdout.write.calls.flat_map(call => call.args.data) }

fn write(edit lines: List<u8>) {
  claim lines.is_empty()

  Stdout.write(lines)
  lines.clear()
}
