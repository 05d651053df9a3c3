// Holds what's been found in a recording, in little memory, until it can be printed.
import leb128
import system
import ./analyzer { Analyzer }
import ./definition { Sound }
import ./dots { Dot }
import ./folding { Call, Tally, start_apart, tallies_of }
import ./frequency { Rate, Span }
import ./passes { Grouper, Limits, Member, Timing, members_of }
import ./report { Report, last_start, lines_of_calls, lines_of_dots, lines_of_passes }
import ./summary { Figures, Summary, figures_of_each }

part proofs/findings

// Lines are written once about this many bytes of them are ready.
const piece_size = 32 * 1024

const bytes_per_call = 88
const bytes_per_pass = 72

// What there's a line for.
pub table View | header: Str? {
  calls        | report.call_header
  dots         | report.dot_header
  passes       | report.pass_header
  noise_files  | none
}

pub type Findings {
  pub readonly name: Text,
  pub readonly report: Report,
  pub readonly view: View,
  calls: List<Call> = [],
  // This is all that the list of noise files keeps of the calls.
  pub readonly has_call: Bool = false,
  // The passes that are under way, and those that are complete.
  pub readonly grouper: Grouper,
  passes: List<Summary> = [],
  // Each dot's gap from the end of the one before, and its span, which are all that its line
  // needs. In a call that's two bytes.
  dots: List<u8> = [],
  // The ends of the latest dot that was gathered, and of the latest that was printed.
  gathered_until: Int = 0,
  printed_until: Int = 0,
  held_dots: ProofOnly<List<Dot>> = proof_only([]),
  printed_dots: ProofOnly<List<Dot>> = proof_only([]),
  printed_calls: ProofOnly<List<Tally>> = proof_only([]),
  printed_passes: ProofOnly<List<Figures>> = proof_only([]),
}
  claim @dots == packed(@held_dots, @printed_until)
  claim follow(@held_dots, @printed_until) and @gathered_until == end_of(@held_dots, @printed_until)
  claim @printed_until >= 0 and @report.previous_start == last_start(@printed_calls)
  claim @printed_until == end_of(@printed_dots, 0) and start_apart(@all_calls(), 1)
  claim (@view is :calls or @calls.is_empty()) and (@view is :dots or @held_dots.is_empty())
  claim @all_passes() == figures_of_each(@grouper.given)
    and (@view is :passes or @passes.is_empty())

// The dots, calls and passes that have been gathered, whether or not they've been printed yet.
pub spec fn Findings.all_dots(self) -> [Dot] { @printed_dots + @held_dots }

pub spec fn Findings.all_calls(self) -> [Tally] { @printed_calls + tallies_of(@calls) }

pub spec fn Findings.all_passes(self) -> [Figures] {
  @printed_passes + @passes.map(pass => pass.figures())
}

spec fn Findings.lines_of(self, dots: [Dot], calls: [Tally], passes: [Figures]) -> [u8] {
  match @view {
    :calls => lines_of_calls(@report.name_cell, @report.rate, calls)
    :dots => lines_of_dots(@report.name_cell, @report.rate, dots)
    :passes => lines_of_passes(@report.name_cell, @report.rate, passes)
    :noise_files => []
  }
}

pub spec fn Findings.lines(self) -> [u8] { @lines_of(@all_dots(), @all_calls(), @all_passes()) }

pub spec fn Findings.printed_lines(self) -> [u8] {
  @lines_of(@printed_dots, @printed_calls, @printed_passes)
}

// What follows its lines, if the recording turns out to be good.
pub spec fn Findings.listing(self) -> [u8] {
  if @view is :noise_files and not @has_call { line_of_name(@name) } else { [] }
}

// A name in the very bytes that it was given in, which needn't be UTF-8.
pub spec fn line_of_name(name: Str) -> [u8] { system.raw_name_bytes(name) + ['\n'] }

pub spec fn Findings.is_new(self) -> Bool {
  @all_dots() == []
    and @all_calls() == []
    and not @has_call
    and @printed_lines() == []
    and @grouper.taken == []
    and @grouper.horizon == 0
}

// What it shows is all that the definition finds in the sound.
pub spec fn Findings.are_of(self, sound: Sound) -> Bool {
  match @view {
    :calls => @all_calls() == sound.calls()
    :dots => @all_dots() == sound.dots()
    :passes => @all_passes() == figures_of_each(sound.passes(@grouper.limits))
    :noise_files => @has_call == (sound.calls() != [])
  }
}

// It has all that its view needs of what the analyzer has given, but for these last dots, and has
// ended no pass too soon.
pub spec fn Findings.has_all_but(self, dots: [Dot], analyzer: Analyzer) -> Bool {
  @report.rate == analyzer.sound().rate and match @view {
    :calls => @all_calls() == analyzer.reported()
    :dots => @all_dots() + dots == analyzer.all_dots()
    :passes => @grouper.taken == members_of(analyzer.reported(), @report.rate)
      and @grouper.horizon <= analyzer.horizon()
    :noise_files => @has_call == (analyzer.reported() != [])
  }
}

pub spec fn Findings.has_caught_up_with(self, analyzer: Analyzer) -> Bool {
  @has_all_but([], analyzer)
}

// It prints the same kind of line as it did, for the same recording.
pub spec fn Findings.is_like(self, was: Findings) -> Bool {
  @view == was.view
    and @name == was.name
    and @report.name_cell == was.report.name_cell
    and @report.rate == was.report.rate
    and @grouper.limits == was.grouper.limits
}

// It has gathered just what it had, and none of that is left to print.
pub spec fn Findings.has_printed_all_of(self, was: Findings) -> Bool {
  @is_like(was)
    and @all_calls() == was.all_calls()
    and @all_dots() == was.all_dots()
    and @all_passes() == was.all_passes()
    and @grouper == was.grouper
    and @has_call == was.has_call
    and @printed_lines() == @lines()
}

pub fn Findings.new(name: Str, rate: Rate, view: View, timing: Timing) -> Findings {
  claim result.name == name and result.view == view and result.report.rate == rate
  claim result.report.name_cell == report.cell_of(name) and result.is_new()
  claim result.grouper.limits == Limits(timing, rate)

  Findings { name, report: Report(name, rate), view, grouper: Grouper(Limits(timing, rate)) }
}

// About how many bytes are waiting to be printed.
pub fn Findings.size(self) -> Int {
  bytes_per_call * @calls.size + bytes_per_pass * @passes.size + @dots.size
}

// Takes what the latest block gave.
pub fn Findings.gather(edit self, edit analyzer: Analyzer) {
  proved require @has_all_but(analyzer.latest_dots(), analyzer)
  claim never panics
  claim analyzer.has_room() and analyzer.is_finished == (old analyzer).is_finished
  claim analyzer.sound() == (old analyzer).sound()
    and analyzer.is_listening() == (old analyzer).is_listening()
  claim @is_like(old self) and @printed_lines() == (old self).printed_lines()
  claim @has_caught_up_with(analyzer)
  claim if @view is :passes {
    @grouper.horizon == analyzer.horizon() and @grouper.is_up_to_date()
  }

  claim if analyzer.is_finished { @are_of(analyzer.sound()) }
  claim if analyzer.is_finished { analyzer.reported() == analyzer.sound().calls() }

  match @view {
    :calls => @gather_calls(edit analyzer)
    :dots => @gather_dots(edit analyzer)
    :passes => @gather_passes(edit analyzer)
    :noise_files => @gather_any_call(edit analyzer)
  }
}

fn Findings.gather_calls(edit self, edit analyzer: Analyzer) {
  proved require @view is :calls, @has_caught_up_with(analyzer)

  while analyzer.next_call() is some(call) {
    invariant @has_caught_up_with(analyzer)

    @calls.push(call)
  }
}

fn Findings.gather_dots(edit self, edit analyzer: Analyzer) {
  proved require @view is :dots, @has_all_but(analyzer.latest_dots(), analyzer)
  claim @all_dots() == (old self).all_dots() + (old analyzer).latest_dots()

  // The calls aren't shown, but have to be taken to make room.
  while analyzer.next_call() is not none {}

  for dot in analyzer.latest_dots() {
    invariant follow(@held_dots, @printed_until)
      and @gathered_until == end_of(@held_dots, @printed_until)

    prove @gathered_until == end_of(analyzer.all_dots()[..@all_dots().size], 0)
    leb128.put(edit @dots, u64(dot.start - @gathered_until))
    leb128.put(edit @dots, u64(dot.span))
    proof dot_is_packed_last(@held_dots, @printed_until, dot)
    @gathered_until = dot.end()
    @held_dots = proof_only(@held_dots + [dot])
  }
}

fn Findings.gather_passes(edit self, edit analyzer: Analyzer) {
  proved require @view is :passes, @has_caught_up_with(analyzer)

  while analyzer.next_call() is some(call) {
    invariant @has_caught_up_with(analyzer)
    invariant @grouper.given == old @grouper.given and @grouper.limits == old @grouper.limits

    @grouper.add(Member.of(call.pulse, @report.rate))
  }

  finished = @grouper.take_finished(analyzer.horizon())
  for i, pass in finished {
    invariant @all_passes() == figures_of_each(old @grouper.given + finished[..i])

    @passes.push(Summary.of(pass))
  }
}

fn Findings.gather_any_call(edit self, edit analyzer: Analyzer) {
  proved require @view is :noise_files, @has_caught_up_with(analyzer)

  while analyzer.next_call() is not none {
    invariant @has_caught_up_with(analyzer)

    @has_call = true
  }
}

// Room for lines, which each print reuses.
pub type LineBuffer { bytes: List<u8> = [] }
  claim @bytes.is_empty()

pub fn LineBuffer.new() -> LineBuffer { LineBuffer {} }

// Prints all that's waiting.
pub fn Findings.print(edit self, edit buffer: LineBuffer) {
  claim @has_printed_all_of(old self)
  claim never panics

  // It prints just the lines that were still owed.
  claim (old self).printed_lines() + written() == @printed_lines()

  edit lines = buffer.bytes
  match @view {
    :calls => @print_calls(edit lines)
    :dots => @print_dots(edit lines)
    :passes => @print_passes(edit lines)
    :noise_files => {}  // Its one line has to wait for `list_if_noise`.
  }

  if not lines.is_empty() { write(edit lines) }
}

// This and the next two may leave their last lines in `lines`, for `print` to write.
fn Findings.print_calls(edit self, edit lines: List<u8>) {
  proved require @view is :calls, lines.is_empty()
  claim @has_printed_all_of(old self) and (old self).printed_lines() + written() + lines == @lines()

  for i, call in @calls {
    invariant @is_like(old self) and @report.previous_start == last_start(@printed_calls)
    invariant @printed_calls == old @printed_calls + tallies_of(@calls[..i])
    invariant (old self).printed_lines() + written() + lines == @printed_lines()

    prove call.tally() == (old self).all_calls()[@printed_calls.size]
    prove @printed_calls == (old self).all_calls()[..@printed_calls.size]
    @report.add_call(edit lines, call)
    @printed_calls = proof_only(@printed_calls + [call.tally()])
    prove @printed_calls[..@printed_calls.size - 1] == old @printed_calls + tallies_of(@calls[..i])
    if lines.size >= piece_size { write(edit lines) }
  }

  @calls.clear()
}

fn Findings.print_dots(edit self, edit lines: List<u8>) {
  proved require @view is :dots, lines.is_empty()
  claim @has_printed_all_of(old self) and (old self).printed_lines() + written() + lines == @lines()

  var at = 0
  spec var count = 0
  while at < @dots.size {
    invariant @is_like(old self) and @report.previous_start == last_start(@printed_calls)
    invariant 0 <= count <= @held_dots.size
      and @printed_dots == old @printed_dots + @held_dots[..count]
    invariant @printed_until == end_of(@held_dots[..count], old @printed_until)
    invariant 0 <= at <= @dots.size and @dots[at..] == packed(@held_dots[count..], @printed_until)
    invariant (old self).printed_lines() + written() + lines == @printed_lines()

    (start, span) = unpack(@dots, edit at, @printed_until, proof_only(@held_dots[count..]))
    @printed_until = start + span
    @report.add_dot(edit lines, start, span)
    @printed_dots = proof_only(@printed_dots + [@held_dots[count]])
    spec count += 1
    if lines.size >= piece_size { write(edit lines) }
  }

  @dots.clear()
  @held_dots = proof_only([])
}

fn Findings.print_passes(edit self, edit lines: List<u8>) {
  proved require @view is :passes, lines.is_empty()
  claim @has_printed_all_of(old self) and (old self).printed_lines() + written() + lines == @lines()

  for i, pass in @passes {
    invariant @is_like(old self) and @report.previous_start == last_start(@printed_calls)
    invariant @printed_passes == old @printed_passes + @passes[..i].map(each => each.figures())
    invariant (old self).printed_lines() + written() + lines == @printed_lines()

    @report.add_pass(edit lines, pass)
    @printed_passes = proof_only(@printed_passes + [pass.figures()])
    if lines.size >= piece_size { write(edit lines) }
  }

  @passes.clear()
}

// Call this only once the whole recording has been read with no error, since the part that couldn't
// be read may hold a call.
pub fn Findings.list_if_noise(self) {
  claim written() == @listing()
  claim never panics

  if @view is :noise_files and not @has_call { Stdout.write(system.raw_name_bytes(@name) + ['\n']) }
}

// Reads the next dot's start and span, given the end of the one before. `held` are the dots from
// there on.
inline fn unpack(bytes: [u8], edit at: Int, from: Int, held: ProofOnly<List<Dot>>) -> (Size, Span) {
  proved require 0 <= at < bytes.size, bytes[at..] == packed(held, from)
  proved require held.size > 0, 0 <= from <= held[0].start
  claim result == (held[0].start, held[0].span)
    and 0 <= at <= bytes.size
    and bytes[at..] == packed(held[1..], held[0].end())
  claim never panics

  gap = leb128.read(bytes, edit at) else panic("a dot begins with a gap")
  span = leb128.read(bytes, edit at) else panic("a gap is followed by a span")
  (from + Int(gap), Int(span))
}

// All that a function has written to standard output.
pub spec fn written() -> [u8] { Stdout.write.calls.flat_map(call => call.args.data) }

fn write(edit lines: List<u8>) {
  claim lines.is_empty()

  Stdout.write(lines)
  lines.clear()
}
