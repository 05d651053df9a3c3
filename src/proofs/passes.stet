// Why it doesn't matter when passes are asked for, and no call is lost.
part of passes

// Passes that a call is too late for are left as they are.
proof fn closed_passes_stay(
  given: [List<Member>],
  waiting: [List<Member>],
  call: Member,
  limits: Limits,
) {
  require every pass in given { not is_in_time(pass, call.start, limits) }
  claim joined(given + waiting, call, limits) == given + joined(waiting, call, limits)

  choice_is_shifted(given, waiting, waiting.size, call, limits)
}

proof fn choice_is_shifted(
  given: [List<Member>],
  waiting: [List<Member>],
  count: Int,
  call: Member,
  limits: Limits,
) {
  require 0 <= count <= waiting.size
  require every pass in given { not is_in_time(pass, call.start, limits) }
  claim chosen(given + waiting, given.size + count, call, limits)
    == if chosen(waiting, count, call, limits) is some(at) { given.size + at } else { none }

  if count > 0 { choice_is_shifted(given, waiting, count - 1, call, limits) }
}

proof fn call_is_joined_once(passes: [List<Member>], added: Member, limits: Limits, call: Member) {
  claim joined(passes, added, limits).sum(pass => pass.count(each => each == call))
    == passes.sum(pass => pass.count(each => each == call)) + Int(added == call)
}
