// Why the digits that are packed into a word are the ones that spell the number.
part of report

spec fn three_digits(n: Int) -> [u8] {
  require 0 <= n < 1_000

  [u8(48 + n / 100), u8(48 + n / 10 % 10), u8(48 + n % 10)]
}

// The word's bytes, lowest first, are the number's three digits.
spec fn holds_digits(word: u64, n: Int) -> Bool {
  0 <= n < 1_000 and word == 48 + n / 100 + 256 * (48 + n / 10 % 10) + 65_536 * (48 + n % 10)
}

spec fn bytes_of(word: u64) -> [u8] {
  [
    u8.wrap(word),
    u8.wrap(word >> 8),
    u8.wrap(word >> 16),
    u8.wrap(word >> 24),
    u8.wrap(word >> 32),
    u8.wrap(word >> 40),
    u8.wrap(word >> 48),
    u8.wrap(word >> 56),
  ]
}

proof fn word_has_digits(word: u64, n: Int) {
  require holds_digits(word, n)
  claim word < 1 << 24
    and [u8.wrap(word), u8.wrap(word >> 8), u8.wrap(word >> 16)] == three_digits(n)
}

proof fn small_number_is_spelled(n: Int) {
  require 0 <= n < 1_000
  claim zero_padded(n, 3) == three_digits(n)
  claim decimal(n) == three_digits(n)[Int(n < 100) + Int(n < 10)..]
}

proof fn large_number_is_spelled(n: Int) {
  require n >= 1_000
  claim decimal(n) == decimal(n / 1_000) + three_digits(n % 1_000)
}

proof fn millionths_are_spelled(n: Int) {
  require 0 <= n < 1_000_000
  claim zero_padded(n, 6) == three_digits(n / 1_000) + three_digits(n % 1_000)

  if n >= 1_000 { large_number_is_spelled(n) }
}

proof fn time_is_packed(micros: Int, high: u64, low: u64) {
  require 0 <= micros < 1_000_000,
    holds_digits(high, micros / 1_000),
    holds_digits(low, micros % 1_000)
  claim high < 1 << 24 and low < 1 << 24
  claim bytes_of(high | low <<% 24 | u64(',') << 48)[..7] == zero_padded(micros, 6) + [',']

  millionths_are_spelled(micros)
}

proof fn number_is_packed(whole: Int, fraction: Int, high: u64, low: u64) {
  require 0 <= whole, holds_digits(high, whole % 1_000), holds_digits(low, fraction)

  spec zeros = Int(whole < 100) + Int(whole < 10)
  spec word = (high | u64('.') << 24 | low <<% 32) >> (8 * zeros)
  claim high < 1 << 24 and low < 1 << 24
  claim (if whole >= 1_000 { decimal(whole / 1_000) } else { [] }) + bytes_of(word)[..7 - zeros]
    == decimal(whole) + ['.'] + zero_padded(fraction, 3)

  word_has_digits(high, whole % 1_000)
  word_has_digits(low, fraction)
  small_number_is_spelled(fraction)
  if whole >= 1_000 { large_number_is_spelled(whole) } else { small_number_is_spelled(whole) }
  prove bytes_of(word)[..7 - zeros]
      == three_digits(whole % 1_000)[zeros..] + ['.'] + three_digits(fraction) by {
    cases zeros
  }
}
