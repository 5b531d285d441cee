// Converts a domain that's valid in IDNA 2008 to its xn-- form. It accepts nothing else, since
// other software drops or replaces many characters, and could take the result for another domain.
import unicode

// DNS allows no longer label.
const max_label_bytes = 63

// As in any domain, case and how an accent was typed make no difference.
internal fn to_ascii(domain: Str) -> Text? {
  var labels = List<Text>()
  for label in domain.split('.') { labels.push(try label_to_ascii(label)) }
  labels.join(".")
}

fn label_to_ascii(written: Str) -> Text? {
  var lower = ""
  for c in unicode.nfd(written).chars { lower.push_char(without_case(c)) }
  label = unicode.nfc(lower)
  chars = label.char_list()
  if chars.size > max_label_bytes { return none }
  for at in 0..chars.size {
    if not may_stand(chars[..at], chars[at], chars[at + 1..]) { return none }
  }

  if label.is_ascii() { return label }
  if not has_valid_shape(chars) or not has_one_direction(chars) { return none }
  ascii = "xn--{punycode(chars)}"
  if ascii.size > max_label_bytes { none } else { ascii }
}

// A domain has Cherokee in capitals. Folding the rest would make a final sigma into another letter.
fn without_case(c: Char) -> Char {
  if unicode.script(c) is :cherokee { unicode.fold_char(c) } else { unicode.lower_char(c) }
}

// RFC 5891, sections 4.2.3.1 and 4.2.3.2.
fn has_valid_shape(chars: [Char]) -> Bool {
  first = chars.first() else return false
  first != '-'
    and chars.last() != '-'
    and chars is not [_, _, '-', '-', ..]
    and unicode.category(first) is not :nonspacing_mark | :spacing_mark
}

// Whether a character may stand between `before` and `after` in a label (RFC 5892, appendix A).
fn may_stand(before: [Char], c: Char, after: [Char]) -> Bool {
  match c {
    '\u{200c}' => ends_with_virama(before) or would_join(before, after)
    '\u{200d}' => ends_with_virama(before)
    '\u{b7}' => before.last() == 'l' and after.first() == 'l'
    '\u{375}' => after.first() is some(next) and unicode.script(next) is :greek
    '\u{5f3}' | '\u{5f4}' => before.last() is some(last) and unicode.script(last) is :hebrew
    '\u{30fb}' => before.any(is_japanese) or after.any(is_japanese)
    else => is_always_valid(c)
  }
}

// RFC 5892, sections 2 and 3.
fn is_always_valid(c: Char) -> Bool {
  match c {
    '-' | 'ß' | 'ς' | '\u{6fd}' | '\u{6fe}' | '\u{f0b}' | '\u{3007}' => true
    '\u{640}' | '\u{7fa}' | '\u{302e}' | '\u{302f}' | '\u{3031}'..='\u{3035}' | '\u{303b}' => false
    // Marks for symbols and for music.
    '\u{20d0}'..='\u{20ff}' | '\u{1d100}'..='\u{1d24f}' => false
    // The parts of a Hangul syllable.
    '\u{1100}'..='\u{11ff}' | '\u{a960}'..='\u{a97f}' | '\u{d7b0}'..='\u{d7ff}' => false
    else => (unicode.is_letter(c)
        or unicode.is_digit(c)
        or unicode.category(c) is :nonspacing_mark | :spacing_mark)
      and not unicode.is_default_ignorable(c)
      and unicode.nfkc(unicode.fold_full("{c}")) == "{c}"
  }
}

fn is_japanese(c: Char) -> Bool { unicode.script(c) is :hiragana | :katakana | :han }

fn ends_with_virama(chars: [Char]) -> Bool {
  chars.last() is some(last) and is_among(last, viramas)
}

// Whether the letters on each side would be joined, as in Arabic script. Marks aren't in the way.
fn would_join(before: [Char], after: [Char]) -> Bool {
  before.last_where(c => not is_transparent(c)) is some(last)
    and is_among(last, joins_next)
    and after.first_where(c => not is_transparent(c)) is some(next)
    and is_among(next, joins_previous)
}

fn is_transparent(c: Char) -> Bool { unicode.category(c) is :nonspacing_mark or c == '\u{1e94b}' }

// The bidirectional classes that a valid character can have.
type Direction = left_to_right | right_to_left | european_digit | arabic_digit | mark | neutral

fn direction(c: Char) -> Direction {
  match Int(c) {
    0xcbf | 0xcc6 | 0x11a07 | 0x11a08 | 0x11c3f => :left_to_right
    _ if unicode.category(c) is :nonspacing_mark => :mark
    0x30..=0x39 | 0x6f0..=0x6f9 => :european_digit
    0x660..=0x669 | 0x10d30..=0x10d39 | 0x10d40..=0x10d49 => :arabic_digit
    0x590..=0x8ff | 0xfb1d..=0xfeff | 0x10800..=0x10fff | 0x1e800..=0x1efff => :right_to_left
    0x2d | 0x200c | 0x200d | 0x2b9 | 0x2ba | 0x2c6..=0x2cf | 0x2ec | 0x2e2f => :neutral
    0xa67f | 0xa717..=0xa71f | 0xa788 => :neutral
    else => :left_to_right
  }
}

// A label with right-to-left text in it has to be that throughout (RFC 5893, section 2). This also
// keeps Arabic digits apart from the Persian ones that look like them.
fn has_one_direction(chars: [Char]) -> Bool {
  directions = chars.map(direction)
  if not directions.has(:right_to_left) and not directions.has(:arabic_digit) { return true }
  directions.first() == :right_to_left
    and not directions.has(:left_to_right)
    and directions.last_where(found => found != :mark) != :neutral
    and not (directions.has(:european_digit) and directions.has(:arabic_digit))
}

// RFC 3492, section 6.3.
fn punycode(chars: [Char]) -> Text {
  require chars.size <= max_label_bytes

  var text = ""
  for c in chars {
    if Int(c) < 128 { text.push_char(c) }
  }

  if not text.is_empty() { text.add("-") }
  var lowest = 128, delta = 0, bias: u32 = 72, damping = 700
  while chars.filter(c => Int(c) >= lowest).min() is some(next) {
    invariant 128 <= lowest <= 0x110000 and 0 <= delta <= 200 * lowest and damping >= 2
    decreases 0x110000 - lowest

    var done = chars.count(c => c < next)
    delta += (Int(next) - lowest) * (done + 1)
    for at, c in chars {
      invariant 0 <= delta <= 200 * Int(next) + at and 0 <= done <= chars.size + at and damping >= 2

      if c < next { delta += 1 }
      if c != next { continue }
      add_number(edit text, u32(delta), bias)
      done += 1
      bias = next_bias(u32(delta / damping + delta / damping / done))
      damping = 2
      delta = 0
    }

    delta += 1
    lowest = Int(next) + 1
  }

  text
}

const digits = "abcdefghijklmnopqrstuvwxyz0123456789"

// A digit that's below its place's threshold is the last.
fn add_number(edit text: Text, number: u32, bias: u32) {
  var left = Int(number), place = 1
  loop {
    invariant left >= 0 and place >= 1 and place + left <= Int(number) + 1
    decreases left

    threshold = (36 * place - bias).clamp(1, 26)
    if left < threshold { break }
    text.push_char(Char(digits[threshold + (left - threshold) % (36 - threshold)]))
    left = (left - threshold) / (36 - threshold)
    place += 1
  }

  text.push_char(Char(digits[left]))
}

fn next_bias(scaled_delta: u32) -> u32 {
  var left = scaled_delta, bias: u32 = 0
  while left > 455 {
    invariant bias + left <= scaled_delta
    decreases left

    left /= 35
    bias += 36
  }

  bias + 36 * left / (left + 38)
}

// `ranges` has the first and the last code of each range in turn.
fn is_among(c: Char, ranges: [Int]) -> Bool {
  ranges.chunks(2).any(range => range is [first, last] and first <= Int(c) <= last)
}

const viramas: List<Int> = unicode.property_ranges("Grapheme_Link") else panic("Unicode has this")

// The unicode package has no joining types. These are Unicode 17's letters of types L and D, and of
// types R and D. A range may run over marks, and over characters that no label can have.
const joins_next: List<Int> = [
  0x620, 0x620, 0x626, 0x626, 0x628, 0x628, 0x62a, 0x62e, 0x633, 0x647, 0x649, 0x64a, 0x66e, 0x66f,
  0x679, 0x687, 0x69a, 0x6bf, 0x6c1, 0x6c2, 0x6cc, 0x6cc, 0x6ce, 0x6ce, 0x6d0, 0x6d1, 0x6fa, 0x6fc,
  0x6ff, 0x6ff, 0x712, 0x714, 0x71a, 0x71d, 0x71f, 0x727, 0x729, 0x729, 0x72b, 0x72b, 0x72d, 0x72e,
  0x74e, 0x758, 0x75c, 0x76a, 0x76d, 0x770, 0x772, 0x772, 0x775, 0x777, 0x77a, 0x77f, 0x7ca, 0x7ea,
  0x841, 0x845, 0x848, 0x848, 0x84a, 0x853, 0x855, 0x855, 0x860, 0x860, 0x862, 0x865, 0x868, 0x868,
  0x886, 0x886, 0x889, 0x88d, 0x88f, 0x8a9, 0x8af, 0x8b0, 0x8b3, 0x8b8, 0x8ba, 0x8c8, 0x1820,
  0x1878, 0x1887, 0x18aa, 0xa840, 0xa872, 0x10ac0, 0x10ac4, 0x10acd, 0x10acd, 0x10ad3, 0x10adc,
  0x10ade, 0x10ae0, 0x10b80, 0x10b80, 0x10b82, 0x10b82, 0x10b86, 0x10b88, 0x10b8a, 0x10b8b, 0x10b8d,
  0x10b8d, 0x10b90, 0x10b90, 0x10d00, 0x10d21, 0x10d23, 0x10d23, 0x10ec3, 0x10ec4, 0x10ec6, 0x10ec7,
  0x10f30, 0x10f32, 0x10f34, 0x10f44, 0x10f70, 0x10f73, 0x10f76, 0x10fb0, 0x10fb2, 0x10fb3, 0x10fb8,
  0x10fb8, 0x10fbb, 0x10fbc, 0x10fbe, 0x10fbf, 0x10fc1, 0x10fc1, 0x10fc4, 0x10fc4, 0x1e922, 0x1e943,
]

const joins_previous: List<Int> = [
  0x620, 0x620, 0x622, 0x64a, 0x66e, 0x673, 0x679, 0x6d5, 0x6ee, 0x6ef, 0x6fa, 0x6fc, 0x6ff, 0x77f,
  0x7ca, 0x7ea, 0x840, 0x860, 0x862, 0x865, 0x867, 0x882, 0x886, 0x886, 0x889, 0x8ac, 0x8ae, 0x8c8,
  0x1820, 0x1878, 0x1887, 0x18aa, 0xa840, 0xa871, 0x10ac0, 0x10ac5, 0x10ac7, 0x10aca, 0x10ace,
  0x10ad6, 0x10ad8, 0x10ae1, 0x10ae4, 0x10ae4, 0x10b80, 0x10b91, 0x10d01, 0x10d23, 0x10ec2, 0x10ec4,
  0x10ec6, 0x10ec7, 0x10f30, 0x10f44, 0x10f70, 0x10fb0, 0x10fb2, 0x10fb6, 0x10fb8, 0x10fbf, 0x10fc1,
  0x10fc4, 0x1e922, 0x1e943,
]
