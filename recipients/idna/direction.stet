// The rule on right-to-left text in a label.
part of idna

// The bidirectional classes that a valid character can have.
type Direction = left_to_right | right_to_left | european_digit | arabic_digit | mark | neutral

// A label with right-to-left text in it has to be that throughout (RFC 5893, section 2). This also
// keeps Arabic digits apart from the Persian ones that look like them.
fn has_one_direction(chars: [Char]) -> Bool {
  directions = chars.map(direction)
  if not directions.has(:right_to_left) and not directions.has(:arabic_digit) { return true }
  directions.first() == :right_to_left
    and not directions.has(:left_to_right)
    and directions.last_where(found => found != :mark) != :neutral
    and not (directions.has(:european_digit) and directions.has(:arabic_digit))
}

// Stet's unicode package has no bidirectional classes, so these are Unicode 17's, from its file
// DerivedBidiClass.txt. They're only right for characters that a label can have. For a later
// Unicode, compare each arm with the classes that its comment names.
fn direction(c: Char) -> Direction {
  match Int(c) {
    // The five nonspacing marks whose class is L and not NSM, in Kannada, Zanabazar and Bhaiksuki.
    0xcbf | 0xcc6 | 0x11a07 | 0x11a08 | 0x11c3f => :left_to_right
    _ if unicode.category(c) is :nonspacing_mark => :mark
    // EN: the ASCII and Persian digits.
    0x30..=0x39 | 0x6f0..=0x6f9 => :european_digit
    // AN: the Arabic, Hanifi Rohingya and Garay digits.
    0x660..=0x669 | 0x10d30..=0x10d39 | 0x10d40..=0x10d49 => :arabic_digit
    // R and AL: the rest of the blocks that are kept for right-to-left scripts.
    0x590..=0x8ff | 0xfb1d..=0xfeff | 0x10800..=0x10fff | 0x1e800..=0x1efff => :right_to_left
    // ES and BN: the hyphen and the two joiners.
    0x2d | 0x200c | 0x200d => :neutral
    // ON: modifier letters that have no direction, such as primes, accents and tone marks.
    0x2b9 | 0x2ba | 0x2c6..=0x2cf | 0x2ec | 0x2e2f | 0xa67f | 0xa717..=0xa71f | 0xa788 => :neutral
    else => :left_to_right
  }
}
