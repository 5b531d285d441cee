// Which characters a label may have, and where.
part of idna

// RFC 5891, sections 4.2.3.1 and 4.2.3.2.
fn has_valid_shape(chars: [Char]) -> Bool {
  first = chars.first() else return false
  first != '-'
    and chars.last() != '-'
    and chars is not [_, _, '-', '-', ..]
    and unicode.category(first) is not :nonspacing_mark | :spacing_mark
}

// Whether a character may stand between `before` and `after` in a label (RFC 5892, appendix A).
fn may_stand(before: [Char], c: Char, after: [Char]) -> Bool {
  match c {
    // The zero-width non-joiner and joiner.
    '\u{200c}' => ends_with_virama(before) or would_join(before, after)
    '\u{200d}' => ends_with_virama(before)
    // Catalan's middle dot, the Greek numeral sign, Hebrew's geresh and gershayim, and the
    // katakana middle dot.
    '\u{b7}' => before.last() == 'l' and after.first() == 'l'
    '\u{375}' => after.first() is some(next) and unicode.script(next) is :greek
    '\u{5f3}' | '\u{5f4}' => before.last() is some(last) and unicode.script(last) is :hebrew
    '\u{30fb}' => before.any(is_japanese) or after.any(is_japanese)
    else => is_always_valid(c)
  }
}

// RFC 5892, sections 2 and 3.
fn is_always_valid(c: Char) -> Bool {
  match c {
    // The hyphen, and the exceptions that section 2.6 lists as valid and as not.
    '-' | 'ß' | 'ς' | '\u{6fd}' | '\u{6fe}' | '\u{f0b}' | '\u{3007}' => true
    '\u{640}' | '\u{7fa}' | '\u{302e}' | '\u{302f}' | '\u{3031}'..='\u{3035}' | '\u{303b}' => false
    // Marks for symbols and for music.
    '\u{20d0}'..='\u{20ff}' | '\u{1d100}'..='\u{1d24f}' => false
    // The parts of a Hangul syllable.
    '\u{1100}'..='\u{11ff}' | '\u{a960}'..='\u{a97f}' | '\u{d7b0}'..='\u{d7ff}' => false
    else => (unicode.is_letter(c)
        or unicode.is_digit(c)
        or unicode.category(c) is :nonspacing_mark | :spacing_mark)
      and not unicode.is_default_ignorable(c)
      and unicode.nfkc(unicode.fold_full("{c}")) == "{c}"
  }
}

fn is_japanese(c: Char) -> Bool { unicode.script(c) is :hiragana | :katakana | :han }

fn ends_with_virama(chars: [Char]) -> Bool {
  chars.last() is some(last) and is_among(last, viramas)
}

// `ranges` has the first and the last code of each range in turn.
fn is_among(c: Char, ranges: [Int]) -> Bool {
  ranges.chunks(2).any(range => range is [first, last] and first <= Int(c) <= last)
}

// The marks that take away a consonant's vowel, in the scripts of India and their relatives.
const viramas: List<Int> = unicode.property_ranges("Grapheme_Link") else panic("Unicode has this")

// Whether the letters on each side would be joined, as in Arabic script. Marks aren't in the way.
fn would_join(before: [Char], after: [Char]) -> Bool {
  before.last_where(c => not is_transparent(c)) is some(last)
    and joins_next(last)
    and after.first_where(c => not is_transparent(c)) is some(next)
    and joins_previous(next)
}

// U+1E94B, Adlam's nasalization mark, is the one letter that's joined across as marks are.
fn is_transparent(c: Char) -> Bool { unicode.category(c) is :nonspacing_mark or c == '\u{1e94b}' }
