// Converts a domain that's valid in IDNA 2008 to its xn-- form. It accepts nothing else, since
// other software drops or replaces many characters, and could take the result for another domain.
part idna/direction, idna/joining, idna/punycode, idna/validity

import unicode

// DNS allows no longer label.
const max_label_bytes = 63

// As in any domain, case and how an accent was typed make no difference.
internal fn to_ascii(domain: Str) -> Text? {
  var labels = List<Text>()
  for label in domain.split('.') { labels.push(try label_to_ascii(label)) }
  labels.join(".")
}

fn label_to_ascii(written: Str) -> Text? {
  var lower = ""
  for c in unicode.nfd(written).chars { lower.push_char(without_case(c)) }
  label = unicode.nfc(lower)
  chars = label.char_list()
  if chars.size > max_label_bytes { return none }
  for at in 0..chars.size {
    if not may_stand(chars[..at], chars[at], chars[at + 1..]) { return none }
  }

  if label.is_ascii() { return label }
  if not has_valid_shape(chars) or not has_one_direction(chars) { return none }
  ascii = "xn--{punycode(chars)}"
  if ascii.size > max_label_bytes { none } else { ascii }
}

// A domain has Cherokee in capitals. Folding the rest would make a final sigma into another letter.
fn without_case(c: Char) -> Char {
  if unicode.script(c) is :cherokee { unicode.fold_char(c) } else { unicode.lower_char(c) }
}
