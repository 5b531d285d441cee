// International domains, as Address.parse and Domain.parse read them.
import ./address { Domain }
import ./helpers { printed_name }

// Labels that are valid in IDNA 2008, but for their case, as Python's idna package encodes them.
pub table Label     | encoded: Str          | written: Str {
  ascii             | "example"             | "Example"
  small             | "example"             | "example"
  capitals          | "example"             | "EXAMPLE"
  number            | "192"                 | "192"
  capital_prefix    | "xn--bcher-kva"       | "XN--bcher-kva"
  small_accented    | "xn--bcher-kva"       | "bücher"
  accented          | "xn--bcher-kva"       | "BÜCHER"
  sharp_s           | "xn--strae-oqa"       | "straße"
  final_sigma       | "xn--pxavk3b"         | "οδός"
  dotted_i          | "xn--izmir-7fd"       | "İzmir"
  persian_digits    | "xn--embcd"           | "۱۲۳"
  capital_and_digit | "xn--9ca202a"         | "É۱"
  persian           | "xn--mgba0gys1lma"    | "\u{6a9}\u{627}\u{644}\u{627}۲۴"
  madda             | "xn--hgbm71d"         | "\u{622}\u{628}۱"
  arabic_digit      | "xn--mgbh0fb7l"       | "\u{645}\u{62b}\u{627}\u{644}\u{661}"
  non_joiner        | "xn--mgba3gch31f060k" | "\u{646}\u{627}\u{645}\u{647}\u{200c}\u{627}\u{6cc}"
  after_vowel       | "xn--mgbb8ia3604a"    | "\u{628}\u{64e}\u{200c}\u{64e}\u{627}"
  joiner            | "xn--10cl1a0b660p"    | "ශ්\u{200d}රී"
  virama            | "xn--11b2ezcs70k"     | "क्\u{200c}ष"
  cherokee          | "xn--f9dt7l"          | "ᏣᎳᎩ"
  small_cherokee    | "xn--f9dt7l"          | "ꮳꮃꭹ"
  middle_dot        | "xn--ll-0ea194d"      | "l·l۱"
  keraia            | "xn--wva3je"          | "α͵β"
  geresh            | "xn--8dbq2a9c"        | "\u{5e6}\u{5d4}\u{5f4}\u{5dc}"
  katakana_dot      | "xn--emb954sa96a"     | "ア・ア۱"
  hyphens           | "xn--a---b-0ci"       | "a-۱--b"
}

pub type Form = written | decomposed | encoded
pub type Labels = List<(Label, Form)> where 1 <= it.size <= 5

pub fn spelled(labels: [(Label, Form)]) -> Text {
  spellings = labels.map(((label, form)) => match form {
    :written => "{label.written}"
    :decomposed => unicode.nfd(label.written)
    :encoded => "{label.encoded}"
  })

  spellings.join(".")
}

fn expect_encoded(labels: [(Label, Form)]) {
  encoded = labels.map(((label, _)) => label.encoded)
  expect printed_name("ann@{spelled(labels)}") == "ann@{encoded.join(".")}"
}

// Reads a label back from its xn-- form, as in RFC 3492, section 6.2. It has its own numbers, so
// that a slip in one of the encoder's constants is caught.
fn decoded(label: Str) -> Text {
  body = label.strip_prefix("xn--") else return label
  (before, after) = body.cut_last('-')
  var chars = if after is none { List<Char>() } else { before.char_list() }
  var code = 128, place = 0, bias = 72, damping = 700, delta = 0, weight = 1, k = 36
  for byte in (after else before).bytes {
    digit = if byte.is_digit() { Int(byte) - 22 } else { Int(byte) - 97 }
    threshold = (k - bias).clamp(1, 26)
    delta += digit * weight
    weight *= 36 - threshold
    k += 36
    if digit >= threshold { continue }
    code += (place + delta) / (chars.size + 1)
    place = (place + delta) % (chars.size + 1)
    chars.insert(place, Char.of(u32(code)) else panic("it's a character"))
    place += 1
    var scaled = delta / damping + delta / damping / chars.size
    bias = 0
    while scaled > 455 {
      scaled /= 35
      bias += 36
    }

    bias += 36 * scaled / (scaled + 38)
    damping = 2
    delta = 0
    weight = 1
    k = 36
  }

  chars.map(c => "{c}").join("")
}

test "a valid domain is its xn-- form, however each label is written" (labels: Labels) {
  expect_encoded(labels)
}

test "each pair of valid labels is its xn-- form, however they're written" {
  spellings = Label.all.flat_map(label => Form.all.map(form => (label, form)))
  for first in spellings {
    for second in spellings { expect_encoded([first, second]) }
  }
}

test "any script's letters and digits can be in a domain, and mean themselves" {
  for code in 0x80..0x34000 {
    c = Char.of(u32(code)) else continue
    is_letter = unicode.category(c) is :lowercase_letter | :uppercase_letter | :other_letter
    is_stable = unicode.nfkc(unicode.fold_full("{c}")) == "{c}"
    is_old_hangul = unicode.script(c) is :hangul and not (0xac00 <= code <= 0xd7a3)
    if not (is_letter or unicode.is_digit(c)) or not is_stable or is_old_hangul { continue }

    // A character is written from left to right, or else it can follow an Arabic letter.
    expect ["{c}۱", "\u{628}{c}"].any(label => {
      Domain.parse(label) is some(domain) and decoded(domain.ascii) == label
    })
  }
}

// Other software drops invisible characters, and replaces a variant with its plain form.
test "no character makes a look-alike of a hosted domain into another domain" {
  (before, after) = each(("a", "b"), ("۱", "۲"), ("\u{627}", "\u{627}۱"))
  for code in 0x80..0xe1000 {
    c = Char.of(u32(code)) else continue
    if code >= 0x30000 and not unicode.is_default_ignorable(c) { continue }
    plain = if unicode.is_default_ignorable(c) {
      ""
    } else {
      unicode.nfkc(unicode.fold_full("{c}"))
    }

    if plain == "{c}" or c is 'ß' | 'ẞ' | 'ς' { continue }
    domain = Domain.parse("{before}{c}{after}.ir") else continue
    expect Domain.parse("{before}{plain}{after}.ir") == domain
  }
}

test "a label that IDNA 2008 rules out is still refused, beside one that it allows" {
  label = each(
    // A joiner that changes nothing that's seen.
    "a\u{200d}b",
    "a\u{200c}b",
    "\u{628}\u{200d}\u{628}",
    "\u{627}\u{200c}\u{628}",
    "\u{628}\u{200c}\u{621}",
    "\u{628}\u{200c}",
    "\u{628}\u{200c}\u{661}",
    "\u{628}\u{200c}۱",
    "\u{628}\u{661}\u{200c}\u{628}",
    // Mixed directions or digits.
    "\u{661}\u{662}",
    "۱\u{628}",
    "\u{628}a۱",
    "\u{628}\u{661}۱",
    "\u{628}\u{661}1",
    "\u{628}۱\u{2b9}",
    // Punctuation that's out of place.
    "a·۱",
    "\u{375}۱",
    "۱\u{5f3}",
    "۱・",
    "-۱",
    "۱-",
    "xn--۱",
    "۱_۲",
    "۱。۲",
    "",
    // Characters that no label has, or begins with.
    "۱☃",
    "\u{628}\u{640}۱",
    "\u{1100}۱",
    "۱\u{20d0}",
    "\u{301}۱",
  )

  expect Domain.parse("{label}.۱۲۳.ir") is none
}

test "a label can be as long as DNS allows in its xn-- form" {
  expect Domain.parse("۱".repeat(57))?.ascii.size == 63
  expect Domain.parse("۱".repeat(each(58, 64, 1000))) is none
}
