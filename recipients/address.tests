fn name_of(text: Str) -> Text? { Address.parse(text).map(address => "{address.name}") }

test "an address has one name, however it's spelled" {
  expect name_of("Ann+News@Example.COM") == "ann+news@example.com"
  expect name_of("JOSÉ@example.com") == "josé@example.com"
  expect name_of("jose\u{301}@example.com") == "josé@example.com"
  expect name_of("ann@BÜCHER.example") == "ann@xn--bcher-kva.example"
  expect name_of("ann@XN--bcher-kva.example") == "ann@xn--bcher-kva.example"
}

test "an IPv6 literal has one name, however it's spelled" {
  literal = each("IPv6:a::1", "ipv6:a::1", "IPV6:A::1", "IPv6:000a:0:0:0:0:0:0:1")
  expect name_of("ann@[{literal}]") == "ann@[ipv6:a::1]"
}

// Only one spelling of each address is accepted, so none can escape a hosted one's rules.
test "numbers in brackets are a domain only if they're a plain IPv4 address" {
  numbers = ["0", "8", "255", "", "00", "010", "256", "0x8"]
  tag = each("", "IPv6:")
  count = each(1..=5)
  for code in 0..numbers.size.pow(count) {
    choices = List.filled_by(count, place => code / numbers.size.pow(place) % numbers.size)
    literal = "[{tag}{choices.map(choice => numbers[choice]).join(".")}]"
    is_plain = tag.is_empty() and count == 4 and choices.all(choice => choice < 3)
    expect name_of("ann@{literal}") == if is_plain { "ann@{literal}" } else { none }
  }
}

test "different people keep different names" {
  expect name_of("straße@example.com") != name_of("strasse@example.com")
  expect name_of("ᾳ@example.com") != name_of("αι@example.com")
  expect name_of("İpek@example.com") != name_of("ipek@example.com")
  expect name_of("ışık@example.com") != name_of("işik@example.com")
  expect name_of("a.b@example.com") != name_of("ab@example.com")
}

test "unusual addresses are accepted, and keep their spelling" {
  text = each(
    "O'Brien@Example.com",
    "SRS0=HHH=TT=far.example={"a".repeat(80)}@example.com",
    "a..b@example.com",
    "+@example.com",
    "root@localhost",
    "root@[192.0.2.1]",
  )

  expect Address.parse(text) is some(address) and "{address}" == text
}

test "anything but one bare address is refused" {
  text = each(
    "",
    "ann",
    "ann@",
    "@example.com",
    "ann@bob@example.com",
    "ann@example..com",
    "ann@example.com.",
    "ann@ｅxample.com",
    "ann@[IPv6:::1",
    "ann@[IPv6:::1]x",
    "ann@[IPv6:1:2]",
    "ann@[::1]",
    "ann@[IPv6:fe80::1%eth0]",
    "ann smith@example.com",
    "ann\u{a0}@example.com",
    "ann\u{200b}@example.com",
    "ann\r\n@example.com",
    "ann@example.com\n",
    "ann\u{37e}@example.com",
    "ann,bob@example.com",
    "<ann@example.com>",
    "\"ann\"@example.com",
  )

  expect Address.parse(text) is none
}

test "an address can be as long as SMTP allows" {
  expect Address.parse("{"a".repeat(242)}@example.com") is not none
  expect Address.parse("{"a".repeat(243)}@example.com") is none
}

test "the limit is the same however the address is spelled" {
  domain = each("bücher.example", "xn--bcher-kva.example")
  expect Address.parse("{"a".repeat(232)}@{domain}") is not none
  expect Address.parse("{"a".repeat(233)}@{domain}") is none
}

fn expect_reads_back(text: Str) {
  address = Address.parse(text) else return
  expect Address.parse("{address.name}")?.name == address.name
  expect Domain.parse("{address.name.domain}") == address.name.domain
}

test "a name that's printed reads back as itself" (local: Text, domain: Text) {
  expect_reads_back("{local}@example.com")
  expect_reads_back("{local}@{domain}")
  expect_reads_back("ann@{domain}")
}

// Random text is seldom a domain, so these are built from parts that are.
table Label | spelling: Str {
  plain     | "example"
  capital   | "EXAMPLE"
  number    | "192"
  accented  | "BÜCHER"
  combining | "bu\u{308}cher"
  encoded   | "XN--bcher-kva"
  sharp_s   | "straße"
  greek     | "οδός"
}

type Labels = List<Label> where 1 <= it.size <= 4
type Host = named(Labels) | ipv4([u8; 4]) | ipv6([u16; 8])

fn Host.spelled(self) -> Text {
  match self {
    :named(labels) => labels.map(label => label.spelling).join(".")
    :ipv4(parts) => "[{parts.map(part => "{part}").join(".")}]"
    :ipv6(groups) => "[IPv6:{groups.map(group => Int(group).hex(4)).join(":")}]"
  }
}

test "every kind of domain is accepted, and reads back as itself" (local: Text, host: Host) {
  expect Address.parse("ann@{host.spelled()}") is not none
  expect_reads_back("ann@{host.spelled()}")
  expect_reads_back("{local}@{host.spelled()}")
}

test "a name reads back as itself with any character in it" {
  // No character above these has another case or form.
  for code in 0..0x30000 {
    if Char.of(u32(code)) is some(c) {
      expect_reads_back("{c}@a{c}.test")
      expect_reads_back("{c}@x")
    }
  }
}

test "a name reads back as itself at any length" {
  for count in 1..=254 {
    expect_reads_back("{"a".repeat(count)}@bücher.example")
    expect_reads_back("{"Ⱥ".repeat(count)}@example.com")
    expect_reads_back("a@{"ü.".repeat(count)}example")
  }
}

// Labels that are valid in IDNA 2008, but for their case, as Python's idna package encodes them.
table Valid         | encoded: Str          | written: Str {
  ascii             | "example"             | "Example"
  accented          | "xn--bcher-kva"       | "BÜCHER"
  sharp_s           | "xn--strae-oqa"       | "straße"
  final_sigma       | "xn--pxavk3b"         | "οδός"
  dotted_i          | "xn--izmir-7fd"       | "İzmir"
  persian_digits    | "xn--embcd"           | "۱۲۳"
  capital_and_digit | "xn--9ca202a"         | "É۱"
  persian           | "xn--mgba0gys1lma"    | "\u{6a9}\u{627}\u{644}\u{627}۲۴"
  madda             | "xn--hgbm71d"         | "\u{622}\u{628}۱"
  arabic_digit      | "xn--mgbh0fb7l"       | "\u{645}\u{62b}\u{627}\u{644}\u{661}"
  non_joiner        | "xn--mgba3gch31f060k" | "\u{646}\u{627}\u{645}\u{647}\u{200c}\u{627}\u{6cc}"
  after_vowel       | "xn--mgbb8ia3604a"    | "\u{628}\u{64e}\u{200c}\u{64e}\u{627}"
  joiner            | "xn--10cl1a0b660p"    | "ශ්\u{200d}රී"
  virama            | "xn--11b2ezcs70k"     | "क्\u{200c}ष"
  cherokee          | "xn--f9dt7l"          | "ᏣᎳᎩ"
  small_cherokee    | "xn--f9dt7l"          | "ꮳꮃꭹ"
  middle_dot        | "xn--ll-0ea194d"      | "l·l۱"
  keraia            | "xn--wva3je"          | "α͵β"
  geresh            | "xn--8dbq2a9c"        | "\u{5e6}\u{5d4}\u{5f4}\u{5dc}"
  katakana_dot      | "xn--emb954sa96a"     | "ア・ア۱"
  hyphens           | "xn--a---b-0ci"       | "a-۱--b"
}

type Form = written | decomposed | encoded
type Spellings = List<(Valid, Form)> where 1 <= it.size <= 5

fn expect_encoded(labels: [(Valid, Form)]) {
  spelled = labels.map(((label, form)) => match form {
    :written => "{label.written}"
    :decomposed => unicode.nfd(label.written)
    :encoded => "{label.encoded}"
  })

  encoded = labels.map(((label, _)) => label.encoded)
  expect name_of("ann@{spelled.join(".")}") == "ann@{encoded.join(".")}"
}

test "a valid domain is its xn-- form, however each label is written" (labels: Spellings) {
  expect_encoded(labels)
}

test "and so is each pair of labels" {
  spellings = Valid.all.flat_map(label => Form.all.map(form => (label, form)))
  for first in spellings {
    for second in spellings { expect_encoded([first, second]) }
  }
}

// Reads a label back from its xn-- form, as in RFC 3492, section 6.2.
fn decoded(label: Str) -> Text {
  body = label.strip_prefix("xn--") else return label
  (before, after) = body.cut_last('-')
  var chars = if after is none { List<Char>() } else { before.char_list() }
  var code = 128, place = 0, bias = 72, damping = 700, delta = 0, weight = 1, k = 36
  for byte in (after else before).bytes {
    digit = if byte.is_digit() { Int(byte) - 22 } else { Int(byte) - 97 }
    threshold = (k - bias).clamp(1, 26)
    delta += digit * weight
    weight *= 36 - threshold
    k += 36
    if digit >= threshold { continue }
    code += (place + delta) / (chars.size + 1)
    place = (place + delta) % (chars.size + 1)
    chars.insert(place, Char.of(u32(code)) else panic("it's a character"))
    place += 1
    var scaled = delta / damping + delta / damping / chars.size
    bias = 0
    while scaled > 455 {
      scaled /= 35
      bias += 36
    }

    bias += 36 * scaled / (scaled + 38)
    damping = 2
    delta = 0
    weight = 1
    k = 36
  }

  chars.map(c => "{c}").join("")
}

test "any script's letters and digits can be in a domain, and mean themselves" {
  for code in 0x80..0x34000 {
    c = Char.of(u32(code)) else continue
    is_letter = unicode.category(c) is :lowercase_letter | :uppercase_letter | :other_letter
    is_stable = unicode.nfkc(unicode.fold_full("{c}")) == "{c}"
    is_old_hangul = unicode.script(c) is :hangul and not (0xac00 <= code <= 0xd7a3)
    if not (is_letter or unicode.is_digit(c)) or not is_stable or is_old_hangul { continue }

    // A character is written from left to right, or else it can follow an Arabic letter.
    expect ["{c}۱", "\u{628}{c}"].any(label => {
      Domain.parse(label) is some(domain) and decoded(domain.ascii) == label
    })
  }
}

// Other software drops invisible characters, and replaces a variant with its plain form.
test "no character makes a look-alike of a hosted domain into another domain" {
  (before, after) = each(("a", "b"), ("۱", "۲"), ("\u{627}", "\u{627}۱"))
  for code in 0x80..0xe1000 {
    c = Char.of(u32(code)) else continue
    if code >= 0x30000 and not unicode.is_default_ignorable(c) { continue }
    plain = if unicode.is_default_ignorable(c) {
      ""
    } else {
      unicode.nfkc(unicode.fold_full("{c}"))
    }

    if plain == "{c}" or c is 'ß' | 'ẞ' | 'ς' { continue }
    domain = Domain.parse("{before}{c}{after}.ir") else continue
    expect Domain.parse("{before}{plain}{after}.ir") == domain
  }
}

test "a label that IDNA 2008 rules out is still refused, beside one that it allows" {
  label = each(
    // A joiner that changes nothing that's seen.
    "a\u{200d}b",
    "a\u{200c}b",
    "\u{628}\u{200d}\u{628}",
    "\u{627}\u{200c}\u{628}",
    "\u{628}\u{200c}\u{621}",
    "\u{628}\u{200c}",
    "\u{628}\u{200c}\u{661}",
    "\u{628}\u{200c}۱",
    "\u{628}\u{661}\u{200c}\u{628}",
    // Mixed directions or digits.
    "\u{661}\u{662}",
    "۱\u{628}",
    "\u{628}a۱",
    "\u{628}\u{661}۱",
    "\u{628}\u{661}1",
    "\u{628}۱\u{2b9}",
    // Punctuation that's out of place.
    "a·۱",
    "\u{375}۱",
    "۱\u{5f3}",
    "۱・",
    "-۱",
    "۱-",
    "xn--۱",
    "۱_۲",
    "۱。۲",
    "",
    // Characters that no label has, or begins with.
    "۱☃",
    "\u{628}\u{640}۱",
    "\u{1100}۱",
    "۱\u{20d0}",
    "\u{301}۱",
  )

  expect Domain.parse("{label}.۱۲۳.ir") is none
}

test "a label can be as long as DNS allows in its xn-- form" {
  expect Domain.parse("۱".repeat(57))?.ascii.size == 63
  expect Domain.parse("۱".repeat(each(58, 64, 1000))) is none
}
