// Email addresses, and the one spelling by which rules compare them.
import addr
import smtp
import unicode
import ./idna

// SMTP can't carry a longer address (RFC 5321, section 4.5.3.1.3).
const max_address_bytes = 254

const local_punctuation = ascii_set(".!#$%&'*+-/=?^_`\{|}~")

// A domain in lower-case ASCII. An international one is in its xn-- form.
pub type Domain { pub readonly ascii: Text }

// An address in its canonical spelling. Two addresses mean the same if their names are equal.
pub type Name { pub readonly local: Text, pub readonly domain: Domain }

// An address as somebody wrote it. The spelling is kept because another server may care about it.
pub type Address { pub readonly spelling: Text, pub readonly name: Name }

pub Domain is Equal
pub Name is Equal
pub Address is Equal

pub Domain is Shown {
  fn text(self) -> Text { @ascii }
}

pub Name is Shown {
  fn text(self) -> Text { "{@local}@{@domain}" }
}

pub Address is Shown {
  fn text(self) -> Text { @spelling }
}

pub fn Domain.parse(text: Str) -> Domain? {
  if text.strip_prefix("[") is some(rest) { return parse_literal(try rest.strip_suffix("]")) }

  // smtp converts most international domains, some invalid ones too, but not all that are valid.
  parse_named(text) else parse_named(try idna.to_ascii(text))
}

fn parse_named(text: Str) -> Domain? {
  // smtp only reads a domain as part of an address.
  address = try smtp.Address.parse_international("x@{text}")
  converted = address.with_ascii_domain()
  ascii = try converted.as_str().strip_prefix("x@")

  // A domain with no ASCII form could look like a hosted one and still escape its rules.
  if not ascii.is_ascii() { return none }
  Domain { ascii: ascii.lower_ascii() }
}

// Reads the IP address between a domain's brackets. smtp would check only its characters, and keep
// each spelling apart. Leading zeros are refused in IPv4, since some servers read them as octal.
fn parse_literal(text: Str) -> Domain? {
  lower = text.lower_ascii()
  ip = try addr.parse(lower.trim_prefix("ipv6:"))
  match (lower.starts_with("ipv6:"), ip) {
    (false, :v4(_)) => Domain { ascii: "[{ip}]" }
    (true, :v6(_, _)) => Domain { ascii: "[ipv6:{ip}]" }
    else => none
  }
}

// Reads a bare address such as ann+news@example.com. Display names, angle brackets and quoted
// local parts are refused.
pub fn Address.parse(text: Str) -> Address? {
  claim never panics
  claim terminates

  if text.size > max_address_bytes { return none }
  (local, domain_text) = text.cut('@')
  domain = try Domain.parse(try domain_text)
  name = Name { local: fold(local), domain }

  // The name is printed, so it has to be an address too. It can be longer than the spelling, and
  // folding makes a Greek question mark into a semicolon.
  if name.local.size + 1 + name.domain.ascii.size > max_address_bytes { return none }
  if not is_local_part(local) or not is_local_part(name.local) { return none }
  Address { spelling: text, name }
}

// Takes off the tag that begins with the plus sign at byte `at`.
internal fn Name.before_plus(self, at: Size) -> Name {
  require at < @local.size and @local[at] == '+'

  Name { local: @local[..at], domain: @domain }
}

fn is_local_part(text: Str) -> Bool { not text.is_empty() and text.chars.all(is_local_char) }

fn is_local_char(c: Char) -> Bool {
  if Int(c) >= 128 { return unicode.is_printable(c) and not c.is_space() }
  byte = u8(Int(c))
  byte.is_letter() or byte.is_digit() or local_punctuation.has(byte)
}

// Ignores case, and how an accent was typed. Full folding would also make straße into strasse,
// which may be someone else.
fn fold(local: Str) -> Text {
  // A letter is lowered apart from its accents, since some pairs, such as İ, have only one case.
  // They're joined again before folding, which would make a loose iota subscript into a letter.
  lower = unicode.nfc(unicode.lower_simple(unicode.nfd(local)))
  unicode.nfc(unicode.fold_simple(lower))
}
