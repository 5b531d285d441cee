// Which rule applies to an address.
import unicode
import ./helpers { address_of, addresses_of, domain_of, name_of }

fn first_step(text: Str) -> Text { "{rules_of_each_kind().lookup(address_of(text))}" }

// Every way to write a letter and its accents: in either case, and typed together or apart.
fn spellings_of(letter: Char, accents: Str) -> List<Text> {
  cases = [letter, unicode.lower_char(letter), unicode.upper_char(letter)]
  cases.flat_map(cased => ["{cased}{accents}", unicode.nfc("{cased}{accents}")])
}

test "a known name goes to its own rule, and a forward comes before its mailbox" {
  expect first_step("ann") == "mailbox ann@example.com"
  expect first_step("bob") == "forward bob@example.com"
  expect first_step("TEAM@Example.com") == "alias team@example.com"
}

test "a tagged name goes where the name does, and not to the catchall" {
  tag = each("+news", "+", "++", "+a+b", "+bob", "+É")
  expect first_step("Ann{tag}") == "mailbox ann@example.com"
  expect first_step("bob{tag}") == "forward bob@example.com"
  expect first_step("team{tag}") == "alias team@example.com"
  expect first_step("c++{tag}") == "alias c++@example.com"
}

test "no tag takes a name's mail away, however either is spelled" (local: Text, tag: Text) {
  known = each("{local}", "Ann", "JOSE\u{301}", "c++")
  name = Address.parse("{known}@example.com")?.name else return
  tagged = Address.parse("{known}+{each("", "\u{301}", "\u{338}")}{tag}@Example.COM") else return
  var rules = Rules.new()
  rules.add_domain(name.domain)
  rules.add_catchall(name.domain, addresses_of("x@far.example"))
  rules.add_mailbox(name)
  expect rules.lookup(tagged) == :mailbox(name)
}

test "the longest known name wins" {
  expect first_step("ann+work") == "alias ann+work@example.com"
  expect first_step("ann+work+urgent") == "alias ann+work@example.com"
  expect first_step("ann+workshop") == "mailbox ann@example.com"
}

test "a catchall takes only its own domain's unknown names" {
  expect first_step(each("anne", "an+n", "+ann", "c+", "cy")) == "catchall example.com"
  expect first_step("ann+x@strict.example") == "unknown ann+x@strict.example"
  expect first_step("Ann+X@sub.example.com") == "remote Ann+X@sub.example.com"
}

test "a retired name keeps its mail from the catchall, and the longest name still wins" {
  var rules = rules_of_each_kind()
  for name in ["Dee", "ann+shop", "c"] { rules.add_retired(name_of(name)) }
  stopped = each("dee", "DEE+News", "dee+", "ann+shop", "ann+shop+sale", "c+")
  expect rules.lookup(address_of(stopped)) == :retired(name_of(stopped))
  untouched = address_of(each("ann", "ann+shopping", "c++", "c+++x", "deer", "dee@strict.example"))
  expect rules.lookup(untouched) == rules_of_each_kind().lookup(untouched)
}

test "a dotted capital I and its lower case are one name" {
  var rules = rules_of_each_kind()
  rules.add_mailbox(name_of("İpek"))
  expect rules.lookup(address_of("i\u{307}pek")) == :mailbox(name_of("İpek"))
}

test "a catchall takes no mail for a known name, in any case and however its accents are typed" {
  extra_accent = each("", "\u{301}", "\u{307}", "\u{323}", "\u{345}")
  for code in 0..0x30000 {
    c = Char.of(u32(code)) else continue
    parts = unicode.nfd("{c}")
    letter = parts.char_list()[0]
    if not unicode.is_upper(letter) and not unicode.is_lower(letter) { continue }

    // The Turkish ı isn't i, though the capital of both is I.
    if letter == 'ı' { continue }

    // The iota subscript has a capital, but it's an accent, so another one doesn't belong to it.
    if letter == '\u{345}' and not extra_accent.is_empty() { continue }
    known = name_of("{c}{extra_accent}")
    var rules = Rules.new()
    rules.add_domain(known.domain)
    rules.add_catchall(known.domain, addresses_of("x@far.example"))
    rules.add_mailbox(known)
    for spelling in spellings_of(letter, "{parts[letter.utf8_size()..]}{extra_accent}") {
      expect rules.lookup(address_of(spelling)) == :mailbox(known)
      expect rules.lookup(address_of("{spelling}+tag")) == :mailbox(known)
    }
  }
}

test "mail for a hosted IPv4 address isn't relayed under another spelling" {
  var rules = rules_of_each_kind()
  rules.add_domain(domain_of("[192.0.2.1]"))
  address = Address.parse("ann@[{each("192.0.2.001", "IPv6:192.0.2.1")}]")
  expect address.map(found => rules.lookup(found)) is not some(:remote(_))
}
