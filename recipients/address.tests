import ./helpers { printed_name }

fn expect_reads_back(text: Str) {
  address = Address.parse(text) else return
  expect Address.parse("{address.name}")?.name == address.name
  expect Domain.parse("{address.name.domain}") == address.name.domain
}

// Random text is seldom a domain, so these are built from parts that are.
type Host = named(idna.Labels) | ipv4([u8; 4]) | ipv6([u16; 8])

fn Host.spelled(self) -> Text {
  match self {
    :named(labels) => idna.spelled(labels)
    :ipv4(parts) => "[{parts.map(part => "{part}").join(".")}]"
    :ipv6(groups) => "[IPv6:{groups.map(group => Int(group).hex(4)).join(":")}]"
  }
}

test "an address has one name, however it's spelled" {
  expect printed_name("Ann+News@Example.COM") == "ann+news@example.com"
  expect printed_name("JOSÉ@example.com") == "josé@example.com"
  expect printed_name("jose\u{301}@example.com") == "josé@example.com"
  expect printed_name("ann@BÜCHER.example") == "ann@xn--bcher-kva.example"
  expect printed_name("ann@XN--bcher-kva.example") == "ann@xn--bcher-kva.example"
}

test "an IPv6 literal has one name, however it's spelled" {
  literal = each("IPv6:a::1", "ipv6:a::1", "IPV6:A::1", "IPv6:000a:0:0:0:0:0:0:1")
  expect printed_name("ann@[{literal}]") == "ann@[ipv6:a::1]"
}

// Only one spelling of each address is accepted, so none can escape a hosted one's rules.
test "numbers in brackets are a domain only if they're a plain IPv4 address" {
  numbers = ["0", "8", "255", "", "00", "010", "256", "0x8"]
  tag = each("", "IPv6:")
  count = each(1..=5)
  for code in 0..numbers.size.pow(count) {
    choices = List.filled_by(count, place => code / numbers.size.pow(place) % numbers.size)
    literal = "[{tag}{choices.map(choice => numbers[choice]).join(".")}]"
    is_plain = tag.is_empty() and count == 4 and choices.all(choice => choice < 3)
    expect printed_name("ann@{literal}") == if is_plain { "ann@{literal}" } else { none }
  }
}

test "different people keep different names" {
  expect printed_name("straße@example.com") != printed_name("strasse@example.com")
  expect printed_name("ᾳ@example.com") != printed_name("αι@example.com")
  expect printed_name("İpek@example.com") != printed_name("ipek@example.com")
  expect printed_name("ışık@example.com") != printed_name("işik@example.com")
  expect printed_name("a.b@example.com") != printed_name("ab@example.com")
}

test "unusual addresses are accepted, and keep their spelling" {
  text = each(
    "O'Brien@Example.com",
    "SRS0=HHH=TT=far.example={"a".repeat(80)}@example.com",
    "a..b@example.com",
    "+@example.com",
    "root@localhost",
    "root@[192.0.2.1]",
  )

  expect Address.parse(text) is some(address) and "{address}" == text
}

test "anything but one bare address is refused" {
  text = each(
    "",
    "ann",
    "ann@",
    "@example.com",
    "ann@bob@example.com",
    "ann@example..com",
    "ann@example.com.",
    "ann@ｅxample.com",
    "ann@[IPv6:::1",
    "ann@[IPv6:::1]x",
    "ann@[IPv6:1:2]",
    "ann@[::1]",
    "ann@[IPv6:fe80::1%eth0]",
    "ann smith@example.com",
    "ann\u{a0}@example.com",
    "ann\u{200b}@example.com",
    "ann\r\n@example.com",
    "ann@example.com\n",
    "ann\u{37e}@example.com",
    "ann,bob@example.com",
    "<ann@example.com>",
    "\"ann\"@example.com",
  )

  expect Address.parse(text) is none
}

test "an address can be as long as SMTP allows" {
  expect Address.parse("{"a".repeat(242)}@example.com") is not none
  expect Address.parse("{"a".repeat(243)}@example.com") is none
}

test "the limit is the same however the address is spelled" {
  domain = each("bücher.example", "xn--bcher-kva.example")
  expect Address.parse("{"a".repeat(232)}@{domain}") is not none
  expect Address.parse("{"a".repeat(233)}@{domain}") is none
}

test "a name that's printed reads back as itself" (local: Text, domain: Text) {
  expect_reads_back("{local}@example.com")
  expect_reads_back("{local}@{domain}")
  expect_reads_back("ann@{domain}")
}

test "every kind of domain is accepted, and reads back as itself" (local: Text, host: Host) {
  expect Address.parse("ann@{host.spelled()}") is not none
  expect_reads_back("ann@{host.spelled()}")
  expect_reads_back("{local}@{host.spelled()}")
}

test "a name reads back as itself with any character in it" {
  // No character above these has another case or form.
  for code in 0..0x30000 {
    if Char.of(u32(code)) is some(c) {
      expect_reads_back("{c}@a{c}.test")
      expect_reads_back("{c}@x")
    }
  }
}

test "a name reads back as itself at any length" {
  for count in 1..=254 {
    expect_reads_back("{"a".repeat(count)}@bücher.example")
    expect_reads_back("{"Ⱥ".repeat(count)}@example.com")
    expect_reads_back("a@{"ü.".repeat(count)}example")
  }
}
