fn name_of(text: Str) -> Text? { Address.parse(text).map(address => "{address.name}") }

test "an address has one name, however it's spelled" {
  expect name_of("Ann+News@Example.COM") == "ann+news@example.com"
  expect name_of("JOSÉ@example.com") == "josé@example.com"
  expect name_of("jose\u{301}@example.com") == "josé@example.com"
  expect name_of("ann@BÜCHER.example") == "ann@xn--bcher-kva.example"
  expect name_of("ann@XN--bcher-kva.example") == "ann@xn--bcher-kva.example"
}

test "different people keep different names" {
  expect name_of("straße@example.com") != name_of("strasse@example.com")
  expect name_of("a.b@example.com") != name_of("ab@example.com")
}

test "unusual addresses are accepted, and keep their spelling" {
  text = each(
    "O'Brien@Example.com",
    "SRS0=HHH=TT=far.example={"a".repeat(80)}@example.com",
    "a..b@example.com",
    "+@example.com",
    "root@localhost",
    "root@[192.0.2.1]",
  )

  expect Address.parse(text) is some(address) and "{address}" == text
}

test "anything but one bare address is refused" {
  text = each(
    "",
    "ann",
    "ann@",
    "@example.com",
    "ann@bob@example.com",
    "ann@example..com",
    "ann@example.com.",
    "ann@ｅxample.com",
    "ann smith@example.com",
    "ann\u{a0}@example.com",
    "ann\u{200b}@example.com",
    "ann\r\n@example.com",
    "ann@example.com\n",
    "ann,bob@example.com",
    "<ann@example.com>",
    "\"ann\"@example.com",
  )

  expect Address.parse(text) is none
}

test "an address can be as long as SMTP allows" {
  expect Address.parse("{"a".repeat(242)}@example.com") is not none
  expect Address.parse("{"a".repeat(243)}@example.com") is none
}

test "a name that's printed reads back as itself" (local: Text) {
  address = Address.parse("{local}@example.com") else return
  expect name_of("{address.name}") == "{address.name}"
}
