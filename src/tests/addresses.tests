// Which spellings are the same address.
import server/scenarios
import ../main { printed, run_on }

with scenarios

test "a catchall takes misspellings of a name, but not its capitals or accents" {
  file = """
    domain x.test
    mailbox josé@x.test
    mailbox straße@x.test
    mailbox ann@x.test
    mailbox boss@x.test
    forward ann@x.test -> anm@x.test, ann@home.test
    catchall x.test -> boss@x.test
    """
  plan = """
    mailbox josé@x.test
      for JOSE\u{301}+CAFÉ@x.test tag café
    mailbox straße@x.test
      for STRAßE@x.test
    mailbox boss@x.test
      for STRASSE@x.test
      for ann+bills@x.test tag bills
    remote ann@home.test
      for ann+bills@x.test
    """
  addresses = [
    "JOSE\u{301}+CAFÉ@x.test",
    "josé+café@x.test",
    "STRAßE@x.test",
    "STRASSE@x.test",
    "ann+bills@x.test",
  ]
  expect run_on(file, "--message rules {addresses.join(" ")}") == printed(0, plan)
}

test "a mailbox at an IPv6 literal can be asked for as it's printed" {
  address = each("a@[IPv6:::1]", "a@[ipv6:::1]", "a@[IPv6:0::1]")
  expect run_on("domain [IPv6:::1]\nmailbox a@[IPv6:::1]", "rules {address}")
    == printed(0, "{address}\n  mailbox a@[ipv6:::1]")
}

test "an IP address is hosted in any spelling, but IPv4 isn't its IPv6 form" {
  file = """
    domain [192.0.2.1]
    domain [IPv6:2001:DB8::1]
    mailbox ann@[192.0.2.1]
    mailbox ann@[IPv6:2001:db8::0001]
    """
  output = """
    Ann+x@[192.0.2.1]
      mailbox ann@[192.0.2.1]
    ann@[ipv6:2001:db8:0:0:0:0:0:1]
      mailbox ann@[ipv6:2001:db8::1]
    ann@[IPv6:::ffff:192.0.2.1]
      remote ann@[IPv6:::ffff:192.0.2.1]
    """
  addresses = "Ann+x@[192.0.2.1] ann@[ipv6:2001:db8:0:0:0:0:0:1] ann@[IPv6:::ffff:192.0.2.1]"
  expect run_on(file, "rules {addresses}") == printed(0, output)
}

test "an international domain is its xn-- form in a recipient" {
  file = """
    domain xn--embcd.ir
    mailbox ann@xn--embcd.ir
    domain xn--mgba0gys1lma.com
    mailbox ann@xn--mgba0gys1lma.com
    domain xn--mgbh0fb7l.com
    mailbox ann@xn--mgbh0fb7l.com
    domain xn--10cl1a0b660p.lk
    mailbox ann@xn--10cl1a0b660p.lk
    domain xn--f9dt7l.com
    mailbox ann@xn--f9dt7l.com
    """
  output = """
    ann@۱۲۳.ir
      mailbox ann@xn--embcd.ir
    ann@کالا۲۴.com
      mailbox ann@xn--mgba0gys1lma.com
    ann@مثال١.com
      mailbox ann@xn--mgbh0fb7l.com
    ann@ශ්\u{200d}රී.lk
      mailbox ann@xn--10cl1a0b660p.lk
    ann@ᏣᎳᎩ.com
      mailbox ann@xn--f9dt7l.com
    """
  addresses = "ann@۱۲۳.ir ann@کالا۲۴.com ann@مثال١.com ann@ශ්\u{200d}රී.lk ann@ᏣᎳᎩ.com"
  expect run_on(file, "rules {addresses}") == printed(0, output)
}

test "an international domain is its xn-- form in a rule" {
  file = """
    domain ۱۲۳.ir
    mailbox ann@۱۲۳.ir
    forward ann@xn--embcd.ir -> ann@۱۲۳.ir, ann@کالا۲۴.com, ann@xn--mgba0gys1lma.com
    """
  output = """
    ann+news@xn--embcd.ir
      mailbox ann@xn--embcd.ir
      remote ann@کالا۲۴.com
    nobody@۱۲۳.ir
      unknown nobody@xn--embcd.ir
    """
  expect run_on(file, "rules ann+news@xn--embcd.ir nobody@۱۲۳.ir") == printed(1, output)
}
