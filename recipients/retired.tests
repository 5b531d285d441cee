// What becomes of mail that meets a retired name.
import ./helpers {
  address_of, addresses_of, alias, anns_tag, catchall, forward, name_of, office, outcome, planned,
}
import ./recipients { Rules, expand }

// The office, after dee, eve and ann+shop were retired.
fn office_with_leavers() -> Rules {
  var rules = office()
  for name in ["dee", "eve", "ann+shop"] { rules.add_retired(name_of(name)) }
  rules
}

test "expand fails for a retired name, but not for a list that names one" {
  var rules = office_with_leavers()
  alias(edit rules, "team", "dee ann")
  expect expand(rules, address_of("team")) == [:mailbox(name_of("ann"))]
  expect expand(rules, address_of("Dee+X")) fails problem
    and "{problem}" == "unknown dee+x@example.com"
}

test "mail that leads only to retired names fails, and doesn't vanish" {
  var rules = office_with_leavers()
  alias(edit rules, "sales", "Dee+Sales eve EVE")
  forward(edit rules, "bob", "sales")
  catchall(edit rules, "example.com", "bob eve")
  expect outcome(rules, each("sales", "bob+x")) == "unknown dee+sales, unknown eve"
  expect outcome(rules, "anybody") == "unknown eve, unknown dee+sales"
  expect planned(rules, "sales ann")
    == ["mailbox ann for ann", "failed sales: unknown dee+sales, unknown eve"]
}

test "a list of retired names is passed over too, if anything else becomes of the mail" {
  var rules = office_with_leavers()
  alias(edit rules, "sales", "dee eve")
  alias(edit rules, "team", "sales ann")
  alias(edit rules, "stale", "sales ghost")
  alias(edit rules, "echo", "sales echo")
  expect outcome(rules, "team") == "mailbox ann"
  expect outcome(rules, "stale") == "unknown ghost"
  expect outcome(rules, "echo") == "loop alias echo -> alias echo"
  expect planned(rules, "team sales")
    == ["mailbox ann for team", "failed sales: unknown dee, unknown eve"]
}

test "a retired plus address stops no carried tag, and lends no tag to the next target" {
  var rules = office_with_leavers()
  alias(edit rules, "team", "dee+old ann+shop ann")
  expect anns_tag(rules, "team") == none
  expect anns_tag(rules, "team+shop") == "shop"
}

test "a forward to a retired plus address of its own still keeps a copy" {
  var rules = office_with_leavers()
  forward(edit rules, "ann", "ann+shop bob")
  forward(edit rules, "cy", "ann+shop")
  expect outcome(rules, "ann") == "mailbox ann, mailbox bob"
  expect outcome(rules, "cy") == "mailbox cy"
  expect anns_tag(rules, "ann+news") == "shop"
  expect outcome(rules, "ann+shop") == "unknown ann+shop"
}

test "rules that are added later can make a forward lapse, and bring it back" {
  var rules = office()
  forward(edit rules, "bob", "dee+work")
  rules.add_retired(name_of("dee"))
  expect outcome(rules, "bob") == "mailbox bob"
  expect rules.add_forward(name_of("bob"), addresses_of("ann")) fails :already_forwarded(_)
  rules.add_mailbox(name_of("dee+work"))
  expect outcome(rules, "bob") == "mailbox dee+work"
}
