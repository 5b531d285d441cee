// Expanding one address into its destinations.
import ./helpers { address_of, alias, catchall, forward, name_of, office, outcome }

test "an address with no rule is a mailbox, remote or unknown" {
  expect outcome(office(), "Ann+news") == "mailbox ann"
  expect outcome(office(), "Dee+X@far.example") == "remote Dee+X@far.example"
  expect outcome(office(), "dee") == "unknown dee"
}

test "aliases, forwards, tags and catchalls lead into one another" {
  var rules = office()
  catchall(edit rules, "example.com", "team+lost")
  alias(edit rules, "team", "bob+team ann")
  forward(edit rules, "bob", "bob@far.example")
  expect outcome(rules, "anybody") == "mailbox ann, remote bob@far.example"
}

test "a destination appears once, however many routes and spellings reach it" {
  var rules = office()
  alias(edit rules, "all", "sales support ANN ann+all Dee@far.example")
  alias(edit rules, "sales", "ann bob dee@FAR.example ghost")
  alias(edit rules, "support", "sales bob+help ghost")
  expect outcome(rules, "all") == "mailbox ann, remote Dee@far.example, mailbox bob, unknown ghost"
}

test "only another server knows what its tags mean" {
  var rules = office()
  alias(edit rules, "both", "dee+a@far.example dee+b@far.example")
  expect outcome(rules, "both+c") == "remote dee+a@far.example, remote dee+b@far.example"
}

test "routes that double at each level don't multiply the work" {
  var rules = office()
  for level in 0..100 {
    for side in ["a", "b"] {
      alias(edit rules, "{side}{level}", "a{level + 1} b{level + 1}")
    }
  }

  for side in ["a", "b"] { alias(edit rules, "{side}100", "ann") }
  expect outcome(rules, "a0") == "mailbox ann"
}

test "expand fails unless every route delivers, and still says who can be reached" {
  var rules = office()
  alias(edit rules, "good", "ann")
  alias(edit rules, "stale", "ann ghost")
  alias(edit rules, "echo", "echo ann")
  ann: List<Destination> = [:mailbox(name_of("ann"))]
  expect expand(rules, address_of("good")) == ann
  expect expand(rules, address_of(each("stale", "echo"))) fails Incomplete { expansion }
    and expansion.destinations == ann
}

test "the failure's message has each problem" {
  var rules = office()
  alias(edit rules, "a", "a ghost")
  expect expand(rules, address_of("a")) fails problem
    and "{problem}" == "loop alias a@example.com -> alias a@example.com; unknown ghost@example.com"
}
