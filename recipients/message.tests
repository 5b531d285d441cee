// A message's plan: its deliveries, their spelling and its failures.
import ./helpers { alias, office, planned }

test "no recipients give an empty plan" {
  expect plan_message(office(), []) == Plan { deliveries: [], failures: [] }
}

test "a message reaches each destination once, for every recipient that leads there" {
  var rules = office()
  alias(edit rules, "team", "bob ann")
  expect planned(rules, "cy team ann")
    == ["mailbox cy for cy", "mailbox bob for team", "mailbox ann for team, ann"]
}

test "recipients that are the same address count as the first" {
  expect planned(
    office(),
    "Ann Ghost bob ann@EXAMPLE.com ghost JOSE\u{301}@far.example josé@far.example",
  )
    == [
      "mailbox ann for Ann",
      "mailbox bob for bob",
      "remote JOSE\u{301}@far.example for JOSE\u{301}@far.example",
      "failed Ghost: unknown ghost",
    ]
}

test "a remote address keeps a rule's spelling, wherever the sender's own stands" {
  var rules = office()
  alias(edit rules, "team", "Dee@far.example")
  expect planned(rules, "team DEE@far.example")
    == ["remote Dee@far.example for team, DEE@far.example"]
  expect planned(rules, "DEE@far.example team")
    == ["remote Dee@far.example for DEE@far.example, team"]
}

test "each recipient that fails has all of its own problems, and stops nobody else" {
  var rules = office()
  alias(edit rules, "echo", "echo")
  alias(edit rules, "team", "ghost echo ann")
  expect planned(rules, "echo team ghost bob") == [
    "mailbox ann for team",
    "mailbox bob for bob",
    "failed echo: loop alias echo -> alias echo",
    "partial team: loop alias echo -> alias echo, unknown ghost",
    "failed ghost: unknown ghost",
  ]
}
