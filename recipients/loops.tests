// Telling a kept copy apart from a loop.
import ./helpers { alias, catchall, forward, office, outcome }

test "a mailbox that forwards to itself keeps a copy" {
  var rules = office()
  forward(edit rules, "ann", "{each("ann", "ANN", "ann+kept")} bob")
  forward(edit rules, "cy", "cy")
  expect outcome(rules, each("ann", "ann+news")) == "mailbox ann, mailbox bob"
  expect outcome(rules, "cy") == "mailbox cy"
}

test "a circle on which somebody keeps a copy isn't a loop" {
  var rules = office()
  forward(edit rules, "ann", "ann bob cy")
  forward(edit rules, "bob", "bob ann")
  forward(edit rules, "cy", "ann")
  expect outcome(rules, each("ann", "cy")) == "mailbox ann, mailbox bob"
  expect outcome(rules, "bob") == "mailbox bob, mailbox ann"
}

test "a kept copy doesn't hide a loop behind it" {
  var rules = office()
  forward(edit rules, "ann", "ann bob")
  forward(edit rules, "bob", "ann cy")
  forward(edit rules, "cy", "bob")
  expect outcome(rules, "ann") == "mailbox ann, loop forward bob -> forward cy -> forward bob"
}

test "a forward that comes back through an alias isn't a kept copy" {
  var rules = office()
  forward(edit rules, "ann", "team")
  alias(edit rules, "team", "ann bob")
  expect outcome(rules, "ann") == "mailbox bob, loop forward ann -> alias team -> forward ann"
}

test "a circle that just passes mail around is a loop, with its path" {
  var rules = office()
  alias(edit rules, "entry", "ann")
  forward(edit rules, "ann", "team+x")
  alias(edit rules, "team", "bob")
  forward(edit rules, "bob", "ANN")
  expect outcome(rules, "entry") == "loop forward ann -> alias team -> forward bob -> forward ann"
  expect outcome(rules, "bob+x") == "loop forward bob -> forward ann -> alias team -> forward bob"
  expect outcome(rules, "cy") == "mailbox cy"
}

test "an alias that names itself has no mailbox to keep a copy in" {
  var rules = office()
  alias(edit rules, "team", "{each("team", "team+x")} ann")
  expect outcome(rules, "team") == "mailbox ann, loop alias team -> alias team"
}

test "a catchall that sends to an unknown name of its own is a loop" {
  var rules = office()
  catchall(edit rules, "example.com", "ghost")
  expect outcome(rules, "dee") == "loop catchall example.com -> catchall example.com"
}
