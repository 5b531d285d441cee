// Which tag mail brings to a mailbox.
import ./helpers { alias, anns_tag, office }

test "a tag is all that follows the known name's plus sign, spelled as a name is" {
  var rules = office()
  alias(edit rules, "c++", "ann")
  alias(edit rules, "İpek", "ann")
  expect anns_tag(rules, each("ann", "ann+", "c++", "c+++")) == none
  expect anns_tag(rules, "ann++") == "+"
  expect anns_tag(rules, "c+++Help+") == "help+"
  expect anns_tag(rules, each("İPEK+CAFÉ", "i\u{307}pek+cafe\u{301}")) == "café"
}

test "the route through the fewest rules decides the tag, even if it brings none" {
  var rules = office()
  alias(edit rules, "far", "ann+far")
  alias(edit rules, "team", "far ann")
  expect anns_tag(rules, "team") == none
  expect anns_tag(rules, "team+news") == "news"
}

test "equally short routes are decided where they part, and not where they meet" {
  var rules = office()
  alias(edit rules, "left", "bob cy ann+left")
  alias(edit rules, "right", "ann+right")
  alias(edit rules, "team", "left right")
  alias(edit rules, "twice", "ann+first ann+second")
  expect anns_tag(rules, "team") == "left"
  expect anns_tag(rules, "twice") == "first"
}

test "a tag that's picked up on the way around a loop isn't used" {
  var rules = office()
  alias(edit rules, "echo", "echo+again ann")
  expect anns_tag(rules, "echo") == none
}

test "tags that multiply at each level don't multiply the work" {
  var rules = office()
  for level in 0..100 {
    alias(edit rules, "r{level}", "r{level + 1}+a{level} r{level + 1}+b{level}")
  }

  alias(edit rules, "r100", "ann")
  expect anns_tag(rules, "r0") == "a99"
}
