// A stranger's long tags mustn't be copied for each destination.
import sim
import ./helpers { address_of, alias, catchall, domain_of, forward, name_of, office }
import ./recipients { Rules, plan_message }

// A few copies of each tag are allowed, but nothing like one for each of a thousand mailboxes.
const bytes_for_long_tags = 5 * 230 * 20

// The ways in which a name can pass its mail on to a list.
type Hop = alias | forward | kept_copy | catchall | loop | unknown_name
type Hops = List<Hop> where it.size <= 4

// The office, with a thousand more mailboxes on the list `all`.
fn large_office() -> Rules {
  var rules = office()
  members = List.filled_by(1000, i => "m{i}")
  for member in members { rules.add_mailbox(name_of(member)) }
  alias(edit rules, "all", members.join(" "))
  rules
}

// How many bytes it takes to plan a message to five addresses of a name, with tags of this size.
fn bytes_to_plan(rules: Rules, name: Str, tag_size: Size) -> Int {
  given = List.filled_by(5, i => address_of("{name}+{i.zero_pad(tag_size)}"))
  sim.bytes_allocated(() => { _ = plan_message(rules, given) })
}

test "a list's long tags aren't copied for each of its mailboxes" {
  rules = large_office()
  expect bytes_to_plan(rules, "all", 230) - bytes_to_plan(rules, "all", 3) <= bytes_for_long_tags
}

test "a tag's size costs no more for many destinations, whatever rules carry it" (hops: Hops) {
  var rules = large_office(), next = "all"
  for i, hop in hops {
    name = "hop{i}"
    if hop is :forward | :kept_copy { rules.add_mailbox(name_of(name)) }
    match hop {
      :alias => alias(edit rules, name, next)
      :forward => forward(edit rules, name, "{next} {name}@far.example")
      :kept_copy => forward(edit rules, name, "{name} {next}")
      :loop => alias(edit rules, name, "{name} {next}")
      :unknown_name => alias(edit rules, name, "ghost {next}")
      :catchall => {
        rules.add_domain(domain_of("{name}.example"))
        catchall(edit rules, "{name}.example", next)
        alias(edit rules, name, "anybody@{name}.example")
      }
    }

    next = name
  }

  expect bytes_to_plan(rules, next, 230) - bytes_to_plan(rules, next, 3) <= bytes_for_long_tags
}
