// What an administrator can count on after retiring a name, and why.
part of recipients

// Mail sent straight to a retired name reaches nobody, and is unknown, tag and all.
pub proof fn a_retired_name_is_unknown(rules: Rules, address: Address) {
  require can_expand(rules, address), rules.is_retired(address.name)

  spec expansion = expand_partial(rules, address)

  claim expansion.destinations.is_empty() and expansion.loops.is_empty()
  claim every name: Name { expansion.unknown.has(name) == (name == address.name) }

  steps = walk_from(rules, address).steps.keys()
  prove rules.lookup(address) == :retired(address.name)
  prove steps[0] == :retired(address.name)
  prove rules.next_steps(steps[0]).is_empty()
  if steps.size > 1 { prove steps[1] == steps[0] }
  prove steps.size == 1
  if expansion.destinations.size > 0 { prove expansion.destinations.has(expansion.destinations[0]) }
  if expansion.loops.size > 0 { prove is_loop(rules, steps, expansion.loops[0].path) }
}

// Everyone else on a list gets the message, just as if the list didn't name a retired address.
pub proof fn retired_targets_change_no_destination(
  a: Rules,
  b: Rules,
  address: Address,
  name: Name,
) {
  require can_expand(a, address), can_expand(b, address)
  require differ_only_in_retired_targets(a, b)

  claim leads_to_any_spelling(a, address, name) == leads_to_any_spelling(b, address, name)

  they_differ_both_ways(a, b)
  if leads_to_any_spelling(a, address, name) { other_rules_lead_there(a, b, address, name) }
  if leads_to_any_spelling(b, address, name) { other_rules_lead_there(b, a, address, name) }
}

// Whether each address meets the same rule in both, and each rule has the same targets apart from
// retired ones. A mailbox's own tag in its forward doesn't count as retired.
spec fn differ_only_in_retired_targets(a: Rules, b: Rules) -> Bool {
  (every address: Address { a.lookup(address) == b.lookup(address) }) and every step: Step {
    every target: Address {
      a.is_kept_copy(step, target) == b.is_kept_copy(step, target)
        and (a.passes_over(step, target)
          or a.targets_of(step).has(target) == b.targets_of(step).has(target))
    }
  }
}

proof fn they_differ_both_ways(a: Rules, b: Rules) {
  require differ_only_in_retired_targets(a, b)

  claim differ_only_in_retired_targets(b, a)

  prove every target: Address { a.is_retired(target.name) == b.is_retired(target.name) } by {
    prove a.is_retired(target.name) == (a.lookup(target) is :retired(_))
    prove b.is_retired(target.name) == (b.lookup(target) is :retired(_))
  }
}

proof fn other_rules_lead_there(a: Rules, b: Rules, address: Address, name: Name) {
  require can_expand(a, address), can_expand(b, address)
  require differ_only_in_retired_targets(a, b), leads_to_any_spelling(a, address, name)

  claim leads_to_any_spelling(b, address, name)

  a_step_leads_there(a, address, name)
  a_step_leads_there(b, address, name)
  steps = walk_from(a, address).steps.keys()
  if steps.find_where(step => ends_at(step, name)) is some(at) {
    other_rules_take_the_step(a, b, address, steps, walk_from(b, address).steps.keys(), at)
  }
}

proof fn other_rules_take_the_step(
  a: Rules,
  b: Rules,
  address: Address,
  steps: [Step],
  others: [Step],
  at: Int,
) {
  require are_steps_from(a, address, steps), are_steps_from(b, address, others)
  require differ_only_in_retired_targets(a, b), 0 <= at < steps.size

  claim steps[at] is :retired(_) or others.has(steps[at])

  decreases at

  if steps[..at].find_where(step => a.next_steps(step).has(steps[at])) is some(earlier) {
    other_rules_take_the_step(a, b, address, steps, others, earlier)
    other_rules_send_it_on(a, b, steps[earlier], steps[at])
  }
}

proof fn other_rules_send_it_on(a: Rules, b: Rules, step: Step, next: Step) {
  require differ_only_in_retired_targets(a, b), a.next_steps(step).has(next)

  claim next is :retired(_) or b.next_steps(step).has(next)

  if next is not :retired(_) and a.next_steps(step).find(next) is some(i) {
    target = a.targets_of(step)[i]
    prove a.lookup(target) == b.lookup(target) and not a.passes_over(step, target)
    prove b.targets_of(step).has(target)
    if b.targets_of(step).find(target) is some(j) { prove b.next_steps(step)[j] == next }
  }
}
