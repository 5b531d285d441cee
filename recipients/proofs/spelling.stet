// Why two spellings of one address go to the same places.
part of recipients

// So a message loses nothing by leaving out a recipient that's a repeat.
proof fn spelling_is_ignored(rules: Rules, a: Address, b: Address, name: Name) {
  require can_expand(rules, a), can_expand(rules, b)
  require a.name == b.name

  claim leads_to_any_spelling(rules, a, name) == leads_to_any_spelling(rules, b, name)

  if leads_to_any_spelling(rules, a, name) { another_spelling_leads_there(rules, a, b, name) }
  if leads_to_any_spelling(rules, b, name) { another_spelling_leads_there(rules, b, a, name) }
}

proof fn another_spelling_leads_there(rules: Rules, a: Address, b: Address, name: Name) {
  require can_expand(rules, a), can_expand(rules, b)
  require a.name == b.name, leads_to_any_spelling(rules, a, name)

  claim leads_to_any_spelling(rules, b, name)

  a_step_leads_there(rules, a, name)
  a_step_leads_there(rules, b, name)
  steps = walk_from(rules, a).steps.keys()
  if steps.find_where(step => ends_at(step, name)) is some(at) {
    another_spelling_takes_the_step(rules, a, b, steps, walk_from(rules, b).steps.keys(), at)
  }
}

// Only a remote address's own step has its spelling in it.
proof fn another_spelling_takes_the_step(
  rules: Rules,
  a: Address,
  b: Address,
  steps: [Step],
  others: [Step],
  at: Int,
) {
  require are_steps_from(rules, a, steps), are_steps_from(rules, b, others)
  require a.name == b.name, 0 <= at < steps.size

  claim others.has(
    if steps[at] == :remote(a) and rules.lookup(a) == :remote(a) { :remote(b) } else { steps[at] }
  )

  decreases at

  prove rules.lookup(a) == rules.lookup(b)
    or (rules.lookup(a) == :remote(a) and rules.lookup(b) == :remote(b))

  if steps[..at].find_where(step => rules.next_steps(step).has(steps[at])) is some(earlier) {
    another_spelling_takes_the_step(rules, a, b, steps, others, earlier)
  }
}
