// Ties an address's expansion to the steps that its mail reaches.
part of recipients

// Whether this call returns, which only running out of memory can stop. The plainer `returns _`
// makes `stet add` warn each of our users that its meaning has changed.
spec fn can_expand(rules: Rules, address: Address) -> Bool {
  not (if expand_partial(rules, address) returns _expansion { false })
}

spec fn ends_at(step: Step, name: Name) -> Bool {
  step == :mailbox(name) or (step is :remote(address) and address.name == name)
}

proof fn a_step_leads_there(rules: Rules, address: Address, name: Name) {
  require can_expand(rules, address)

  spec steps = walk_from(rules, address).steps.keys()

  claim leads_to_any_spelling(rules, address, name) == any step in steps { ends_at(step, name) }

  destinations = expand_partial(rules, address).destinations
  prove are_destinations_of(steps, destinations)
  prove leads_to_any_spelling(rules, address, name)
    == any found in destinations { found.name() == name }
}

// A remote destination is a rule's target, unless it's the recipient itself.
proof fn a_remote_destination_is_a_target(rules: Rules, recipient: Address, address: Address) {
  require can_expand(rules, recipient), leads_to_exact_spelling(rules, recipient, :remote(address))

  claim rules.lookup(recipient) == :remote(address)
    or any step: Step { rules.targets_of(step).has(address) }

  prove expand_partial(rules, recipient).destinations.has(:remote(address))

  steps = walk_from(rules, recipient).steps.keys()
  prove steps.has(:remote(address))
  if steps.first_where(step => rules.next_steps(step).has(:remote(address))) is some(step)
      and rules.next_steps(step).find(:remote(address)) is some(i) {
    prove rules.targets_of(step)[i] == address
  }
}

proof fn kept_copies_are_delivered(rules: Rules, steps: [Step], destinations: [Destination]) {
  require are_destinations_of(steps, destinations)
  require every step in steps {
    rules.can_occur(step) and every next in rules.next_steps(step) { steps.has(next) }
  }

  claim every step in steps {
    if step is :forward(name) and rules.keeps_copy(step) { destinations.has(:mailbox(name)) }
  }

  prove every step in steps {
    if step is :forward(name) and rules.keeps_copy(step) { steps.has(:mailbox(name)) }
  }

  prove every step in steps {
    if step is :mailbox(name) { destinations.has(:mailbox(name)) }
  } by {
    if step is :mailbox(name)
        and destinations.first_where(found => found.name() == name) is some(found) {
      prove rules.can_occur(step)
      if found is :remote(address) {
        prove steps.has(:remote(address)) and rules.can_occur(:remote(address))
      }

      prove found == :mailbox(name)
    }
  }
}

// Mail that stops at a step gives a line there.
proof fn some_line_is_given(rules: Rules, steps: [Step], expansion: Expansion) {
  require every step in steps { rules.can_occur(step) }
  require are_destinations_of(steps, expansion.destinations), are_unknown_names_of(steps, expansion)

  claim if any step in steps { rules.next_steps(step).is_empty() } {
    expansion.destinations.size + expansion.loops.size + expansion.unknown.size > 0
  }

  if steps.first_where(step => rules.next_steps(step).is_empty()) is some(end) {
    prove rules.can_occur(end)
    prove expansion.destinations.size > 0 or end is :unknown(_) | :retired(_)
    if expansion.destinations.is_empty() and expansion.loops.is_empty() {
      if steps.first_where(step => step is :unknown(_)) is some(:unknown(name)) {
        prove steps.has(:unknown(name)) and expansion.unknown.has(name)
      } else if end is :retired(name) {
        prove steps.has(:retired(name)) and expansion.unknown.has(name)
      }
    }
  }
}
