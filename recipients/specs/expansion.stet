// The words in which claims speak of one address's mail. None of this runs.
part of recipients

// Whether `steps` has an address's first step and all that follows from it, and each other step
// follows from an earlier one.
spec fn are_steps_from(rules: Rules, address: Address, steps: [Step]) -> Bool {
  steps.has(rules.lookup(address))
    and (every step in steps {
      every next in rules.next_steps(step) { steps.has(next) }
    })
    and every at, step in steps {
      step == rules.lookup(address)
        or any earlier in 0..at { rules.next_steps(steps[earlier]).has(step) }
    }
}

// Whether `positions` says where each of `wanted` stands in `steps`.
spec fn are_positions_of(steps: [Step], wanted: [Step], positions: [Int]) -> Bool {
  positions.size == wanted.size
    and every i, at in positions { 0 <= at < steps.size and steps[at] == wanted[i] }
}

// Whether `steps` has all that `step` sends mail to, and `passes_to` has their positions, unless
// it keeps a copy.
spec fn is_followed(rules: Rules, steps: [Step], step: Step, passes_to: [Int]) -> Bool {
  (every next in rules.next_steps(step) { steps.has(next) })
    and if rules.keeps_copy(step) {
      passes_to.is_empty()
    } else {
      are_positions_of(steps, rules.next_steps(step), passes_to)
    }
}

// Whether `destinations` has one for each mailbox and remote address among `steps`, and no other.
spec fn are_destinations_of(steps: [Step], destinations: [Destination]) -> Bool {
  (every step in steps {
    match step {
      :mailbox(name) => any found in destinations { found.name() == name }
      :remote(address) => any found in destinations { found.name() == address.name }
      :alias(_) | :forward(_) | :catchall(_) | :unknown(_) | :retired(_) => true
    }
  })
    and (every found in destinations {
      match found {
        :mailbox(name) => steps.has(:mailbox(name))
        :remote(address) => steps.has(:remote(address))
      }
    })
    and every i, found in destinations {
      every j in 0..i { destinations[j].name() != found.name() }
    }
}

// Whether an expansion's unknown names are those among `steps`, or the retired ones there if it has
// nothing else.
spec fn are_unknown_names_of(steps: [Step], expansion: Expansion) -> Bool {
  has_nothing_else = expansion.destinations.is_empty()
    and expansion.loops.is_empty()
    and every step in steps { step is not :unknown(_) }
  every name: Name {
    expansion.unknown.has(name)
      == steps.has(if has_nothing_else { :retired(name) } else { :unknown(name) })
  }
}

// Whether mail for this recipient alone would reach the destination that has this name.
spec fn leads_to_any_spelling(rules: Rules, recipient: Address, name: Name) -> Bool {
  opaque
  any found in expand_partial(rules, recipient).destinations { found.name() == name }
}

// Whether mail for this recipient alone would reach this destination, in this very spelling.
spec fn leads_to_exact_spelling(
  rules: Rules,
  recipient: Address,
  destination: Destination,
) -> Bool {
  opaque
  expand_partial(rules, recipient).destinations.has(destination)
}

spec fn has_problem(rules: Rules, recipient: Address) -> Bool {
  alone = expand_partial(rules, recipient)
  alone.loops.size > 0 or alone.unknown.size > 0
}

spec fn just_passes(rules: Rules, from: Step, to: Step) -> Bool {
  not rules.keeps_copy(from) and rules.next_steps(from).has(to)
}

spec fn is_loop(rules: Rules, steps: [Step], path: [Step]) -> Bool {
  path.size > 0
    and (every step in path { steps.has(step) })
    and (every i in 1..path.size { just_passes(rules, path[i - 1], path[i]) })
    and just_passes(rules, path[path.size - 1], path[0])
}

// Whether each of `loops` is a loop among `steps`, and every loop there shares a rule with one.
spec fn are_loops_of(rules: Rules, steps: [Step], loops: [Loop]) -> Bool {
  (every found in loops { is_loop(rules, steps, found.path) }) and every path: List<Step> {
    if is_loop(rules, steps, path) {
      any step in path { is_reported(loops, step) }
    }
  }
}

spec fn are_loops_apart(loops: [Loop]) -> Bool {
  every i, found in loops {
    found.path.all_distinct(step => step) and every j in 0..i {
      every step in found.path { not loops[j].path.has(step) }
    }
  }
}

spec fn is_reported(loops: [Loop], step: Step) -> Bool {
  any found in loops { found.path.has(step) }
}
