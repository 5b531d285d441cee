// The words in which claims speak of one address's mail. None of this runs.
part of recipients

// Whether no rule in `steps` has lapsed, and each in `lapsed` has.
spec fn are_sorted_out(rules: Rules, steps: Reached, lapsed: Set<Step>) -> Bool {
  (every step, _ in steps { rules.can_occur(step) })
    and every step in lapsed { rules.has_lapsed(step) }
}

// Whether `steps` has all that follows from each of its steps, as `reached_steps` returns them.
spec fn is_whole_walk(rules: Rules, steps: Reached) -> Bool {
  every step, _ in steps {
    rules.can_occur(step) and every next in rules.next_steps(step) { steps.has(next) }
  }
}

// Whether `destinations` has one for each mailbox and remote address among `steps`, and no other.
spec fn are_destinations_of(steps: [Step], destinations: [Destination]) -> Bool {
  (every step in steps {
    match step {
      :mailbox(name) => any found in destinations { found.name() == name }
      :remote(address) => any found in destinations { found.name() == address.name }
      :alias(_) | :forward(_) | :catchall(_) | :unknown(_) | :retired(_) => true
    }
  })
    and (every found in destinations {
      match found {
        :mailbox(name) => steps.has(:mailbox(name))
        :remote(address) => steps.has(:remote(address))
      }
    })
    and every i, found in destinations {
      every j in 0..i { destinations[j].name() != found.name() }
    }
}

// Whether mail for this recipient alone would reach the destination that has this name.
spec fn leads_to(rules: Rules, recipient: Address, name: Name) -> Bool {
  opaque
  any found in expand_partial(rules, recipient).destinations { found.name() == name }
}

// Whether mail for this recipient alone would reach this destination, in this very spelling.
spec fn reaches(rules: Rules, recipient: Address, destination: Destination) -> Bool {
  opaque
  expand_partial(rules, recipient).destinations.has(destination)
}

spec fn has_problem(rules: Rules, recipient: Address) -> Bool {
  alone = expand_partial(rules, recipient)
  alone.loops.size > 0 or alone.unknown.size > 0
}

spec fn just_passes(rules: Rules, from: Step, to: Step) -> Bool {
  not rules.keeps_copy(from) and rules.next_steps(from).has(to)
}

spec fn is_loop(rules: Rules, steps: [Step], path: [Step]) -> Bool {
  path.size > 0
    and (every step in path { steps.has(step) })
    and (every i in 1..path.size { just_passes(rules, path[i - 1], path[i]) })
    and just_passes(rules, path[path.size - 1], path[0])
}

// Whether each of `loops` is a loop among `steps`, and every loop there shares a rule with one.
spec fn are_loops_of(rules: Rules, steps: [Step], loops: [Loop]) -> Bool {
  (every found in loops { is_loop(rules, steps, found.path) }) and every path: List<Step> {
    if is_loop(rules, steps, path) {
      any step in path { is_reported(loops, step) }
    }
  }
}

spec fn are_loops_apart(loops: [Loop]) -> Bool {
  every i, found in loops {
    found.path.all_distinct(step => step) and every j in 0..i {
      every step in found.path { not loops[j].path.has(step) }
    }
  }
}

spec fn is_reported(loops: [Loop], step: Step) -> Bool {
  any found in loops { found.path.has(step) }
}
