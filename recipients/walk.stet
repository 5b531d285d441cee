// Follows mail for one address through the rules.
part of recipients

// The steps that mail for one address reaches, nearest first, each with the tag that it arrives
// with.
type Reached = Map<Step, Str?>

// Visits each step once, so that neither a loop nor many routes to one step can multiply the work.
// It goes breadth first and takes targets in order, so the first route to a step is the one that
// decides its tag: the shortest, and of those the one with the earlier target where they part.
fn reached_steps(rules: Rules, address: Address) -> Reached {
  // It has the first step and all that follows from it, and each other step follows an earlier one.
  claim result.has(rules.lookup(address))
  claim every step, _ in result { rules.can_occur(step) }
  claim every step, _ in result {
    every next in rules.next_steps(step) { result.has(next) }
  }

  claim every at, step in result.keys() {
    step == rules.lookup(address)
      or any earlier in 0..at { rules.next_steps(result.keys()[earlier]).has(step) }
  }

  // This isn't graph.reachable, which can't be proved to end, since its graph may be endless.
  claim never panics
  claim terminates

  first = rules.lookup(address)
  var steps = Reached(), lapsed = Set<Step>(), done = 0
  steps[first] = rule_set.own_tag(address, first)
  spec var rules_left = rules.rule_steps()
  while done < steps.size {
    invariant 0 <= done <= steps.size and steps.has(first)
    invariant are_sorted_out(rules, steps, lapsed)
    invariant every at in 0..done {
      every next in rules.next_steps(steps.keys()[at]) { steps.has(next) }
    }

    invariant every at, step in steps.keys() {
      step == first or any earlier in 0..at { rules.next_steps(steps.keys()[earlier]).has(step) }
    }

    invariant every step in rules.rule_steps() {
      rules_left.has(step) or any at in 0..done { steps.keys()[at] == step }
    }

    decreases (rules_left.size, steps.size - done)

    // Either this step is a rule, which is taken only once, or it's an end, which adds no steps.
    spec current = steps.keys()[done]
    spec before = steps.keys()
    spec were_left = rules_left
    prove every at in 0..done { before[at] != current }
    prove rules.next_steps(current).is_empty() or rules_left.has(current)
    spec rules_left = rules_left.filter(step => step != current)
    prove rules_left.size <= were_left.size
    prove if were_left.has(current) { rules_left.size < were_left.size }
    add_next_steps(rules, edit steps, edit lapsed, done)
    prove every at in 0..before.size { steps.keys()[at] == before[at] }
    prove every at in before.size..steps.size {
      rules.next_steps(steps.keys()[done]).has(steps.keys()[at])
    }

    prove if rules.next_steps(current).is_empty() { steps.size == before.size }
    done += 1
  }

  steps
}

// Adds the new steps that the one at `at` sends mail to. A target's own tag replaces the one
// carried. Each rule that's met ends up in `steps` or in `lapsed`, so that it's examined only once.
fn add_next_steps(rules: Rules, edit steps: Reached, edit lapsed: Set<Step>, at: Size) {
  from rules
  require at < steps.size

  spec before = (old steps).keys()
  spec nexts = rules.next_steps(before[at])
  spec were_sorted_out = are_sorted_out(rules, old steps, old lapsed)

  claim before.size <= steps.size <= before.size + nexts.size
  claim every i, step in before { steps.keys()[i] == step }
  claim if were_sorted_out { are_sorted_out(rules, steps, lapsed) }
  claim if were_sorted_out {
    every i in before.size..steps.size { nexts.has(steps.keys()[i]) }
  }

  claim if were_sorted_out {
    every step: Step {
      steps.has(step) == ((old steps).has(step) or nexts.has(step))
    }
  }

  carried: Str? = steps.value_at(at)
  targets = rules.targets_of(steps.key_at(at))
  for i, written in take rules.written_steps(steps.key_at(at)) {
    invariant before.size <= steps.size <= before.size + i
    invariant every j, step in before { steps.keys()[j] == step }
    invariant if were_sorted_out { are_sorted_out(rules, steps, lapsed) }
    invariant if were_sorted_out {
      every j in before.size..steps.size { nexts.has(steps.keys()[j]) }
    }

    invariant if were_sorted_out {
      every step: Step {
        steps.has(step) == ((old steps).has(step) or nexts[..i].has(step))
      }
    }

    var next = written
    if next is :forward(_) | :catchall(_) {
      if steps.has(next) { continue }
      if lapsed.has(next) or rules.has_lapsed(next) {
        lapsed.add(next)
        next = rule_set.next_match(targets[i], next)
      }
    }

    _ = steps.get_or_insert(next, rule_set.own_tag(targets[i], next) else carried)
  }
}
