// Follows mail for one address through the rules.
part of recipients

// The steps that mail reaches, nearest first, each with the tag that it arrives with.
type Reached = Map<Step, Str?>

// All that mail for one address reaches. For each of `steps`, `passes_to` has the positions of the
// steps that it just passes mail to. A mailbox that keeps a copy has none, so no circle through it
// counts as a loop.
type Walk { rules: read Rules, steps: Reached, passes_to: List<List<Int>> }
  // The search for circles requires this. As a claim, it would be tested again at run time.
  where passes_to.all(positions => positions.all(at => 0 <= at < passes_to.size))
  claim @passes_to.size == @steps.size
  claim every step, _ in @steps { @rules.can_occur(step) }
  claim every at, step in @steps.keys() { is_followed(@rules, @steps.keys(), step, @passes_to[at]) }

// Visits each step once, so that neither a loop nor many routes to one step can multiply the work.
// It goes breadth first and takes targets in order, so the first route to a step is the one that
// decides its tag: the shortest, and of those the one with the earlier target where they part.
fn walk_from(rules: Rules, address: Address) -> Walk {
  claim identical(result.rules, rules)
  claim are_steps_from(rules, address, result.steps.keys())

  // This isn't graph.reachable, which can't be proved to end, since its graph may be endless.
  claim never panics
  claim terminates

  first = rules.lookup(address)
  var router = rule_set.Router.new(rules), steps = Reached(), passes_to = List<List<Int>>()
  steps[first] = rule_set.own_tag(address, first)
  spec var rules_left = rules.rule_steps()
  while passes_to.size < steps.size {
    invariant passes_to.size <= steps.size and steps.has(first) and identical(router.rules, rules)
    invariant passes_to.all(positions => positions.all(at => 0 <= at < steps.size))
    invariant every step, _ in steps { rules.can_occur(step) }
    invariant every at, positions in passes_to {
      is_followed(rules, steps.keys(), steps.keys()[at], positions)
    }

    invariant every at, step in steps.keys() {
      step == first or any earlier in 0..at { rules.next_steps(steps.keys()[earlier]).has(step) }
    }

    invariant every step in rules.rule_steps() {
      rules_left.has(step) or any at in 0..passes_to.size { steps.keys()[at] == step }
    }

    decreases (rules_left.size, steps.size - passes_to.size)

    done = passes_to.size

    // Either this step is a rule, which is taken only once, or it's an end, which adds no steps.
    spec current = steps.keys()[done]
    spec before = steps.keys()
    spec were_left = rules_left
    prove every at in 0..done { before[at] != current }
    prove rules.next_steps(current).is_empty() or rules_left.has(current)
    spec rules_left = rules_left.filter(step => step != current)
    prove rules_left.size <= were_left.size
    prove if were_left.has(current) { rules_left.size < were_left.size }
    onward = router.follow(steps.key_at(done))
    positions = add_hops(edit steps, onward.hops, carried: steps.value_at(done))
    prove every at in 0..before.size { steps.keys()[at] == before[at] }
    prove every at in before.size..steps.size {
      rules.next_steps(steps.keys()[done]).has(steps.keys()[at])
    }

    prove if rules.next_steps(current).is_empty() { steps.size == before.size }
    passes_to.push(if onward.keeps_copy { [] } else { positions })
  }

  Walk { rules, steps, passes_to }
}

// Adds each hop's step if it's new, and returns their positions. A hop's own tag replaces the one
// that's carried.
fn add_hops(edit steps: Reached, take hops: List<rule_set.Hop>, take carried: Str?) -> List<Int> {
  spec before = (old steps).keys()
  spec nexts = (old hops).map(hop => hop.step)

  claim before.size <= steps.size <= before.size + nexts.size
  claim every at, step in before { steps.keys()[at] == step }
  claim every at in before.size..steps.size { nexts.has(steps.keys()[at]) }
  claim result.all(at => 0 <= at < steps.size)
  claim are_positions_of(steps.keys(), nexts, result)

  var positions = List<Int>()
  positions.reserve(hops.size)
  for i, hop in take hops {
    invariant before.size <= steps.size <= before.size + i
    invariant every at, step in before { steps.keys()[at] == step }
    invariant every at in before.size..steps.size { nexts.has(steps.keys()[at]) }
    invariant positions.all(at => 0 <= at < steps.size)
    invariant are_positions_of(steps.keys(), nexts[..i], positions)

    positions.push(steps.position_or_insert(hop.step, hop.tag else carried))
  }

  positions
}
