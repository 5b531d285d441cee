// Expands an email address through an administrator's rules into its final destinations.

pub module

// A mail server calls this on any address that a stranger sends.
must not panic

part message, proofs/message, proofs/recipients, proofs/retired

import ./address as addresses
import ./circles
import ./rules as rule_set

pub type Address = addresses.Address
pub type Domain = addresses.Domain
pub type Name = addresses.Name
pub type Refusal = rule_set.Refusal
pub type Rules = rule_set.Rules
pub type Step = rule_set.Step

// Where a copy of the message goes: into a mailbox here, or on to another server.
pub type Destination = mailbox(Name) | remote(Address)

pub fn Destination.name(self) -> Name {
  match self {
    :mailbox(name) => name
    :remote(address) => address.name
  }
}

pub Destination is Shown {
  fn text(self) -> Text {
    match self {
      :mailbox(name) => "mailbox {name}"
      :remote(address) => "remote {address}"
    }
  }
}

// A circle of rules on which nobody keeps a copy. Each sends to the next, and the last to the
// first.
pub data Loop { path: List<Step> } where not path.is_empty()

pub Loop is Shown {
  fn text(self) -> Text { (@path + [@path[0]]).map(step => "{step}").join(" -> ") }
}

// All that becomes of mail for one address. `unknown` has the names at hosted domains that it
// reaches and no rule takes. If it reaches nothing but retired names, it has those.
pub data Expansion { destinations: List<Destination>, loops: List<Loop>, unknown: List<Name> }

pub fn Expansion.is_complete(self) -> Bool { @loops.is_empty() and @unknown.is_empty() }

// Some of the mail can't be delivered. `expansion` says why, and who can still get it.
pub data Incomplete { expansion: Expansion }

pub Incomplete is Shown {
  fn text(self) -> Text {
    loops = @expansion.loops.map(found => "loop {found}")
    (loops + @expansion.unknown.map(name => "unknown {name}")).join("; ")
  }
}

// The steps that mail for one address reaches, nearest first, each with the tag that it arrives
// with.
type Reached = Map<Step, Str?>

// Returns where mail for an address goes, nearest first. It fails if any route ends in a loop or
// at an unknown name.
pub fn expand(rules: Rules, address: Address) -> List<Destination> fails Incomplete {
  spec whole = expand_partial(rules, address)

  claim succeeds == (whole.loops.is_empty() and whole.unknown.is_empty())
  claim if succeeds { result == whole.destinations and not result.is_empty() }
  claim if fails Incomplete { expansion } { expansion == whole }
  claim never panics
  claim terminates

  expansion = expand_partial(rules, address)
  if not expansion.is_complete() { fail Incomplete { expansion } }
  expansion.destinations
}

// Like `expand`, but returns what went wrong beside the destinations that can still be reached.
pub fn expand_partial(rules: Rules, address: Address) -> Expansion {
  spec reached = reached_steps(rules, address).keys()

  // Everyone that the rules lead to gets the message, nobody else does, and nobody gets it twice.
  claim are_destinations_of(reached, result.destinations)

  // A retired name is passed over, unless nothing else becomes of the mail.
  spec has_nothing_else = result.destinations.is_empty()
    and result.loops.is_empty()
    and every step in reached { step is not :unknown(_) }
  claim every name: Name {
    result.unknown.has(name)
      == reached.has(if has_nothing_else { :retired(name) } else { :unknown(name) })
  }

  // A mailbox that forwards to itself gets local delivery.
  claim every step in reached {
    if step is :forward(name) and rules.keeps_copy(step) { result.destinations.has(:mailbox(name)) }
  }

  // Each loop is real, and each real one is reported or shares a rule with one that is.
  claim are_loops_of(rules, reached, result.loops)

  // No rule is reported twice, in one loop or in two.
  claim are_loops_apart(result.loops)

  // Mail never vanishes.
  claim result.destinations.size + result.loops.size + result.unknown.size > 0

  // A stranger chooses the address.
  claim never panics
  claim terminates

  expansion = expansion_of(rules, reached_steps(rules, address))
  prove every step in reached {
    if step is :mailbox(name) { expansion.destinations.has(:mailbox(name)) }
  }

  proof kept_copies_are_reached(rules, reached_steps(rules, address))

  // This makes the proof that mail never vanishes quick, and so steady in other projects.
  proof some_line_is_given(rules, reached, expansion)
  expansion
}

fn expansion_of(rules: Rules, steps: Reached) -> Expansion {
  loops = loops_among(rules, steps)
  in_order = steps.keys()
  var expansion = Expansion {
    destinations: destinations_among(in_order),
    loops,
    unknown: unknown_among(in_order),
  }

  // Retired names are passed over, unless the mail would then vanish. That's so if it's sent
  // straight to one, or to a list that has nobody else left.
  if expansion.destinations.is_empty() and expansion.is_complete() {
    expansion.unknown = retired_among(in_order)
  }

  expansion
}

// Visits each step once, so that neither a loop nor many routes to one step can multiply the work.
// It goes breadth first and takes targets in order, so the first route to a step is the one that
// decides its tag: the shortest, and of those the one with the earlier target where they part.
fn reached_steps(rules: Rules, address: Address) -> Reached {
  // It has the first step and all that follows from it, and each other step follows an earlier one.
  claim result.has(rules.lookup(address))
  claim every step, _ in result { rules.can_occur(step) }
  claim every step, _ in result {
    every next in rules.next_steps(step) { result.has(next) }
  }

  claim every at, step in result.keys() {
    step == rules.lookup(address)
      or any earlier in 0..at { rules.next_steps(result.keys()[earlier]).has(step) }
  }

  // This isn't graph.reachable, which can't be proved to end, since its graph may be endless.
  claim never panics
  claim terminates

  first = rules.lookup(address)
  var steps = Reached(), lapsed = Set<Step>(), done = 0
  steps[first] = rule_set.own_tag(address, first)
  spec var rules_left = rules.rule_steps()
  while done < steps.size {
    invariant 0 <= done <= steps.size and steps.has(first)
    invariant are_sorted_out(rules, steps, lapsed)
    invariant every at in 0..done {
      every next in rules.next_steps(steps.keys()[at]) { steps.has(next) }
    }

    invariant every at, step in steps.keys() {
      step == first or any earlier in 0..at { rules.next_steps(steps.keys()[earlier]).has(step) }
    }

    invariant every step in rules.rule_steps() {
      rules_left.has(step) or any at in 0..done { steps.keys()[at] == step }
    }

    decreases (rules_left.size, steps.size - done)

    // Either this step is a rule, which is taken only once, or it's an end, which adds no steps.
    spec current = steps.keys()[done]
    spec before = steps.keys()
    spec were_left = rules_left
    prove every at in 0..done { before[at] != current }
    prove rules.next_steps(current).is_empty() or rules_left.has(current)
    spec rules_left = rules_left.filter(step => step != current)
    prove rules_left.size <= were_left.size
    prove if were_left.has(current) { rules_left.size < were_left.size }
    add_next_steps(rules, edit steps, edit lapsed, done)
    prove every at in 0..before.size { steps.keys()[at] == before[at] }
    prove every at in before.size..steps.size {
      rules.next_steps(steps.keys()[done]).has(steps.keys()[at])
    }

    prove if rules.next_steps(current).is_empty() { steps.size == before.size }
    done += 1
  }

  steps
}

// Adds the new steps that the one at `at` sends mail to. A target's own tag replaces the one
// carried. Each rule that's met ends up in `steps` or in `lapsed`, so that it's examined only once.
fn add_next_steps(rules: Rules, edit steps: Reached, edit lapsed: Set<Step>, at: Size) {
  from rules
  require at < steps.size

  spec before = (old steps).keys()
  spec nexts = rules.next_steps(before[at])
  spec were_sorted_out = are_sorted_out(rules, old steps, old lapsed)

  claim before.size <= steps.size <= before.size + nexts.size
  claim every i, step in before { steps.keys()[i] == step }
  claim if were_sorted_out { are_sorted_out(rules, steps, lapsed) }
  claim if were_sorted_out {
    every i in before.size..steps.size { nexts.has(steps.keys()[i]) }
  }

  claim if were_sorted_out {
    every step: Step {
      steps.has(step) == ((old steps).has(step) or nexts.has(step))
    }
  }

  carried: Str? = steps.value_at(at)
  targets = rules.targets_of(steps.key_at(at))
  for i, written in take rules.written_steps(steps.key_at(at)) {
    invariant before.size <= steps.size <= before.size + i
    invariant every j, step in before { steps.keys()[j] == step }
    invariant if were_sorted_out { are_sorted_out(rules, steps, lapsed) }
    invariant if were_sorted_out {
      every j in before.size..steps.size { nexts.has(steps.keys()[j]) }
    }

    invariant if were_sorted_out {
      every step: Step {
        steps.has(step) == ((old steps).has(step) or nexts[..i].has(step))
      }
    }

    var next = written
    if next is :forward(_) | :catchall(_) {
      if steps.has(next) { continue }
      if lapsed.has(next) or rules.has_lapsed(next) {
        lapsed.add(next)
        next = rule_set.next_match(targets[i], next)
      }
    }

    _ = steps.get_or_insert(next, rule_set.own_tag(targets[i], next) else carried)
  }
}

// A remote address that's reached under several spellings keeps the first.
fn destinations_among(steps: [Step]) -> List<Destination> {
  claim are_destinations_of(steps, result)

  var destinations = List<Destination>(), names = Set<Name>()
  for at, step in steps {
    invariant are_destinations_of(steps[..at], destinations)
    invariant every name: Name {
      names.has(name) == any found in destinations { found.name() == name }
    }

    destination = destination_at(step) else continue
    if names.add(destination.name()) { destinations.push(destination) }
  }

  destinations
}

fn destination_at(step: Step) -> Destination? {
  match step {
    :mailbox(name) => :mailbox(name)
    :remote(address) => :remote(address)
    :alias(_) | :forward(_) | :catchall(_) | :unknown(_) | :retired(_) => none
  }
}

fn unknown_among(steps: [Step]) -> List<Name> {
  claim every name: Name { result.has(name) == steps.has(:unknown(name)) }

  steps.filter_map(step => if step is :unknown(name) { name } else { none })
}

fn retired_among(steps: [Step]) -> List<Name> {
  claim every name: Name { result.has(name) == steps.has(:retired(name)) }

  steps.filter_map(step => if step is :retired(name) { name } else { none })
}

fn loops_among(rules: Rules, steps: Reached) -> List<Loop> {
  spec is_whole = is_whole_walk(rules, steps)

  claim never panics
  claim if is_whole { are_loops_of(rules, steps.keys(), result) }
  claim are_loops_apart(result)
  claim if is_whole and result.is_empty() and steps.size > 0 {
    any step, _ in steps { rules.keeps_copy(step) or rules.next_steps(step).is_empty() }
  }

  nodes = steps.keys()
  edges = nodes.map(step => passing_edges(rules, steps, step))
  found = circles.find_circles(edges)
  prove every circle in found {
    circle.size > 0 and every node in circle { 0 <= node < nodes.size }
  }

  loops = found.map(circle => Loop { path: circle.map(node => nodes[node]) })
  prove every path: List<Step> {
    if is_whole and is_loop(rules, nodes, path) {
      any step in path { is_reported(loops, step) }
    }
  } by {
    no_loop_is_missed(rules, nodes, edges, found, loops, path)
  }

  proof loops_stay_apart(nodes, found, loops)
  proof some_node_is_an_end(edges, found)
  loops
}

// Returns the positions in `steps` that a step just passes mail to. A mailbox that keeps a copy has
// none, so no circle through it counts as a loop.
fn passing_edges(rules: Rules, steps: Reached, step: Step) -> List<Int> {
  spec is_whole = is_whole_walk(rules, steps) and steps.has(step)
  spec nexts = rules.next_steps(step)

  claim every node in result { 0 <= node < steps.size }
  claim if is_whole {
    every node, next in steps.keys() { result.has(node) == just_passes(rules, step, next) }
  }

  claim if is_whole {
    result.is_empty() == (rules.keeps_copy(step) or nexts.is_empty())
  }

  written_steps = rules.written_steps(step)
  if step is :forward(name) and written_steps.has(:mailbox(name)) { return [] }
  var edges = List<Int>()
  edges.reserve(written_steps.size)
  for i, written in written_steps {
    invariant every node in edges { 0 <= node < steps.size }
    invariant if is_whole {
      edges.size == i and every j, node in edges { steps.keys()[node] == nexts[j] }
    }

    // A step that wasn't reached is a rule that has lapsed.
    position = steps.position(written)
      else steps.position(rule_set.next_match(rules.targets_of(step)[i], written))
    prove if is_whole { steps.has(nexts[i]) and position == steps.position(nexts[i]) }
    if position is some(node) { edges.push(node) }
  }

  edges
}

// Whether no rule in `steps` has lapsed, and each in `lapsed` has.
spec fn are_sorted_out(rules: Rules, steps: Reached, lapsed: Set<Step>) -> Bool {
  (every step, _ in steps { rules.can_occur(step) })
    and every step in lapsed { rules.has_lapsed(step) }
}

// Whether `steps` has all that follows from each of its steps, as `reached_steps` returns them.
spec fn is_whole_walk(rules: Rules, steps: Reached) -> Bool {
  every step, _ in steps {
    rules.can_occur(step) and every next in rules.next_steps(step) { steps.has(next) }
  }
}

// Whether `destinations` has one for each mailbox and remote address among `steps`, and no other.
spec fn are_destinations_of(steps: [Step], destinations: [Destination]) -> Bool {
  (every step in steps {
    match step {
      :mailbox(name) => any found in destinations { found.name() == name }
      :remote(address) => any found in destinations { found.name() == address.name }
      :alias(_) | :forward(_) | :catchall(_) | :unknown(_) | :retired(_) => true
    }
  })
    and (every found in destinations {
      match found {
        :mailbox(name) => steps.has(:mailbox(name))
        :remote(address) => steps.has(:remote(address))
      }
    })
    and every i, found in destinations {
      every j in 0..i { destinations[j].name() != found.name() }
    }
}

spec fn just_passes(rules: Rules, from: Step, to: Step) -> Bool {
  not rules.keeps_copy(from) and rules.next_steps(from).has(to)
}

spec fn is_loop(rules: Rules, steps: [Step], path: [Step]) -> Bool {
  path.size > 0
    and (every step in path { steps.has(step) })
    and (every i in 1..path.size { just_passes(rules, path[i - 1], path[i]) })
    and just_passes(rules, path[path.size - 1], path[0])
}

// Whether each of `loops` is a loop among `steps`, and every loop there shares a rule with one.
spec fn are_loops_of(rules: Rules, steps: [Step], loops: [Loop]) -> Bool {
  (every found in loops { is_loop(rules, steps, found.path) }) and every path: List<Step> {
    if is_loop(rules, steps, path) {
      any step in path { is_reported(loops, step) }
    }
  }
}

spec fn are_loops_apart(loops: [Loop]) -> Bool {
  every i, found in loops {
    found.path.all_distinct(step => step) and every j in 0..i {
      every step in found.path { not loops[j].path.has(step) }
    }
  }
}

spec fn is_reported(loops: [Loop], step: Step) -> Bool {
  any found in loops { found.path.has(step) }
}
