// Expands an email address through an administrator's rules into its final destinations.

pub module

// A mail server calls this on any address that a stranger sends.
must not panic

part loops, message, walk
part specs/expansion, specs/message
part proofs/expansion, proofs/loops, proofs/message, proofs/retired, proofs/spelling

import ./address as addresses
import ./circles
import ./rules as rule_set

pub type Address = addresses.Address
pub type Domain = addresses.Domain
pub type Name = addresses.Name
pub type Refusal = rule_set.Refusal
pub type Rules = rule_set.Rules
pub type Step = rule_set.Step

// Where a copy of the message goes: into a mailbox here, or on to another server.
pub type Destination = mailbox(Name) | remote(Address)

pub fn Destination.name(self) -> Name {
  match self {
    :mailbox(name) => name
    :remote(address) => address.name
  }
}

pub Destination is Shown {
  fn text(self) -> Text {
    match self {
      :mailbox(name) => "mailbox {name}"
      :remote(address) => "remote {address}"
    }
  }
}

// All that becomes of mail for one address. `unknown` has the names at hosted domains that it
// reaches and no rule takes. If it reaches nothing but retired names, it has those.
pub data Expansion { destinations: List<Destination>, loops: List<Loop>, unknown: List<Name> }

pub fn Expansion.is_complete(self) -> Bool { @loops.is_empty() and @unknown.is_empty() }

// Some of the mail can't be delivered. `expansion` says why, and who can still get it.
pub data Incomplete { expansion: Expansion }

pub Incomplete is Shown {
  fn text(self) -> Text {
    loops = @expansion.loops.map(found => "loop {found}")
    (loops + @expansion.unknown.map(name => "unknown {name}")).join("; ")
  }
}

// Returns where mail for an address goes, nearest first. It fails if any route ends in a loop or
// at an unknown name.
pub fn expand(rules: Rules, address: Address) -> List<Destination> fails Incomplete {
  spec whole = expand_partial(rules, address)

  claim succeeds == (whole.loops.is_empty() and whole.unknown.is_empty())
  claim if succeeds { result == whole.destinations and not result.is_empty() }
  claim if fails Incomplete { expansion } { expansion == whole }
  claim never panics
  claim terminates

  expansion = expand_partial(rules, address)
  if not expansion.is_complete() { fail Incomplete { expansion } }
  expansion.destinations
}

// Like `expand`, but returns what went wrong beside the destinations that can still be reached.
pub fn expand_partial(rules: Rules, address: Address) -> Expansion {
  spec reached = walk_from(rules, address).steps.keys()

  // Everyone that the rules lead to gets the message, nobody else does, and nobody gets it twice.
  claim are_destinations_of(reached, result.destinations)

  // Each unknown name is reported. A retired one is passed over, unless that's all there is.
  claim are_unknown_names_of(reached, result)

  // A mailbox that forwards to itself gets local delivery.
  claim every step in reached {
    if step is :forward(name) and rules.keeps_copy(step) { result.destinations.has(:mailbox(name)) }
  }

  // Each loop is real, and each real one is reported or shares a rule with one that is.
  claim are_loops_of(rules, reached, result.loops)

  // No rule is reported twice, in one loop or in two.
  claim are_loops_apart(result.loops)

  // Mail never vanishes.
  claim result.destinations.size + result.loops.size + result.unknown.size > 0

  // A stranger chooses the address.
  claim never panics
  claim terminates

  expansion = expansion_of(walk_from(rules, address))

  // These make the proof quick, and so steady in a project that adds the library.
  proof kept_copies_are_delivered(rules, reached, expansion.destinations)
  proof some_line_is_given(rules, reached, expansion)
  expansion
}

fn expansion_of(walk: Walk) -> Expansion {
  claim are_destinations_of(walk.steps.keys(), result.destinations)
  claim are_unknown_names_of(walk.steps.keys(), result)
  claim result.loops == walk.loops()

  reached = walk.steps.keys()
  var expansion = Expansion {
    destinations: destinations_among(reached),
    loops: walk.loops(),
    unknown: unknown_among(reached),
  }

  // Retired names are passed over, unless the mail would then vanish. That's so if it's sent
  // straight to one, or to a list that has nobody else left.
  if expansion.destinations.is_empty() and expansion.is_complete() {
    expansion.unknown = retired_among(reached)
  }

  expansion
}

// A remote address that's reached under several spellings keeps the first.
fn destinations_among(steps: [Step]) -> List<Destination> {
  claim are_destinations_of(steps, result)

  var destinations = List<Destination>(), names = Set<Name>()
  for at, step in steps {
    invariant are_destinations_of(steps[..at], destinations)
    invariant every name: Name {
      names.has(name) == any found in destinations { found.name() == name }
    }

    destination = destination_at(step) else continue
    if names.add(destination.name()) { destinations.push(destination) }
  }

  destinations
}

fn destination_at(step: Step) -> Destination? {
  match step {
    :mailbox(name) => :mailbox(name)
    :remote(address) => :remote(address)
    :alias(_) | :forward(_) | :catchall(_) | :unknown(_) | :retired(_) => none
  }
}

fn unknown_among(steps: [Step]) -> List<Name> {
  claim every name: Name { result.has(name) == steps.has(:unknown(name)) }
  claim result.is_empty() == every step in steps { step is not :unknown(_) }

  steps.filter_map(step => if step is :unknown(name) { name } else { none })
}

fn retired_among(steps: [Step]) -> List<Name> {
  claim every name: Name { result.has(name) == steps.has(:retired(name)) }

  steps.filter_map(step => if step is :retired(name) { name } else { none })
}
