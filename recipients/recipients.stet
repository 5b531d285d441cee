// Expands an email address through an administrator's rules into its final destinations.

pub module

import graph
import ./address as addresses
import ./circles
import ./rules as rule_set

pub type Address = addresses.Address
pub type Domain = addresses.Domain
pub type Name = addresses.Name
pub type Refusal = rule_set.Refusal
pub type Rules = rule_set.Rules
pub type Step = rule_set.Step

// Where a copy of the message goes: into a mailbox here, or on to another server.
pub type Destination = mailbox(Name) | remote(Address)

pub fn Destination.name(self) -> Name {
  match self {
    :mailbox(name) => name
    :remote(address) => address.name
  }
}

pub Destination is Shown {
  fn text(self) -> Text {
    match self {
      :mailbox(name) => "mailbox {name}"
      :remote(address) => "remote {address}"
    }
  }
}

// A circle of rules on which nobody keeps a copy. Each sends to the next, and the last to the
// first.
pub data Loop { path: List<Step> } where not path.is_empty()

pub Loop is Shown {
  fn text(self) -> Text { (@path + [@path[0]]).map(step => "{step}").join(" -> ") }
}

// All that becomes of mail for one address. `unknown` has the names at hosted domains that it
// reaches and no rule takes.
pub data Expansion { destinations: List<Destination>, loops: List<Loop>, unknown: List<Name> }

pub fn Expansion.is_complete(self) -> Bool { @loops.is_empty() and @unknown.is_empty() }

// Some of the mail can't be delivered. `expansion` says why, and who can still get it.
pub data Incomplete { expansion: Expansion }

pub Incomplete is Shown {
  fn text(self) -> Text {
    loops = @expansion.loops.map(found => "loop {found}")
    (loops + @expansion.unknown.map(name => "unknown {name}")).join("; ")
  }
}

// Returns where mail for an address goes, nearest first. It fails if any route ends in a loop or
// at an unknown name.
pub fn expand(rules: Rules, address: Address) -> List<Destination> fails Incomplete {
  expansion = expand_partial(rules, address)
  if not expansion.is_complete() { fail Incomplete { expansion } }
  expansion.destinations
}

// Like `expand`, but returns what went wrong beside the destinations that can still be reached.
pub fn expand_partial(rules: Rules, address: Address) -> Expansion {
  steps = reached_steps(rules, address)
  Expansion {
    destinations: destinations_among(steps.keys()),
    loops: loops_among(rules, steps),
    unknown: unknown_among(steps.keys()),
  }
}

// Visits each step once, so that neither a loop nor many routes to one step can multiply the work.
fn reached_steps(rules: Rules, address: Address) -> Set<Step> {
  graph.reachable([rules.lookup(address)], step => rules.next_steps(step))
}

// A remote address that's reached under several spellings keeps the first.
fn destinations_among(steps: [Step]) -> List<Destination> {
  var destinations = List<Destination>(), names = Set<Name>()
  for step in steps {
    destination = destination_at(step) else continue
    if names.add(destination.name()) { destinations.push(destination) }
  }

  destinations
}

fn destination_at(step: Step) -> Destination? {
  match step {
    :mailbox(name) => :mailbox(name)
    :remote(address) => :remote(address)
    :alias(_) | :forward(_) | :catchall(_) | :unknown(_) => none
  }
}

fn unknown_among(steps: [Step]) -> List<Name> {
  steps.filter_map(step => if step is :unknown(name) { name } else { none })
}

// `steps` has to include every step that one of them leads to.
fn loops_among(rules: Rules, steps: Set<Step>) -> List<Loop> {
  nodes = steps.keys()
  edges = nodes.map(step => passing_edges(rules, steps, step))
  circles.find_circles(edges).map(circle => Loop { path: circle.map(node => nodes[node]) })
}

// Returns the positions in `steps` that a step just passes mail to. A mailbox that keeps a copy has
// none, so no circle through it counts as a loop.
fn passing_edges(rules: Rules, steps: Set<Step>, step: Step) -> List<Int> {
  if rules.keeps_copy(step) { return [] }
  rules.next_steps(step).map(next => steps.position(next) else panic("every next step is reached"))
}
