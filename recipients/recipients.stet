// Expands an email address through an administrator's rules into its final destinations.

pub module

import graph
import ./address as addresses
import ./rules as rule_set

pub type Address = addresses.Address
pub type Domain = addresses.Domain
pub type Name = addresses.Name
pub type Refusal = rule_set.Refusal
pub type Rules = rule_set.Rules
pub type Step = rule_set.Step

// Where a copy of the message goes: into a mailbox here, or on to another server.
pub type Destination = mailbox(Name) | remote(Address)

pub fn Destination.name(self) -> Name {
  match self {
    :mailbox(name) => name
    :remote(address) => address.name
  }
}

pub Destination is Shown {
  fn text(self) -> Text {
    match self {
      :mailbox(name) => "mailbox {name}"
      :remote(address) => "remote {address}"
    }
  }
}

// All that becomes of mail for one address. `unknown` has the names at hosted domains that it
// reaches and no rule takes.
pub data Expansion { destinations: List<Destination>, unknown: List<Name> }

// Returns the destinations that can be reached, nearest first, along with whatever went wrong.
pub fn expand_partial(rules: Rules, address: Address) -> Expansion {
  steps = reached_steps(rules, address)
  Expansion { destinations: destinations_among(steps.keys()), unknown: unknown_among(steps.keys()) }
}

// Visits each step once, so that neither a loop nor many routes to one step can multiply the work.
fn reached_steps(rules: Rules, address: Address) -> Set<Step> {
  graph.reachable([rules.lookup(address)], step => rules.next_steps(step))
}

// A remote address that's reached under several spellings keeps the first.
fn destinations_among(steps: [Step]) -> List<Destination> {
  var destinations = List<Destination>(), names = Set<Name>()
  for step in steps {
    destination = destination_at(step) else continue
    if names.add(destination.name()) { destinations.push(destination) }
  }

  destinations
}

fn destination_at(step: Step) -> Destination? {
  match step {
    :mailbox(name) => :mailbox(name)
    :remote(address) => :remote(address)
    :alias(_) | :forward(_) | :catchall(_) | :unknown(_) => none
  }
}

fn unknown_among(steps: [Step]) -> List<Name> {
  steps.filter_map(step => if step is :unknown(name) { name } else { none })
}
