// Plans the delivery of a message that has several recipients.
part of recipients

// All that becomes of one message. A recipient that only partly fails is in both lists.
pub data Plan { deliveries: List<Delivery>, failures: List<Failure> }

// One copy of the message, with each recipient that leads to it, in the order given.
pub data Delivery { destination: Destination, arrivals: List<Arrival> }

// Arrivals share their addresses and their tags, since one recipient can have very many.
// `tag` is the one that this recipient's mail brings to a mailbox, in lower case and never empty.
// A stranger may have chosen it, and it can have `/` and `..` in it. A remote destination has none.
pub data Arrival { recipient: Frozen<Address>, tag: Frozen<Text>? }

// A recipient that meets a loop or an unknown name. It's partial if it still reaches a destination.
pub data Failure { recipient: Address, is_partial: Bool, loops: List<Loop>, unknown: List<Name> }

// The one copy of each tag that a plan has so far.
type Tags = Map<Text, Frozen<Text>>

// Returns where a message goes, with each destination once, and which of its recipients fail.
// Recipients that are the same address count as one, with the first one's spelling and place.
pub fn plan_message(rules: Rules, recipients: [Address]) -> Plan {
  spec counted = without_repeats(recipients)

  // Each destination that a recipient would reach alone is listed once, and there's no other.
  claim result.deliveries.all_distinct(delivery => delivery.destination.name())
  claim every recipient in counted {
    every found in expand_partial(rules, recipient).destinations {
      any delivery in result.deliveries { delivery.destination.name() == found.name() }
    }
  }

  claim every delivery in result.deliveries { is_spelled_right(rules, delivery) }

  // Under it are just the recipients that lead there, in the order given.
  claim every delivery in result.deliveries {
    recipients_of(delivery) == counted.filter(
      recipient => leads_to_any_spelling(rules, recipient, delivery.destination.name())
    )
  }

  // The failures are those of just the recipients that have one, in the order given.
  claim result.failures.map(failure => failure.recipient)
    == counted.filter(recipient => has_problem(rules, recipient))
  claim every failure in result.failures { is_as_alone(rules, failure) }

  claim never panics
  claim terminates

  var deliveries = Map<Name, Delivery>(), failures = List<Failure>(), tags = Tags()
  for at, recipient in without_repeats(recipients) {
    invariant are_deliveries_of(rules, counted[..at], deliveries)
    invariant failures.map(failure => failure.recipient)
      == counted[..at].filter(done => has_problem(rules, done))
    invariant every failure in failures { is_as_alone(rules, failure) }

    walk = walk_from(rules, recipient)
    expansion = expansion_of(walk)
    prove expansion == expand_partial(rules, recipient)
    spec before = deliveries
    add_arrivals(edit deliveries, edit tags, recipient, expansion.destinations, walk.steps)
    proof one_more_recipient(rules, counted, at, before, deliveries)
    if not expansion.is_complete() { failures.push(failure_of(recipient, expansion)) }
  }

  proof no_destination_is_missed(rules, counted, deliveries)
  Plan { deliveries: into_values(deliveries), failures }
}

fn without_repeats(recipients: [Address]) -> List<Address> {
  claim result.all_distinct(kept => kept.name)
  claim every kept in result {
    recipients.first_where(given => given.name == kept.name) == kept
  }

  claim every recipient in recipients {
    any kept in result { kept.name == recipient.name }
  }

  var kept = List<Address>(), names = Set<Name>()
  for at, recipient in recipients {
    invariant kept.all_distinct(first => first.name)
    invariant every first in kept {
      recipients.first_where(given => given.name == first.name) == first
    }

    invariant every name: Name {
      names.has(name) == any first in kept { first.name == name }
    }

    invariant every done in recipients[..at] { names.has(done.name) }

    if names.add(recipient.name) { kept.push(recipient) }
  }

  kept
}

// Lists a recipient under each of its destinations.
fn add_arrivals(
  edit deliveries: Map<Name, Delivery>,
  edit tags: Tags,
  recipient: Address,
  destinations: [Destination],
  steps: Reached,
) {
  claim if destinations.all_distinct(found => found.name()) {
    adds_recipient(old deliveries, deliveries, recipient, destinations)
  }

  shared_recipient = Frozen.of(recipient)
  for at, destination in destinations {
    invariant if destinations.all_distinct(found => found.name()) {
      adds_recipient(old deliveries, deliveries, recipient, destinations[..at])
    }

    arrival = Arrival { recipient: shared_recipient, tag: tag_at(steps, destination, edit tags) }
    add_arrival(edit deliveries, destination, arrival)
  }
}

fn add_arrival(
  edit deliveries: Map<Name, Delivery>,
  destination: Destination,
  take arrival: Arrival,
) {
  spec name = destination.name()

  claim deliveries.has(name)
  claim recipients_under(deliveries, name)
    == recipients_under(old deliveries, name) + [(old arrival).recipient.value]
  claim deliveries[name].destination
    == if keeps_spelling(old deliveries, name, (old arrival).recipient.value) {
      (old deliveries)[name].destination
    } else {
      destination
    }

  claim every other: Name {
    other == name or deliveries.get(other) == (old deliveries).get(other)
  }

  key = destination.name()
  edit delivery = deliveries.get_or_insert_by(key, () => Delivery { destination, arrivals: [] })

  // A rule's spelling replaces the sender's own, which another server may take for somebody else.
  if is_first_through_a_rule(arrival.recipient, key, delivery.arrivals) {
    delivery.destination = destination
  }

  delivery.arrivals.push(arrival)
}

// This looks at no more than two of `earlier`, however many there are. A plan has no recipient
// twice, so only one of them can have come without a rule.
fn is_first_through_a_rule(recipient: Address, destination: Name, earlier: [Arrival]) -> Bool {
  not earlier.any(arrival => came_through_a_rule(arrival.recipient, destination))
    and came_through_a_rule(recipient, destination)
}

// Names are enough to tell for a remote address. No rule takes mail that's sent straight there, and
// any other recipient needs one to get there. A mailbox has only one spelling, so for that the
// answer makes no difference.
fn came_through_a_rule(recipient: Address, destination: Name) -> Bool {
  recipient.name != destination
}

fn tag_at(steps: Reached, destination: Destination, edit tags: Tags) -> Frozen<Text>? {
  :mailbox(name) = destination else return none
  tag = try (try steps.get(:mailbox(name)))
  tags.get_or_insert_by(tag, () => Frozen.of("{tag}"))
}

fn failure_of(recipient: Address, take expansion: Expansion) -> Failure {
  Expansion { destinations, loops, unknown } = take expansion
  Failure { recipient, is_partial: not destinations.is_empty(), loops, unknown }
}

// `values` would copy every arrival, and a plan can have millions.
fn into_values(take deliveries: Map<Name, Delivery>) -> List<Delivery> {
  claim result == (old deliveries).values()

  var values = List<Delivery>()
  for (_, delivery) in take deliveries.into_list() { values.push(delivery) }
  values
}
