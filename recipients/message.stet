// Plans the delivery of a message that has several recipients.
part of recipients

// All that becomes of one message. A recipient that only partly fails is in both lists.
pub data Plan { deliveries: List<Delivery>, failures: List<Failure> }

// One copy of the message, with each recipient that leads to it, in the order given.
pub data Delivery { destination: Destination, arrivals: List<Arrival> }

// A recipient's arrivals share its address, since it can have very many.
// `tag` is the one that this recipient's mail brings to a mailbox, in lower case and never empty.
// A stranger may have chosen it, and it can have `/` and `..` in it. A remote destination has none.
pub data Arrival { recipient: Frozen<Address>, tag: Text? }

// A recipient that meets a loop or an unknown name. It's partial if it still reaches a destination.
pub data Failure { recipient: Address, is_partial: Bool, loops: List<Loop>, unknown: List<Name> }

// Returns where a message goes, with each destination once, and which of its recipients fail.
// Recipients that are the same address count as one, with the first one's spelling and place.
pub fn plan_message(rules: Rules, recipients: [Address]) -> Plan {
  var deliveries = Map<Name, Delivery>(), failures = List<Failure>()
  for recipient in without_repeats(recipients) {
    shared_recipient = Frozen.of(recipient)
    steps = reached_steps(rules, recipient)
    expansion = expansion_of(rules, steps)
    for destination in expansion.destinations {
      add_arrival(edit deliveries, destination, Arrival {
        recipient: shared_recipient,
        tag: tag_at(steps, destination),
      })
    }

    if not expansion.is_complete() { failures.push(failure_of(recipient, expansion)) }
  }

  Plan { deliveries: into_values(deliveries), failures }
}

fn tag_at(steps: Reached, destination: Destination) -> Text? {
  match destination {
    :mailbox(name) => try steps.get(:mailbox(name))
    :remote(_) => none
  }
}

fn without_repeats(recipients: [Address]) -> List<Address> {
  var kept = List<Address>(), names = Set<Name>()
  for recipient in recipients {
    if names.add(recipient.name) { kept.push(recipient) }
  }

  kept
}

// A remote address that's reached under several spellings keeps the first.
fn add_arrival(
  edit deliveries: Map<Name, Delivery>,
  destination: Destination,
  take arrival: Arrival,
) {
  edit delivery =
    deliveries.get_or_insert_by(destination.name(), () => Delivery { destination, arrivals: [] })
  delivery.arrivals.push(arrival)
}

fn failure_of(recipient: Address, take expansion: Expansion) -> Failure {
  Expansion { destinations, loops, unknown } = take expansion
  Failure { recipient, is_partial: not destinations.is_empty(), loops, unknown }
}

// `values` would copy every arrival, and a plan can have millions.
fn into_values(take deliveries: Map<Name, Delivery>) -> List<Delivery> {
  var values = List<Delivery>()
  for (_, delivery) in take deliveries.into_list() { values.push(delivery) }
  values
}
