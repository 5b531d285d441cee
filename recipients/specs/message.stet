// The words in which claims speak of a message's plan. None of this runs.
part of recipients

spec fn recipients_of(delivery: Delivery) -> [Address] {
  delivery.arrivals.map(arrival => arrival.recipient.value)
}

// Whether a delivery has a recipient, and its destination is as its speller would reach it alone.
spec fn is_spelled_right(rules: Rules, delivery: Delivery) -> Bool {
  recipients_of(delivery).size > 0
    and leads_to_exact_spelling(rules, speller_of(delivery), delivery.destination)
}

// The first recipient that isn't the destination itself, or else the first. Only a rule can lead
// such a one to a remote address.
spec fn speller_of(delivery: Delivery) -> Address {
  opaque

  require recipients_of(delivery).size > 0

  listed = recipients_of(delivery)
  listed.first_where(recipient => recipient.name != delivery.destination.name()) else listed[0]
}

// Whether a failure says what its recipient would meet alone.
spec fn is_as_alone(rules: Rules, failure: Failure) -> Bool {
  alone = expand_partial(rules, failure.recipient)
  failure.loops == alone.loops
    and failure.unknown == alone.unknown
    and failure.is_partial == (alone.destinations.size > 0)
}

// Whether a delivery lists a recipient, in any spelling.
spec fn is_under(delivery: Delivery, recipient: Address) -> Bool {
  any listed in recipients_of(delivery) { listed.name == recipient.name }
}

spec fn recipients_under(deliveries: Map<Name, Delivery>, name: Name) -> [Address] {
  if deliveries.get(name) is some(delivery) { recipients_of(delivery) } else { [] }
}

// Whether the delivery to `name` is already there, and `recipient` won't become its speller.
spec fn keeps_spelling(deliveries: Map<Name, Delivery>, name: Name, recipient: Address) -> Bool {
  deliveries.has(name) and not becomes_speller(recipient, name, deliveries[name].arrivals)
}

// Whether `recipient` is the first under the destination `name` that isn't that address itself.
spec fn becomes_speller(recipient: Address, name: Name, earlier: [Arrival]) -> Bool {
  recipient.name != name and every arrival in earlier { arrival.recipient.name == name }
}

// Whether `after` is `before` with a recipient added last under each of `destinations`.
spec fn adds_recipient(
  before: Map<Name, Delivery>,
  after: Map<Name, Delivery>,
  recipient: Address,
  destinations: [Destination],
) -> Bool {
  every name: Name {
    if any found in destinations { found.name() == name } {
      after.has(name)
        and recipients_under(after, name) == recipients_under(before, name) + [recipient]
        and if keeps_spelling(before, name, recipient) {
          after[name].destination == before[name].destination
        } else {
          after[name].destination.name() == name and destinations.has(after[name].destination)
        }
    } else {
      after.get(name) == before.get(name)
    }
  }
}

// Whether `deliveries` are right for the recipients that are done.
spec fn are_deliveries_of(rules: Rules, done: [Address], deliveries: Map<Name, Delivery>) -> Bool {
  (every name, delivery in deliveries {
    delivery.destination.name() == name and is_spelled_right(rules, delivery)
  })
    and every name: Name {
      recipients_under(deliveries, name)
        == done.filter(recipient => leads_to_any_spelling(rules, recipient, name))
    }
}
