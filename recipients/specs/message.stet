// The words in which claims speak of a message's plan. None of this runs.
part of recipients

spec fn recipients_of(delivery: Delivery) -> [Address] {
  delivery.arrivals.map(arrival => arrival.recipient.value)
}

// Whether a delivery has a recipient, and its destination is as its speller would reach it alone.
spec fn is_spelled_right(rules: Rules, delivery: Delivery) -> Bool {
  recipients_of(delivery).size > 0 and reaches(rules, speller_of(delivery), delivery.destination)
}

// The first recipient that isn't the destination itself, or else the first. Only a rule can lead
// such a one to a remote address.
spec fn speller_of(delivery: Delivery) -> Address {
  opaque

  require recipients_of(delivery).size > 0

  listed = recipients_of(delivery)
  listed.first_where(recipient => recipient.name != delivery.destination.name()) else listed[0]
}

// Whether a failure says what its recipient would meet alone.
spec fn is_as_alone(rules: Rules, failure: Failure) -> Bool {
  alone = expand_partial(rules, failure.recipient)
  failure.loops == alone.loops
    and failure.unknown == alone.unknown
    and failure.is_partial == (alone.destinations.size > 0)
}
