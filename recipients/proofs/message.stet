// What holds while a message's plan is made.
part of recipients

spec fn recipients_under(deliveries: Map<Name, Delivery>, name: Name) -> [Address] {
  if deliveries.get(name) is some(delivery) { recipients_of(delivery) } else { [] }
}

// Whether `after` is `before` with a recipient added last under each of `destinations`.
spec fn adds_recipient(
  before: Map<Name, Delivery>,
  after: Map<Name, Delivery>,
  recipient: Address,
  destinations: [Destination],
) -> Bool {
  every name: Name {
    if any found in destinations { found.name() == name } {
      after.has(name)
        and recipients_under(after, name) == recipients_under(before, name) + [recipient]
        and if before.has(name) {
          after[name].destination == before[name].destination
        } else {
          after[name].destination.name() == name and destinations.has(after[name].destination)
        }
    } else {
      after.get(name) == before.get(name)
    }
  }
}

// Whether `deliveries` are right for the recipients that are done.
spec fn are_deliveries_of(rules: Rules, done: [Address], deliveries: Map<Name, Delivery>) -> Bool {
  (every name, delivery in deliveries {
    delivery.destination.name() == name and is_spelled_by_first(rules, delivery)
  })
    and every name: Name {
      recipients_under(deliveries, name)
        == done.filter(recipient => leads_to(rules, recipient, name))
    }
}

proof fn one_more_recipient(
  rules: Rules,
  counted: [Address],
  at: Int,
  before: Map<Name, Delivery>,
  after: Map<Name, Delivery>,
) {
  require 0 <= at < counted.size, are_deliveries_of(rules, counted[..at], before)
  require adds_recipient(
    before,
    after,
    counted[at],
    expand_partial(rules, counted[at]).destinations,
  )

  claim are_deliveries_of(rules, counted[..at + 1], after)

  prove every name, delivery in after {
    delivery.destination.name() == name and is_spelled_by_first(rules, delivery)
  } by {
    prove if not leads_to(rules, counted[at], name) { before.get(name) == delivery }
    prove if leads_to(rules, counted[at], name) {
      recipients_of(delivery) == recipients_under(before, name) + [counted[at]]
    }

    prove if before.has(name) {
      is_spelled_by_first(rules, before[name])
        and recipients_of(delivery)[0] == recipients_of(before[name])[0]
    }
  }
}

proof fn no_destination_is_missed(
  rules: Rules,
  counted: [Address],
  deliveries: Map<Name, Delivery>,
) {
  require are_deliveries_of(rules, counted, deliveries)

  claim every recipient in counted {
    every found in expand_partial(rules, recipient).destinations {
      any delivery in deliveries.values() { delivery.destination.name() == found.name() }
    }
  }

  prove every recipient in counted {
    every found in expand_partial(rules, recipient).destinations { deliveries.has(found.name()) }
  } by {
    prove leads_to(rules, recipient, found.name())
    prove recipients_under(deliveries, found.name()).has(recipient)
  }

  prove every name, _ in deliveries {
    any delivery in deliveries.values() { delivery.destination.name() == name }
  }
}
