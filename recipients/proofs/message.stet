// What a sender can count on for every recipient that's given, repeats too, and why.
part of recipients

// A message reaches exactly the destinations that its recipients would reach one by one, each once.
pub proof fn a_message_goes_where_its_recipients_would(
  rules: Rules,
  recipients: [Address],
  name: Name,
) {
  require fits_in_memory(rules, recipients)

  spec deliveries = plan_message(rules, recipients).deliveries

  claim (any delivery in deliveries { delivery.destination.name() == name })
    == any recipient in recipients { leads_to_any_spelling(rules, recipient, name) }
  claim every i, delivery in deliveries {
    every j in 0..i {
      deliveries[j].destination.name() != delivery.destination.name()
    }
  }

  if recipients.first_where(given => leads_to_any_spelling(rules, given, name)) is some(recipient) {
    has_a_delivery(rules, recipients, recipient, name)
  }

  if deliveries.first_where(found => found.destination.name() == name) is some(delivery) {
    first = recipients_of(delivery)[0]
    prove without_repeats(recipients).has(first) and leads_to_any_spelling(rules, first, name)
    prove recipients.has(first)
  }
}

// A recipient is listed under a destination exactly when it leads there.
pub proof fn a_recipient_is_listed_where_it_leads(
  rules: Rules,
  recipients: [Address],
  recipient: Address,
  delivery: Delivery,
) {
  require fits_in_memory(rules, recipients)
  require recipients.has(recipient), plan_message(rules, recipients).deliveries.has(delivery)

  claim is_under(delivery, recipient)
    == leads_to_any_spelling(rules, recipient, delivery.destination.name())

  if without_repeats(recipients).first_where(kept => kept.name == recipient.name) is some(first) {
    spelling_is_ignored(rules, recipient, first, delivery.destination.name())
    prove is_under(delivery, recipient) == recipients_of(delivery).has(first)
  }
}

// Each recipient is under a destination or listed as failed, and never both.
pub proof fn no_recipient_is_forgotten(rules: Rules, recipients: [Address], recipient: Address) {
  require fits_in_memory(rules, recipients)
  require recipients.has(recipient)

  spec plan = plan_message(rules, recipients)
  spec is_delivered = any delivery in plan.deliveries { is_under(delivery, recipient) }
  spec has_failed = any failure in plan.failures {
    failure.recipient.name == recipient.name and not failure.is_partial
  }

  claim is_delivered != has_failed

  if without_repeats(recipients).first_where(kept => kept.name == recipient.name) is some(first) {
    destinations = expand_partial(rules, first).destinations
    prove every delivery in plan.deliveries {
      is_under(delivery, recipient)
        == leads_to_any_spelling(rules, first, delivery.destination.name())
    } by {
      a_recipient_is_listed_where_it_leads(rules, recipients, first, delivery)
    }

    if destinations.size > 0 {
      prove leads_to_any_spelling(rules, first, destinations[0].name())
      has_a_delivery(rules, recipients, first, destinations[0].name())
    }

    prove is_delivered == (destinations.size > 0)
    failing = plan.failures.map(failure => failure.recipient)
    prove every failure in plan.failures { failing.has(failure.recipient) }
    prove every failure in plan.failures {
      if failure.recipient.name == recipient.name { failure.recipient == first }
    }

    prove if destinations.is_empty() { failing.has(first) }
    prove has_failed == destinations.is_empty()
  }
}

// A sender can't change a remote address that the rules send to into a spelling that isn't in them,
// whatever other recipients the message has.
pub proof fn a_sender_cannot_respell_a_target(
  rules: Rules,
  recipients: [Address],
  recipient: Address,
  delivery: Delivery,
  address: Address,
) {
  require fits_in_memory(rules, recipients)
  require recipients.has(recipient), plan_message(rules, recipients).deliveries.has(delivery)
  require delivery.destination == :remote(address),
    leads_to_any_spelling(rules, recipient, address.name)
  require rules.has(:domain(recipient.name.domain))

  claim any step: Step { rules.targets_of(step).has(address) }

  a_recipient_is_listed_where_it_leads(rules, recipients, recipient, delivery)
  speller = speller_of(delivery)
  prove recipients_of(delivery).has(speller)
  prove without_repeats(recipients).has(speller) and recipients.has(speller)
  prove leads_to_exact_spelling(rules, speller, :remote(address))
  a_remote_destination_is_a_target(rules, speller, address)
  if speller == address {
    prove every listed in recipients_of(delivery) { listed.name == address.name }
    prove recipient.name == address.name
  }
}

// Like `can_expand`, for all the calls that a plan makes.
spec fn fits_in_memory(rules: Rules, recipients: [Address]) -> Bool {
  not (if plan_message(rules, recipients) returns _plan { false })
    and not (if without_repeats(recipients) returns _counted { false })
    and every recipient in recipients { can_expand(rules, recipient) }
}

proof fn has_a_delivery(rules: Rules, recipients: [Address], recipient: Address, name: Name) {
  require fits_in_memory(rules, recipients)
  require recipients.has(recipient), leads_to_any_spelling(rules, recipient, name)

  claim any delivery in plan_message(rules, recipients).deliveries {
    delivery.destination.name() == name
  }

  if without_repeats(recipients).first_where(kept => kept.name == recipient.name) is some(first) {
    spelling_is_ignored(rules, recipient, first, name)
    prove any found in expand_partial(rules, first).destinations { found.name() == name }
  }
}

proof fn one_more_recipient(
  rules: Rules,
  counted: [Address],
  at: Int,
  before: Map<Name, Delivery>,
  after: Map<Name, Delivery>,
) {
  require 0 <= at < counted.size, are_deliveries_of(rules, counted[..at], before)
  require adds_recipient(
    before,
    after,
    counted[at],
    expand_partial(rules, counted[at]).destinations,
  )

  claim are_deliveries_of(rules, counted[..at + 1], after)

  prove every name, delivery in after {
    delivery.destination.name() == name and is_spelled_right(rules, delivery)
  } by {
    prove if not leads_to_any_spelling(rules, counted[at], name) { before.get(name) == delivery }
    prove if leads_to_any_spelling(rules, counted[at], name) {
      recipients_of(delivery) == recipients_under(before, name) + [counted[at]]
    }

    if before.has(name) and leads_to_any_spelling(rules, counted[at], name) {
      one_more_arrival(before[name], delivery, counted[at])
    }
  }
}

proof fn one_more_arrival(before: Delivery, after: Delivery, recipient: Address) {
  require recipients_of(after) == recipients_of(before) + [recipient]
  require before.arrivals.size > 0, after.destination.name() == before.destination.name()

  claim speller_of(after)
    == if becomes_speller(recipient, before.destination.name(), before.arrivals) {
      recipient
    } else {
      speller_of(before)
    }
}

proof fn no_destination_is_missed(
  rules: Rules,
  counted: [Address],
  deliveries: Map<Name, Delivery>,
) {
  require are_deliveries_of(rules, counted, deliveries)

  claim every recipient in counted {
    every found in expand_partial(rules, recipient).destinations {
      any delivery in deliveries.values() { delivery.destination.name() == found.name() }
    }
  }

  prove every recipient in counted {
    every found in expand_partial(rules, recipient).destinations { deliveries.has(found.name()) }
  } by {
    prove leads_to_any_spelling(rules, recipient, found.name())
    prove recipients_under(deliveries, found.name()).has(recipient)
  }

  prove every name, _ in deliveries {
    any delivery in deliveries.values() { delivery.destination.name() == name }
  }
}
