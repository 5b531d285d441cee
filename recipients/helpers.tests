// Short ways for tests to write addresses and rules, and to describe what becomes of mail.
import ./recipients { Address, Arrival, Domain, Loop, Name, Rules }

// A bare name is at example.com.
pub fn address_of(text: Str) -> Address {
  Address.parse(if text.has('@') { "{text}" } else { "{text}@example.com" })
    else panic("a test's address is valid")
}

// The addresses are separated by spaces.
pub fn addresses_of(text: Str) -> List<Address> { text.words().map(word => address_of(word)) }

pub fn name_of(text: Str) -> Name { address_of(text).name }

pub fn domain_of(text: Str) -> Domain { Domain.parse(text) else panic("a test's domain is valid") }

// The name that some text is read as, or none if it isn't an address.
pub fn printed_name(text: Str) -> Text? { Address.parse(text).map(address => "{address.name}") }

// Hosts example.com, with the mailboxes ann, bob and cy.
pub fn office() -> Rules {
  var rules = Rules.new()
  rules.add_domain(domain_of("example.com"))
  for name in ["ann", "bob", "cy"] { rules.add_mailbox(name_of(name)) }
  rules
}

pub fn alias(edit rules: Rules, name: Str, targets: Str) {
  rules.add_alias(name_of(name), addresses_of(targets))
}

pub fn forward(edit rules: Rules, name: Str, targets: Str) {
  rules.add_forward(name_of(name), addresses_of(targets))
}

pub fn catchall(edit rules: Rules, domain: Str, targets: Str) {
  rules.add_catchall(domain_of(domain), addresses_of(targets))
}

// Describes the whole expansion in one line, leaving out example.com.
pub fn outcome(rules: Rules, address: Str) -> Text {
  expansion = recipients.expand_partial(rules, address_of(address))
  parts = expansion.destinations.map(destination => "{destination}")
    + describe_problems(expansion.loops, expansion.unknown)
  parts.join(", ").replace("@example.com", "")
}

// Describes each delivery and then each failure in a line, leaving out example.com.
pub fn planned(rules: Rules, given: Str) -> List<Text> {
  plan = recipients.plan_message(rules, addresses_of(given))
  deliveries = plan.deliveries.map(delivery => {
    "{delivery.destination} for {delivery.arrivals.map(describe_arrival).join(", ")}"
  })

  failures = plan.failures.map(failure => {
    kind = if failure.is_partial { "partial" } else { "failed" }
    "{kind} {failure.recipient}: {describe_problems(failure.loops, failure.unknown).join(", ")}"
  })

  (deliveries + failures).map(line => line.replace("@example.com", ""))
}

// Returns the tag that one recipient's mail brings to ann's mailbox.
pub fn anns_tag(rules: Rules, recipient: Str) -> Text? {
  plan = recipients.plan_message(rules, [address_of(recipient)])
  delivery = plan.deliveries.first_where(found => found.destination == :mailbox(name_of("ann")))
    else panic("the test's mail reaches ann")
  delivery.arrivals[0].tag?.value
}

pub fn describe_arrival(arrival: Arrival) -> Text {
  if arrival.tag is some(tag) { "{arrival.recipient} tag {tag}" } else { "{arrival.recipient}" }
}

fn describe_problems(loops: [Loop], unknown: [Name]) -> List<Text> {
  loops.map(found => "loop {found}") + unknown.map(name => "unknown {name}")
}
