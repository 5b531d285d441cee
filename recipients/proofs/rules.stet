// What an administrator can count on, given the rules that were accepted.
part of rules

// Mail for a mailbox reaches it or its forward, whatever other rules there are.
pub proof fn a_mailbox_gets_its_mail(rules: Rules, address: Address) {
  require rules.has(:mailbox(address.name))

  claim rules.lookup(address) is :mailbox(name) | :forward(name) and name == address.name
}

// Mail for a known name, with any tag, isn't caught, turned away or sent to another server. Only
// retiring a longer name, such as ann+shop, stops some of it.
pub proof fn a_known_name_keeps_its_mail(
  rules: Rules,
  known: Name,
  targets: List<Address>,
  address: Address,
) {
  require rules.has(:mailbox(known)) or rules.has(:alias(known, targets))
  require is_meant_for(address.name, known)

  claim rules.lookup(address) is :mailbox(_) | :forward(_) | :alias(_) | :retired(_)
  claim if rules.lookup(address) is :retired(_) {
    any longer, _ in rules.names {
      rules.has(:retired(longer))
        and is_meant_for(address.name, longer)
        and longer.local.size > known.local.size
    }
  }
}

// A catchall never takes mail meant for a retired name, tagged or not. It stops there, unless a
// longer name takes it.
pub proof fn a_retired_name_is_never_caught(rules: Rules, retired: Name, address: Address) {
  require rules.has(:retired(retired)), is_meant_for(address.name, retired)

  claim rules.lookup(address) is not :catchall(_) | :remote(_)
  claim if rules.is_best_match(address.name, retired) {
    rules.lookup(address) == :retired(address.name)
  }
}

// A mailbox that forwards only to retired names gets its own mail: straight, or as a kept copy if
// one of them is its own tag.
pub proof fn a_forward_to_retired_names_costs_no_mail(
  rules: Rules,
  name: Name,
  targets: List<Address>,
  address: Address,
) {
  require rules.has(:forward(name, targets)), rules.is_best_match(address.name, name)
  require every target in targets { rules.is_retired(target.name) }

  claim rules.lookup(address) == :mailbox(name)
    or (rules.lookup(address) == :forward(name) and rules.keeps_copy(:forward(name)))
}

// A catchall that sends only to retired names hides no unknown name.
pub proof fn a_catchall_to_retired_names_takes_no_mail(
  rules: Rules,
  targets: List<Address>,
  address: Address,
) {
  require rules.has(:catchall(address.name.domain, targets))
  require every target in targets { rules.is_retired(target.name) }
  require every known, _ in rules.names { not is_meant_for(address.name, known) }

  claim rules.lookup(address) == :unknown(address.name)
}

// Retiring a name never stops a mailbox's kept copy. Its mail still meets its forward, and that
// still keeps a copy, which `expand_partial` then delivers.
pub proof fn retiring_a_name_stops_no_kept_copy(
  before: Rules,
  after: Rules,
  retired: Name,
  address: Address,
) {
  spec forward = Step.forward(address.name)

  require after.adds_only(:retired(retired), before), before.keeps_copy(forward)

  claim after.lookup(address) == forward and after.keeps_copy(forward)

  prove every name: Name {
    before.has_mailbox_or_alias(name) == after.has_mailbox_or_alias(name)
  } by {
    same_name_in_use(before, after, retired, name)
  }

  if before.names.get(address.name) is some(:forward(targets))
      and targets.first_where(target => before.is_kept_copy(forward, target)) is some(target) {
    prove after.has(:forward(address.name, targets))
    prove after.targets_of(forward).has(target) and after.is_kept_copy(forward, target)
    prove after.match_as_written(address) == forward and not after.has_lapsed(forward)
  }
}

proof fn same_name_in_use(before: Rules, after: Rules, retired: Name, name: Name) {
  require after.adds_only(:retired(retired), before)

  claim before.has_mailbox_or_alias(name) == after.has_mailbox_or_alias(name)

  prove before.has(:mailbox(name)) == after.has(:mailbox(name))

  if before.names.get(name) is some(:alias(targets)) { prove after.has(:alias(name, targets)) }
  if after.names.get(name) is some(:alias(targets)) { prove before.has(:alias(name, targets)) }
}

// An address's own tag is all that follows the longest known name and a plus sign. It has none if
// that's empty, or if it's meant for a retired name or for no known name.
pub proof fn a_tag_follows_the_known_name(rules: Rules, address: Address, known: Name) {
  spec tag = own_tag(address, rules.lookup(address))

  claim if rules.is_best_match(address.name, known) and not rules.has(:retired(known)) {
    match tag {
      some(text) =>
        text.size > 0 and address.name.local.bytes == known.local.bytes + ['+'] + text.bytes
      none => address.name.local.size <= known.local.size + 1
    }
  }

  claim if tag is not none {
    not rules.is_retired(address.name)
      and any name, _ in rules.names { is_meant_for(address.name, name) }
  }
}

// Mail takes the same steps under the same rules, whatever order they were added in.
pub proof fn the_order_of_rules_is_ignored(a: Rules, b: Rules, address: Address, step: Step) {
  require every rule: Rule { a.has(rule) == b.has(rule) }

  claim a.lookup(address) == b.lookup(address)
  claim a.targets_of(step) == b.targets_of(step)

  prove every name: Name { a.names.get(name) == b.names.get(name) } by { same_entry(a, b, name) }
  prove every domain: Domain { a.catchalls.get(domain) == b.catchalls.get(domain) } by {
    same_catchall(a, b, domain)
  }

  prove a.has(:domain(address.name.domain)) == b.has(:domain(address.name.domain))

  same_known_name(a, b, address.name)

  first = a.match_as_written(address)
  prove first == b.match_as_written(address) and a.targets_of(first) == b.targets_of(first)
  prove every target in a.targets_of(first) {
    a.passes_over(first, target) == b.passes_over(first, target)
  } by {
    same_known_name(a, b, target.name)
    prove a.is_kept_copy(first, target) == b.is_kept_copy(first, target)
    prove a.has(:domain(target.name.domain)) == b.has(:domain(target.name.domain))
  }

  prove a.has_lapsed(first) == b.has_lapsed(first)
}

proof fn same_known_name(a: Rules, b: Rules, name: Name) {
  require every known: Name { a.names.get(known) == b.names.get(known) }

  claim a.known_name(name) == b.known_name(name)

  if a.known_name(name) is some(known) { prove b.names.has(known) }
  if b.known_name(name) is some(known) { prove a.names.has(known) }
}

proof fn same_entry(a: Rules, b: Rules, name: Name) {
  require every rule: Rule { a.has(rule) == b.has(rule) }

  claim a.names.get(name) == b.names.get(name)

  prove a.has(:mailbox(name)) == b.has(:mailbox(name))
  prove a.has(:retired(name)) == b.has(:retired(name))

  if a.names.get(name) is some(:forward(targets)) { prove b.has(:forward(name, targets)) }
  if b.names.get(name) is some(:forward(targets)) { prove a.has(:forward(name, targets)) }
  if a.names.get(name) is some(:alias(targets)) { prove b.has(:alias(name, targets)) }
  if b.names.get(name) is some(:alias(targets)) { prove a.has(:alias(name, targets)) }
}

proof fn same_catchall(a: Rules, b: Rules, domain: Domain) {
  require every rule: Rule { a.has(rule) == b.has(rule) }

  claim a.catchalls.get(domain) == b.catchalls.get(domain)

  if a.catchalls.get(domain) is some(targets) { prove b.has(:catchall(domain, targets)) }
  if b.catchalls.get(domain) is some(targets) { prove a.has(:catchall(domain, targets)) }
}
