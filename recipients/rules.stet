// Stores the administrator's rules, and refuses one that doesn't fit with the others.
part matching, refusal, routing, specs/rules, proofs/rules

import ./address { Address, Domain, Name }

// A rule with no targets would make mail vanish.
type Targets = List<Address> where not it.is_empty()

// What a known name is. A forward belongs to a real mailbox.
type Entry = mailbox | forward(Targets) | alias(Targets) | retired

// One thing that the administrator has said.
internal type Rule =
  | domain(Domain)
  | mailbox(Name)
  | forward(Name, List<Address>)
  | alias(Name, List<Address>)
  | catchall(Domain, List<Address>)
  | retired(Name)

pub type Rules { domains: Set<Domain>, names: Map<Name, Entry>, catchalls: Map<Domain, Targets> }
  // No rule can take mail for a domain that isn't hosted here.
  claim every name, _ in @names { @domains.has(name.domain) }
  claim every domain, _ in @catchalls { @domains.has(domain) }
  // A rule that was accepted is never lost or changed.
  claim every pub method {
    every rule: Rule {
      if (old self).has(rule) { @has(rule) }
    }
  }

pub fn Rules.new() -> Rules {
  claim every rule: Rule { not result.has(rule) }

  Rules { domains: Set(), names: Map(), catchalls: Map() }
}

// Says that this server hosts a domain. Add it before its other rules.
pub fn Rules.add_domain(edit self, domain: Domain) {
  claim @adds_only(:domain(domain), old self)

  @domains.add(domain)
}

// Adding a mailbox a second time does nothing.
pub fn Rules.add_mailbox(edit self, name: Name) fails Refusal {
  claim succeeds
    == ((old @domains).has(name.domain)
      and (old @names).get(name) is not some(:alias(_) | :retired))
  claim if fails { identical(self, old self) }
  claim if succeeds { @adds_only(:mailbox(name), old self) }

  @check_hosted(name.domain)
  if @names.get(name) is some(:alias(_)) { fail Refusal.already_an_alias(name) }
  if @names.get(name) is some(:retired) { fail Refusal.already_retired(name) }
  if not @names.has(name) { @names[name] = :mailbox }
}

pub fn Rules.add_alias(edit self, name: Name, targets: [Address]) fails Refusal {
  claim succeeds
    == ((old @domains).has(name.domain) and not (old @names).has(name) and targets.size > 0)
  claim if fails { identical(self, old self) }
  claim if succeeds { @adds_only(:alias(name, targets), old self) }
  claim if succeeds { @targets_of(:alias(name)) == targets }

  @check_hosted(name.domain)
  if @names.get(name) is some(:alias(_)) { fail Refusal.already_an_alias(name) }
  if @names.get(name) is some(:retired) { fail Refusal.already_retired(name) }
  if @names.has(name) { fail Refusal.already_a_mailbox(name) }
  @names[name] = :alias(checked_targets(targets))
}

// Redirects a mailbox that has been added. To keep a copy, put the mailbox among the targets.
pub fn Rules.add_forward(edit self, name: Name, targets: [Address]) fails Refusal {
  claim succeeds == ((old @names).get(name) is some(:mailbox) and targets.size > 0)
  claim if fails { identical(self, old self) }
  claim if succeeds { @adds_only(:forward(name, targets), old self) }
  claim if succeeds { @targets_of(:forward(name)) == targets }

  @check_hosted(name.domain)
  if @names.get(name) is some(:forward(_)) { fail Refusal.already_forwarded(name) }
  if @names.get(name) is not some(:mailbox) { fail Refusal.not_a_mailbox(name) }
  @names[name] = :forward(checked_targets(targets))
}

pub fn Rules.add_catchall(edit self, domain: Domain, targets: [Address]) fails Refusal {
  claim succeeds
    == ((old @domains).has(domain) and not (old @catchalls).has(domain) and targets.size > 0)
  claim if fails { identical(self, old self) }
  claim if succeeds { @adds_only(:catchall(domain, targets), old self) }
  claim if succeeds { @targets_of(:catchall(domain)) == targets }

  @check_hosted(domain)
  if @catchalls.has(domain) { fail Refusal.already_has_catchall(domain) }
  @catchalls[domain] = checked_targets(targets)
}

// Stops a name's mail, which no catchall then takes. Retiring it a second time does nothing.
pub fn Rules.add_retired(edit self, name: Name) fails Refusal {
  claim succeeds
    == ((old @domains).has(name.domain) and (old @names).get(name) is none | some(:retired))
  claim if fails { identical(self, old self) }
  claim if succeeds { @adds_only(:retired(name), old self) }

  @check_hosted(name.domain)
  if @is_in_use(name) { fail Refusal.still_in_use(name) }
  @names[name] = :retired
}

fn Rules.check_hosted(self, domain: Domain) {
  if not @domains.has(domain) { fail Refusal.not_hosted(domain) }
}

fn checked_targets(targets: [Address]) -> Targets {
  Targets.of(copy targets) else fail Refusal.no_targets
}

fn Rules.is_in_use(self, name: Name) -> Bool {
  @names.get(name) is some(:mailbox | :forward(_) | :alias(_))
}

internal fn Rules.targets_of(self, step: Step) -> [Address] {
  from self

  // The claims about expansion call this too, so it's tied to the rules that were accepted.
  claim every targets: List<Address> {
    (targets.size > 0 and result == targets) == match step {
      :alias(name) => @has(:alias(name, targets))
      :forward(name) => @has(:forward(name, targets))
      :catchall(domain) => @has(:catchall(domain, targets))
      :mailbox(_) | :remote(_) | :unknown(_) | :retired(_) => false
    }
  }

  match step {
    :alias(name) => if @names.get(name) is some(:alias(targets)) { return targets }
    :forward(name) => if @names.get(name) is some(:forward(targets)) { return targets }
    :catchall(domain) => if @catchalls.get(domain) is some(targets) { return targets }
    :mailbox(_) | :remote(_) | :unknown(_) | :retired(_) => {}
  }

  []
}
