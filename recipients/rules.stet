// The administrator's rules, and the order in which they apply to one address.
part proofs/rules

import ./address { Address, Domain, Name }

// A rule with no targets would make mail vanish.
type Targets = List<Address> where not it.is_empty()

// What a known name is. A forward belongs to a real mailbox.
type Entry = mailbox | forward(Targets) | alias(Targets) | retired

// One thing that the administrator has said.
internal type Rule =
  | domain(Domain)
  | mailbox(Name)
  | forward(Name, List<Address>)
  | alias(Name, List<Address>)
  | catchall(Domain, List<Address>)
  | retired(Name)

pub type Rules { domains: Set<Domain>, names: Map<Name, Entry>, catchalls: Map<Domain, Targets> }
  // No rule can take mail for a domain that isn't hosted here.
  claim every name, _ in @names { @domains.has(name.domain) }
  claim every domain, _ in @catchalls { @domains.has(domain) }
  // A rule that was accepted is never lost or changed.
  claim every pub method {
    every rule: Rule {
      if (old self).has(rule) { @has(rule) }
    }
  }

// A place that mail can be on its way. The first three are rules, and the others are ends.
// An unknown or a retired name keeps its tag.
pub type Step =
  | alias(Name)
  | forward(Name)
  | catchall(Domain)
  | mailbox(Name)
  | remote(Address)
  | unknown(Name)
  | retired(Name)

pub Step is Shown {
  fn text(self) -> Text {
    match self {
      :alias(name) => "alias {name}"
      :forward(name) => "forward {name}"
      :catchall(domain) => "catchall {domain}"
      :mailbox(name) => "mailbox {name}"
      :remote(address) => "remote {address}"
      :unknown(name) => "unknown {name}"
      :retired(name) => "retired {name}"
    }
  }
}

// Why a rule can't be added. A rule that's refused changes nothing.
pub type Refusal =
  | not_hosted(Domain)
  | not_a_mailbox(Name)
  | already_a_mailbox(Name)
  | already_an_alias(Name)
  | already_forwarded(Name)
  | already_has_catchall(Domain)
  | no_targets
  | already_retired(Name)
  | still_in_use(Name)

pub Refusal is Shown {
  fn text(self) -> Text {
    match self {
      :not_hosted(domain) => "{domain} isn't declared as a domain"
      :not_a_mailbox(name) => "{name} isn't a mailbox, so it can't have a forward"
      :already_a_mailbox(name) => "{name} is a mailbox, so use a forward to redirect it"
      :already_an_alias(name) => "{name} is already an alias"
      :already_forwarded(name) => "{name} already has a forward"
      :already_has_catchall(domain) => "{domain} already has a catchall"
      :no_targets => "a rule needs at least one address to send to"
      :already_retired(name) => "{name} is retired, so it can't be a mailbox or an alias"
      :still_in_use(name) => "{name} is still a mailbox or an alias, so it can't be retired"
    }
  }
}

pub fn Rules.new() -> Rules {
  claim every rule: Rule { not result.has(rule) }

  Rules { domains: Set(), names: Map(), catchalls: Map() }
}

// Says that this server hosts a domain. Add it before its other rules.
pub fn Rules.add_domain(edit self, domain: Domain) {
  claim @adds_only(:domain(domain), old self)

  @domains.add(domain)
}

// Adding a mailbox a second time does nothing.
pub fn Rules.add_mailbox(edit self, name: Name) fails Refusal {
  claim succeeds
    == ((old @domains).has(name.domain)
      and (old @names).get(name) is not some(:alias(_) | :retired))
  claim if fails { identical(self, old self) }
  claim if succeeds { @adds_only(:mailbox(name), old self) }

  @check_hosted(name.domain)
  if @names.get(name) is some(:alias(_)) { fail Refusal.already_an_alias(name) }
  if @names.get(name) is some(:retired) { fail Refusal.already_retired(name) }
  if not @names.has(name) { @names[name] = :mailbox }
}

pub fn Rules.add_alias(edit self, name: Name, targets: [Address]) fails Refusal {
  claim succeeds
    == ((old @domains).has(name.domain) and not (old @names).has(name) and targets.size > 0)
  claim if fails { identical(self, old self) }
  claim if succeeds { @adds_only(:alias(name, targets), old self) }
  claim if succeeds { @targets_of(:alias(name)) == targets }

  @check_hosted(name.domain)
  if @names.get(name) is some(:alias(_)) { fail Refusal.already_an_alias(name) }
  if @names.get(name) is some(:retired) { fail Refusal.already_retired(name) }
  if @names.has(name) { fail Refusal.already_a_mailbox(name) }
  @names[name] = :alias(checked_targets(targets))
}

// Redirects a mailbox that has been added. To keep a copy, put the mailbox among the targets.
pub fn Rules.add_forward(edit self, name: Name, targets: [Address]) fails Refusal {
  claim succeeds == ((old @names).get(name) is some(:mailbox) and targets.size > 0)
  claim if fails { identical(self, old self) }
  claim if succeeds { @adds_only(:forward(name, targets), old self) }
  claim if succeeds { @targets_of(:forward(name)) == targets }

  @check_hosted(name.domain)
  if @names.get(name) is some(:forward(_)) { fail Refusal.already_forwarded(name) }
  if @names.get(name) is not some(:mailbox) { fail Refusal.not_a_mailbox(name) }
  @names[name] = :forward(checked_targets(targets))
}

pub fn Rules.add_catchall(edit self, domain: Domain, targets: [Address]) fails Refusal {
  claim succeeds
    == ((old @domains).has(domain) and not (old @catchalls).has(domain) and targets.size > 0)
  claim if fails { identical(self, old self) }
  claim if succeeds { @adds_only(:catchall(domain, targets), old self) }
  claim if succeeds { @targets_of(:catchall(domain)) == targets }

  @check_hosted(domain)
  if @catchalls.has(domain) { fail Refusal.already_has_catchall(domain) }
  @catchalls[domain] = checked_targets(targets)
}

// Stops a name's mail, which no catchall then takes. Retiring it a second time does nothing.
pub fn Rules.add_retired(edit self, name: Name) fails Refusal {
  claim succeeds
    == ((old @domains).has(name.domain) and (old @names).get(name) is none | some(:retired))
  claim if fails { identical(self, old self) }
  claim if succeeds { @adds_only(:retired(name), old self) }

  @check_hosted(name.domain)
  if @names.get(name) is some(:mailbox | :forward(_) | :alias(_)) {
    fail Refusal.still_in_use(name)
  }

  @names[name] = :retired
}

fn Rules.check_hosted(self, domain: Domain) {
  if not @domains.has(domain) { fail Refusal.not_hosted(domain) }
}

fn checked_targets(targets: [Address]) -> Targets {
  Targets.of(copy targets) else fail Refusal.no_targets
}

// Returns the first step that mail for an address takes. The first of these decides:
// 1. It's remote if its domain isn't hosted here.
// 2. The known name that it's meant for: its forward if it has one, or else its mailbox or alias.
//    A retired name is known too, and its mail goes no further.
// 3. The domain's catchall.
// 4. It's unknown.
// A forward or a catchall whose targets are all retired has lapsed, and is as if it weren't there.
pub fn Rules.lookup(self, address: Address) -> Step {
  spec first = @first_match(address)
  spec domain = address.name.domain
  spec is_known = any known, _ in @names { is_meant_for(address.name, known) }

  claim (result is :remote(_)) == (not @domains.has(domain))

  // A catchall never takes mail meant for a known name, tagged or not. It takes all the rest.
  claim (result is :catchall(_))
    == (not is_known and @catchalls.has(domain) and not @has_lapsed(:catchall(domain)))
  claim @can_occur(result)
  claim result == match first {
    :forward(name) if @has_lapsed(first) => :mailbox(name)
    :catchall(_) if @has_lapsed(first) => :unknown(address.name)
    else => first
  }

  step = @first_match(address)
  if @has_lapsed(step) { next_match(address, step) } else { step }
}

// Does the work of `lookup`, but takes no notice of whether a rule has lapsed.
fn Rules.first_match(self, address: Address) -> Step {
  spec domain_of_address = address.name.domain
  spec is_known = any known, _ in @names { is_meant_for(address.name, known) }

  claim (result is :catchall(_)) == (not is_known and @catchalls.has(domain_of_address))
  claim match result {
    :forward(name) => @is_best_match(address.name, name) and @names.get(name) is some(:forward(_))
    :mailbox(name) => @is_best_match(address.name, name) and @names.get(name) is some(:mailbox)
    :alias(name) => @is_best_match(address.name, name) and @names.get(name) is some(:alias(_))
    :retired(name) => name == address.name and @is_retired(name)
    :catchall(domain) => domain == domain_of_address
    :unknown(name) => name == address.name and not is_known and @domains.has(domain_of_address)
    :remote(same) => same == address and not is_known and not @domains.has(domain_of_address)
  }

  if @known_name(address.name) is some(name) {
    return match @names[name] {
      :forward(_) => :forward(name)
      :mailbox => :mailbox(name)
      :alias(_) => :alias(name)
      :retired => :retired(address.name)
    }
  }

  domain = address.name.domain
  if @catchalls.has(domain) { return :catchall(domain) }
  if @domains.has(domain) { :unknown(address.name) } else { :remote(address) }
}

// Returns the step that an address takes in place of a forward or a catchall that has lapsed.
internal fn next_match(address: Address, lapsed: Step) -> Step {
  if lapsed is :forward(name) { :mailbox(name) } else { :unknown(address.name) }
}

// Whether a step is a forward or a catchall whose targets are all retired.
internal fn Rules.has_lapsed(self, step: Step) -> Bool {
  claim result
    == (step is :forward(_) | :catchall(_)
      and every target in @targets_of(step) { @passes_over(step, target) })

  step is :forward(_) | :catchall(_)
    and @targets_of(step).all(target => @target_match(step, target) is :retired(_))
}

// Like `first_match`, for a target of the rule at `step`. A forward that names its own mailbox
// delivers there, and doesn't run again. Retiring a tag of that mailbox doesn't stop it.
fn Rules.target_match(self, step: Step, target: Address) -> Step {
  spec is_target = @targets_of(step).has(target)

  claim if is_target {
    result
      == if step is :forward(name) and @is_kept_copy(step, target) {
        :mailbox(name)
      } else {
        @first_match(target)
      }
  }

  claim if is_target { (result is :retired(_)) == @passes_over(step, target) }

  next = @first_match(target)
  :forward(name) = step else return next
  is_kept =
    next == step or (next is :retired(_) and @known_name(target.name, with_retired: false) == name)
  if is_kept { :mailbox(name) } else { next }
}

// Returns the longest known name that `name` is, or adds a tag to. Each plus sign is tried, since
// a known name such as c++ may have some of its own.
fn Rules.known_name(self, name: Name, with_retired: Bool = true) -> Name? {
  claim match result {
    some(known) => @is_longest_known(name, known, with_retired)
    none => every known, _ in @names {
      not (@knows(known, with_retired) and is_meant_for(name, known))
    }
  }

  if @knows(name, with_retired) { return name }
  for at in reverse 0..name.local.size {
    invariant every known, _ in @names {
      if @knows(known, with_retired) and is_meant_for(name, known) { known.local.size < at }
    }

    if name.local[at] == '+' {
      untagged = name.before_plus(at)
      if @knows(untagged, with_retired) { return untagged }
    }
  }

  none
}

fn Rules.knows(self, name: Name, with_retired: Bool) -> Bool {
  if with_retired { @names.has(name) } else { @names.get(name) is not none | some(:retired) }
}

// Returns the steps that a rule sends mail to, or nothing for an end. A forward that names its own
// mailbox delivers there, and doesn't run again.
internal spec fn Rules.next_steps(self, step: Step) -> List<Step> {
  claim result.size == @targets_of(step).size
  claim every next in result { @can_occur(next) }
  claim if @can_occur(step) and step is :alias(_) | :forward(_) | :catchall(_) { result.size > 0 }

  @targets_of(step).map(target => {
    if step is :forward(name) and @is_kept_copy(step, target) {
      :mailbox(name)
    } else {
      @lookup(target)
    }
  })
}

// Like `next_steps`, but leaves in the rules that have lapsed. Telling that one has can take a look
// at all of its targets, so a caller that may meet it many times should ask only once.
internal fn Rules.written_steps(self, step: Step) -> List<Step> {
  claim result.size == @targets_of(step).size
  claim every i, next in result {
    @next_steps(step)[i]
      == if @has_lapsed(next) { next_match(@targets_of(step)[i], next) } else { next }
  }

  claim @keeps_copy(step) == (step is :forward(name) and result.has(:mailbox(name)))

  @targets_of(step).map(target => @target_match(step, target))
}

// Returns an address's own tag, given the step that it leads to. It only has one if that step is
// for a known name, which the address follows with a plus sign and something more.
internal fn own_tag(address: Address, step: Step) -> Str? {
  from address

  :alias(known) | :forward(known) | :mailbox(known) = step else return none
  rest = try address.name.local.strip_prefix(known.local)
  tag = try rest.strip_prefix("+")
  if tag.is_empty() { none } else { tag }
}

// Whether a step is the forward of a mailbox that sends to itself.
internal spec fn Rules.keeps_copy(self, step: Step) -> Bool {
  claim if result and step is :forward(name) { @next_steps(step).has(:mailbox(name)) }

  any target in @targets_of(step) { @is_kept_copy(step, target) }
}

internal fn Rules.targets_of(self, step: Step) -> [Address] {
  from self

  // The claims about expansion call this too, so it's tied to the rules that were accepted.
  claim every targets: List<Address> {
    (targets.size > 0 and result == targets) == match step {
      :alias(name) => @has(:alias(name, targets))
      :forward(name) => @has(:forward(name, targets))
      :catchall(domain) => @has(:catchall(domain, targets))
      :mailbox(_) | :remote(_) | :unknown(_) | :retired(_) => false
    }
  }

  match step {
    :alias(name) => if @names.get(name) is some(:alias(targets)) { return targets }
    :forward(name) => if @names.get(name) is some(:forward(targets)) { return targets }
    :catchall(domain) => if @catchalls.get(domain) is some(targets) { return targets }
    :mailbox(_) | :remote(_) | :unknown(_) | :retired(_) => {}
  }

  []
}

// Whether a rule is in force. A mailbox that has a forward is still a mailbox.
internal spec fn Rules.has(self, rule: Rule) -> Bool {
  match rule {
    :domain(domain) => @domains.has(domain)
    :mailbox(name) => @names.get(name) is some(:mailbox | :forward(_))
    :forward(name, targets) => @names.get(name) is some(:forward(stored)) and stored == targets
    :alias(name, targets) => @names.get(name) is some(:alias(stored)) and stored == targets
    :catchall(domain, targets) => @catchalls.get(domain) is some(stored) and stored == targets
    :retired(name) => @names.get(name) is some(:retired)
  }
}

// Whether the rules in force are `added` and those of `earlier`, with none lost and no other.
internal spec fn Rules.adds_only(self, added: Rule, earlier: Rules) -> Bool {
  every rule: Rule { @has(rule) == (rule == added or earlier.has(rule)) }
}

// Whether `name` is `known` itself, or `known` followed by a plus sign and any tag.
spec fn is_meant_for(name: Name, known: Name) -> Bool {
  name.domain == known.domain
    and (name.local == known.local or (known.local.bytes + ['+']).is_prefix_of(name.local.bytes))
}

spec fn Rules.is_best_match(self, name: Name, best: Name) -> Bool {
  @is_longest_known(name, best, with_retired: true)
}

spec fn Rules.is_longest_known(self, name: Name, best: Name, with_retired: Bool) -> Bool {
  @knows(best, with_retired) and is_meant_for(name, best) and every known, _ in @names {
    if @knows(known, with_retired) and is_meant_for(name, known) {
      known.local.size <= best.local.size
    }
  }
}

// Whether a step is a mailbox's forward, and a target would be that mailbox if no name were
// retired.
internal spec fn Rules.is_kept_copy(self, step: Step, target: Address) -> Bool {
  step is :forward(name)
    and @names.get(name) is some(:forward(_))
    and @is_longest_known(target.name, name, with_retired: false)
}

// Whether the rule at `step` takes a target to be retired.
internal spec fn Rules.passes_over(self, step: Step, target: Address) -> Bool {
  @is_retired(target.name) and not @is_kept_copy(step, target)
}

// Whether the longest known name that `name` is meant for is a retired one.
internal spec fn Rules.is_retired(self, name: Name) -> Bool {
  any known, entry in @names { entry is :retired and @is_best_match(name, known) }
}

// Whether these rules have the rule or the mailbox that a step names, and no name for a remote one.
// A rule that has lapsed doesn't count.
internal spec fn Rules.can_occur(self, step: Step) -> Bool {
  match step {
    :alias(name) => @names.get(name) is some(:alias(_))
    :forward(name) => @names.get(name) is some(:forward(_)) and not @has_lapsed(step)
    :catchall(domain) => @catchalls.has(domain) and not @has_lapsed(step)
    :mailbox(name) => @names.has(name)
    :remote(address) => not @names.has(address.name)
    :unknown(_) | :retired(_) => true
  }
}

// Lists every step that can send mail on, and some that can't.
internal spec fn Rules.rule_steps(self) -> [Step] {
  claim every step: Step {
    if @targets_of(step).size > 0 { result.has(step) }
  }

  @names.keys().map(name => Step.alias(name))
    + @names.keys().map(name => Step.forward(name))
    + @catchalls.keys().map(domain => Step.catchall(domain))
}
