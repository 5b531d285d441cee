// Which rule applies to an address, and where a rule's targets go.
part of rules

// A place that mail can be on its way. The first three are rules, and the others are ends.
// An unknown or a retired name keeps its tag.
pub type Step =
  | alias(Name)
  | forward(Name)
  | catchall(Domain)
  | mailbox(Name)
  | remote(Address)
  | unknown(Name)
  | retired(Name)

pub Step is Shown {
  fn text(self) -> Text {
    match self {
      :alias(name) => "alias {name}"
      :forward(name) => "forward {name}"
      :catchall(domain) => "catchall {domain}"
      :mailbox(name) => "mailbox {name}"
      :remote(address) => "remote {address}"
      :unknown(name) => "unknown {name}"
      :retired(name) => "retired {name}"
    }
  }
}

// Returns the first step that mail for an address takes. The first of these decides:
// 1. It's remote if its domain isn't hosted here.
// 2. The known name that it's meant for: its forward if it has one, or else its mailbox or alias.
//    A retired name is known too, and its mail goes no further.
// 3. The domain's catchall.
// 4. It's unknown.
// A forward or a catchall whose targets are all retired has lapsed, and is as if it weren't there.
pub fn Rules.lookup(self, address: Address) -> Step {
  spec first = @first_match(address)
  spec domain = address.name.domain
  spec is_known = any known, _ in @names { is_meant_for(address.name, known) }

  claim (result is :remote(_)) == (not @domains.has(domain))

  // A catchall never takes mail meant for a known name, tagged or not. It takes all the rest.
  claim (result is :catchall(_))
    == (not is_known and @catchalls.has(domain) and not @has_lapsed(:catchall(domain)))
  claim @can_occur(result)
  claim result == match first {
    :forward(name) if @has_lapsed(first) => :mailbox(name)
    :catchall(_) if @has_lapsed(first) => :unknown(address.name)
    else => first
  }

  step = @first_match(address)
  if @has_lapsed(step) { next_match(address, step) } else { step }
}

// Does the work of `lookup`, but takes no notice of whether a rule has lapsed.
fn Rules.first_match(self, address: Address) -> Step {
  spec domain_of_address = address.name.domain
  spec is_known = any known, _ in @names { is_meant_for(address.name, known) }

  claim (result is :catchall(_)) == (not is_known and @catchalls.has(domain_of_address))
  claim match result {
    :forward(name) => @is_best_match(address.name, name) and @names.get(name) is some(:forward(_))
    :mailbox(name) => @is_best_match(address.name, name) and @names.get(name) is some(:mailbox)
    :alias(name) => @is_best_match(address.name, name) and @names.get(name) is some(:alias(_))
    :retired(name) => name == address.name and @is_retired(name)
    :catchall(domain) => domain == domain_of_address
    :unknown(name) => name == address.name and not is_known and @domains.has(domain_of_address)
    :remote(same) => same == address and not is_known and not @domains.has(domain_of_address)
  }

  if @known_name(address.name) is some(name) {
    return match @names[name] {
      :forward(_) => :forward(name)
      :mailbox => :mailbox(name)
      :alias(_) => :alias(name)
      :retired => :retired(address.name)
    }
  }

  domain = address.name.domain
  if @catchalls.has(domain) { return :catchall(domain) }
  if @domains.has(domain) { :unknown(address.name) } else { :remote(address) }
}

// Returns the step that an address takes in place of a forward or a catchall that has lapsed.
internal fn next_match(address: Address, lapsed: Step) -> Step {
  if lapsed is :forward(name) { :mailbox(name) } else { :unknown(address.name) }
}

// Whether a step is a forward or a catchall whose targets are all retired.
internal fn Rules.has_lapsed(self, step: Step) -> Bool {
  claim result
    == (step is :forward(_) | :catchall(_)
      and every target in @targets_of(step) { @passes_over(step, target) })

  step is :forward(_) | :catchall(_)
    and @targets_of(step).all(target => @target_match(step, target) is :retired(_))
}

// Like `first_match`, for a target of the rule at `step`. A forward that names its own mailbox
// delivers there, and doesn't run again. Retiring a tag of that mailbox doesn't stop it.
fn Rules.target_match(self, step: Step, target: Address) -> Step {
  spec is_target = @targets_of(step).has(target)

  claim if is_target {
    result
      == if step is :forward(name) and @is_kept_copy(step, target) {
        :mailbox(name)
      } else {
        @first_match(target)
      }
  }

  claim if is_target { (result is :retired(_)) == @passes_over(step, target) }

  if step is :forward(owner) and @is_own_address(owner, target.name) { return :mailbox(owner) }
  @first_match(target)
}

// Returns the longest known name that `name` is, or adds a tag to. Each plus sign is tried, since
// a known name such as c++ may have some of its own.
fn Rules.known_name(self, name: Name) -> Name? {
  claim match result {
    some(known) => @is_best_match(name, known)
    none => every known, _ in @names { not is_meant_for(name, known) }
  }

  if @names.has(name) { return name }
  for at in reverse 0..name.local.size {
    invariant every known, _ in @names {
      if is_meant_for(name, known) { known.local.size < at }
    }

    if name.local[at] == '+' {
      untagged = name.before_plus(at)
      if @names.has(untagged) { return untagged }
    }
  }

  none
}

// Whether a target of `owner`'s forward keeps a copy. It does if it's `owner`, with or without a
// tag, and no longer mailbox or alias takes it. Retiring that tag makes no difference.
fn Rules.is_own_address(self, owner: Name, target: Name) -> Bool {
  claim if @has(:mailbox(owner)) { result == @is_best_match_in_use(target, owner) }

  if target.domain != owner.domain or not target.local.starts_with(owner.local) { return false }
  plus = owner.local.size
  if target.local.size == plus { return true }
  if target.local[plus] != '+' or @is_in_use(target) { return false }
  for at in plus + 1..target.local.size {
    invariant every known, _ in @names {
      if @has_mailbox_or_alias(known) and is_meant_for(target, known) {
        not (plus < known.local.size < at)
      }
    }

    if target.local[at] == '+' and @is_in_use(target.before_plus(at)) { return false }
  }

  true
}

// Like `next_steps`, but leaves in the rules that have lapsed. Telling that one has can take a look
// at all of its targets, so a caller that may meet it many times should ask only once.
internal fn Rules.written_steps(self, step: Step) -> List<Step> {
  claim result.size == @targets_of(step).size
  claim every i, next in result {
    @next_steps(step)[i]
      == if @has_lapsed(next) { next_match(@targets_of(step)[i], next) } else { next }
  }

  claim @keeps_copy(step) == (step is :forward(name) and result.has(:mailbox(name)))

  @targets_of(step).map(target => @target_match(step, target))
}

// Returns an address's own tag, given the step that it leads to. It only has one if that step is
// for a known name, which the address follows with a plus sign and something more.
internal fn own_tag(address: Address, step: Step) -> Str? {
  from address

  :alias(known) | :forward(known) | :mailbox(known) = step else return none
  rest = try address.name.local.strip_prefix(known.local)
  tag = try rest.strip_prefix("+")
  if tag.is_empty() { none } else { tag }
}

internal fn Rules.targets_of(self, step: Step) -> [Address] {
  from self

  // The claims about expansion call this too, so it's tied to the rules that were accepted.
  claim every targets: List<Address> {
    (targets.size > 0 and result == targets) == match step {
      :alias(name) => @has(:alias(name, targets))
      :forward(name) => @has(:forward(name, targets))
      :catchall(domain) => @has(:catchall(domain, targets))
      :mailbox(_) | :remote(_) | :unknown(_) | :retired(_) => false
    }
  }

  match step {
    :alias(name) => if @names.get(name) is some(:alias(targets)) { return targets }
    :forward(name) => if @names.get(name) is some(:forward(targets)) { return targets }
    :catchall(domain) => if @catchalls.get(domain) is some(targets) { return targets }
    :mailbox(_) | :remote(_) | :unknown(_) | :retired(_) => {}
  }

  []
}
