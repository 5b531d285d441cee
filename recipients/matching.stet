// Matches an address with the rules as they were written. routing.stet says which are in force.
part of rules

// Returns the first step that an address would take if no rule could lapse.
fn Rules.match_as_written(self, address: Address) -> Step {
  spec domain_of_address = address.name.domain
  spec is_known = any known, _ in @names { is_meant_for(address.name, known) }

  claim (result is :catchall(_)) == (not is_known and @catchalls.has(domain_of_address))
  claim match result {
    :forward(name) => @is_best_match(address.name, name) and @names.get(name) is some(:forward(_))
    :mailbox(name) => @is_best_match(address.name, name) and @names.get(name) is some(:mailbox)
    :alias(name) => @is_best_match(address.name, name) and @names.get(name) is some(:alias(_))
    :retired(name) => name == address.name and @is_retired(name)
    :catchall(domain) => domain == domain_of_address
    :unknown(name) => name == address.name and not is_known and @domains.has(domain_of_address)
    :remote(same) => same == address and not is_known and not @domains.has(domain_of_address)
  }

  if @known_name(address.name) is some(name) {
    return match @names[name] {
      :forward(_) => :forward(name)
      :mailbox => :mailbox(name)
      :alias(_) => :alias(name)
      :retired => :retired(address.name)
    }
  }

  domain = address.name.domain
  if @catchalls.has(domain) { return :catchall(domain) }
  if @domains.has(domain) { :unknown(address.name) } else { :remote(address) }
}

// Returns the longest known name that `name` is, or adds a tag to. Each plus sign is tried, since
// a known name such as c++ may have some of its own.
fn Rules.known_name(self, name: Name) -> Name? {
  claim match result {
    some(known) => @is_best_match(name, known)
    none => every known, _ in @names { not is_meant_for(name, known) }
  }

  if @names.has(name) { return name }
  for at in reverse 0..name.local.size {
    invariant every known, _ in @names {
      if is_meant_for(name, known) { known.local.size < at }
    }

    if name.local[at] == '+' {
      untagged = name.before_plus(at)
      if @names.has(untagged) { return untagged }
    }
  }

  none
}

// Whether a target of `owner`'s forward keeps a copy. It does if it's `owner`, with or without a
// tag, and no longer mailbox or alias takes it. Retiring that tag makes no difference.
fn Rules.is_own_address(self, owner: Name, target: Name) -> Bool {
  claim if @has(:mailbox(owner)) { result == @is_best_match_in_use(target, owner) }

  if target.domain != owner.domain or not target.local.starts_with(owner.local) { return false }
  plus = owner.local.size
  if target.local.size == plus { return true }
  if target.local[plus] != '+' or @is_in_use(target) { return false }
  for at in reverse plus + 1..target.local.size {
    invariant every known, _ in @names {
      if @has_mailbox_or_alias(known) and is_meant_for(target, known) { known.local.size < at }
    }

    if target.local[at] == '+' and @is_in_use(target.before_plus(at)) { return false }
  }

  true
}

// Returns an address's own tag, given the step that it leads to. It only has one if that step is
// for a known name, which the address follows with a plus sign and something more.
internal fn own_tag(address: Address, step: Step) -> Str? {
  from address

  :alias(known) | :forward(known) | :mailbox(known) = step else return none
  rest = try address.name.local.strip_prefix(known.local)
  tag = try rest.strip_prefix("+")
  if tag.is_empty() { none } else { tag }
}
