// Says where an address, or each target of a rule, goes next. This is the only code that knows that
// a rule can lapse.
part of rules

// A place that mail can be on its way. The first three are rules, and the others are ends.
// An unknown or a retired name keeps its tag.
pub type Step =
  | alias(Name)
  | forward(Name)
  | catchall(Domain)
  | mailbox(Name)
  | remote(Address)
  | unknown(Name)
  | retired(Name)

pub Step is Shown {
  fn text(self) -> Text {
    match self {
      :alias(name) => "alias {name}"
      :forward(name) => "forward {name}"
      :catchall(domain) => "catchall {domain}"
      :mailbox(name) => "mailbox {name}"
      :remote(address) => "remote {address}"
      :unknown(name) => "unknown {name}"
      :retired(name) => "retired {name}"
    }
  }
}

// Returns the first step that mail for an address takes. The first of these decides:
// 1. It's remote if its domain isn't hosted here.
// 2. The known name that it's meant for: its forward if it has one, or else its mailbox or alias.
//    A retired name is known too, and its mail goes no further.
// 3. The domain's catchall.
// 4. It's unknown.
// A forward or a catchall whose targets are all retired has lapsed, and is as if it weren't there.
pub fn Rules.lookup(self, address: Address) -> Step {
  spec first = @match_as_written(address)
  spec domain = address.name.domain
  spec is_known = any known, _ in @names { is_meant_for(address.name, known) }

  claim (result is :remote(_)) == (not @domains.has(domain))

  // A catchall never takes mail meant for a known name, tagged or not. It takes all the rest.
  claim (result is :catchall(_))
    == (not is_known and @catchalls.has(domain) and not @has_lapsed(:catchall(domain)))
  claim @can_occur(result)
  claim result == match first {
    :forward(name) if @has_lapsed(first) => :mailbox(name)
    :catchall(_) if @has_lapsed(first) => :unknown(address.name)
    else => first
  }

  unless_lapsed(@match_as_written(address), address, rule => @has_only_retired_targets(rule))
}

// Follows rules to their targets. Telling whether a rule has lapsed can take a look at all of its
// targets, and mail can meet one rule very many times, so a router remembers each answer.
internal type Router { internal readonly rules: read Rules, has_lapsed: Map<Step, Bool> }
  claim every rule, answer in @has_lapsed { answer == @rules.has_lapsed(rule) }

// Where a step sends mail: one hop for each of its targets, in order. An end has none.
internal data Onward { hops: List<Hop>, keeps_copy: Bool }

// `tag` is the target's own.
internal data Hop { step: Step, tag: Str? }

internal fn Router.new(rules: Rules) -> Router { Router { rules, has_lapsed: Map() } }

internal fn Router.follow(edit self, step: Step) -> Onward {
  from self

  spec nexts = (old @rules).next_steps(step)

  claim identical(@rules, old @rules)
  claim result.hops.map(hop => hop.step) == nexts
  claim result.keeps_copy == @rules.keeps_copy(step)

  targets = @rules.targets_of(step)
  var hops = List<Hop>(), keeps_copy = false
  hops.reserve(targets.size)
  for at, target in targets {
    invariant identical(@rules, old @rules)
    invariant hops.size == at and every i, hop in hops { hop.step == nexts[i] }
    invariant keeps_copy == any done in targets[..at] { @rules.is_kept_copy(step, done) }

    // A forward that names its own mailbox delivers there, and doesn't run again.
    next = if step is :forward(owner) and @rules.is_own_address(owner, target.name) {
      keeps_copy = true
      Step.mailbox(owner)
    } else {
      @lookup(target)
    }

    tag = own_tag(target, next)
    hops.push(Hop { step: next, tag })
  }

  Onward { hops, keeps_copy }
}

// Like `Rules.lookup`, but looks at each rule's targets only once.
fn Router.lookup(edit self, address: Address) -> Step {
  claim identical(@rules, old @rules)
  claim result == @rules.lookup(address)

  rules = @rules
  unless_lapsed(rules.match_as_written(address), address, rule => {
    @has_lapsed.get_or_insert_by(rule, () => rules.has_only_retired_targets(rule))
  })
}

// Returns `written`, unless that rule has lapsed. Then it's the step that `address` would take if
// the rule weren't there. An alias never lapses.
fn unless_lapsed(take written: Step, address: Address, has_lapsed: fn(Step) -> Bool) -> Step {
  match written {
    :forward(name) if has_lapsed(written) => :mailbox(name)
    :catchall(_) if has_lapsed(written) => :unknown(address.name)
    else => written
  }
}

// A target that keeps a copy doesn't count as retired.
fn Rules.has_only_retired_targets(self, rule: Step) -> Bool {
  claim result == every target in @targets_of(rule) { @passes_over(rule, target) }

  @targets_of(rule).all(target => {
    @match_as_written(target) is :retired(_)
      and not (rule is :forward(owner) and @is_own_address(owner, target.name))
  })
}
