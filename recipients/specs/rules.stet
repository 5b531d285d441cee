// The words in which claims speak of rules and routing. None of this runs.
part of rules

// Whether a rule is in force. A mailbox that has a forward is still a mailbox.
internal spec fn Rules.has(self, rule: Rule) -> Bool {
  match rule {
    :domain(domain) => @domains.has(domain)
    :mailbox(name) => @names.get(name) is some(:mailbox | :forward(_))
    :forward(name, targets) => @names.get(name) is some(:forward(stored)) and stored == targets
    :alias(name, targets) => @names.get(name) is some(:alias(stored)) and stored == targets
    :catchall(domain, targets) => @catchalls.get(domain) is some(stored) and stored == targets
    :retired(name) => @names.get(name) is some(:retired)
  }
}

// Whether the rules in force are `added` and those of `earlier`, with none lost and no other.
internal spec fn Rules.adds_only(self, added: Rule, earlier: Rules) -> Bool {
  every rule: Rule { @has(rule) == (rule == added or earlier.has(rule)) }
}

// Whether `name` is `known` itself, or `known` followed by a plus sign and any tag.
spec fn is_meant_for(name: Name, known: Name) -> Bool {
  name.domain == known.domain
    and (name.local == known.local or (known.local.bytes + ['+']).is_prefix_of(name.local.bytes))
}

// Whether `best` is the longest known name that `name` is meant for.
spec fn Rules.is_best_match(self, name: Name, best: Name) -> Bool {
  @names.has(best) and is_meant_for(name, best) and every known, _ in @names {
    if is_meant_for(name, known) { known.local.size <= best.local.size }
  }
}

// Whether `best` would be the best match for `name` if no name were retired.
spec fn Rules.is_best_match_in_use(self, name: Name, best: Name) -> Bool {
  @has_mailbox_or_alias(best) and is_meant_for(name, best) and every known, _ in @names {
    if @has_mailbox_or_alias(known) and is_meant_for(name, known) {
      known.local.size <= best.local.size
    }
  }
}

spec fn Rules.has_mailbox_or_alias(self, name: Name) -> Bool {
  @names.get(name) is not none | some(:retired)
}

// Whether the longest known name that `name` is meant for is a retired one.
internal spec fn Rules.is_retired(self, name: Name) -> Bool {
  any known, entry in @names { entry is :retired and @is_best_match(name, known) }
}

// Whether a step is a mailbox's forward, and a target would be that mailbox if no name were
// retired.
internal spec fn Rules.is_kept_copy(self, step: Step, target: Address) -> Bool {
  step is :forward(name)
    and @names.get(name) is some(:forward(_))
    and @is_best_match_in_use(target.name, name)
}

// Whether a step is the forward of a mailbox that sends to itself.
internal spec fn Rules.keeps_copy(self, step: Step) -> Bool {
  claim if result and step is :forward(name) { @next_steps(step).has(:mailbox(name)) }

  any target in @targets_of(step) { @is_kept_copy(step, target) }
}

// Whether the rule at `step` takes a target to be retired.
internal spec fn Rules.passes_over(self, step: Step, target: Address) -> Bool {
  @is_retired(target.name) and not @is_kept_copy(step, target)
}

// Whether a step is a forward or a catchall whose targets are all retired.
spec fn Rules.has_lapsed(self, step: Step) -> Bool {
  step is :forward(_) | :catchall(_)
    and every target in @targets_of(step) { @passes_over(step, target) }
}

// Returns the steps that a rule sends mail to, or nothing for an end. A forward that names its own
// mailbox delivers there, and doesn't run again.
internal spec fn Rules.next_steps(self, step: Step) -> List<Step> {
  claim result.size == @targets_of(step).size
  claim every next in result { @can_occur(next) }
  claim if @can_occur(step) and step is :alias(_) | :forward(_) | :catchall(_) { result.size > 0 }

  @targets_of(step).map(target => {
    if step is :forward(name) and @is_kept_copy(step, target) {
      :mailbox(name)
    } else {
      @lookup(target)
    }
  })
}

// Whether these rules have the rule or the mailbox that a step names, and no name for a remote one.
// A rule that has lapsed doesn't count.
internal spec fn Rules.can_occur(self, step: Step) -> Bool {
  match step {
    :alias(name) => @names.get(name) is some(:alias(_))
    :forward(name) => @names.get(name) is some(:forward(_)) and not @has_lapsed(step)
    :catchall(domain) => @catchalls.has(domain) and not @has_lapsed(step)
    :mailbox(name) => @names.has(name)
    :remote(address) => not @names.has(address.name)
    :unknown(_) | :retired(_) => true
  }
}

// Lists every step that can send mail on, and some that can't.
internal spec fn Rules.rule_steps(self) -> [Step] {
  claim every step: Step {
    if @targets_of(step).size > 0 { result.has(step) }
  }

  @names.keys().map(name => Step.alias(name))
    + @names.keys().map(name => Step.forward(name))
    + @catchalls.keys().map(domain => Step.catchall(domain))
}
