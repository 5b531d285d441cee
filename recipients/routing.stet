// Which rule applies to an address, and where a rule's targets go.
part of rules

// A place that mail can be on its way. The first three are rules, and the others are ends.
// An unknown or a retired name keeps its tag.
pub type Step =
  | alias(Name)
  | forward(Name)
  | catchall(Domain)
  | mailbox(Name)
  | remote(Address)
  | unknown(Name)
  | retired(Name)

pub Step is Shown {
  fn text(self) -> Text {
    match self {
      :alias(name) => "alias {name}"
      :forward(name) => "forward {name}"
      :catchall(domain) => "catchall {domain}"
      :mailbox(name) => "mailbox {name}"
      :remote(address) => "remote {address}"
      :unknown(name) => "unknown {name}"
      :retired(name) => "retired {name}"
    }
  }
}

// Returns the first step that mail for an address takes. The first of these decides:
// 1. It's remote if its domain isn't hosted here.
// 2. The known name that it's meant for: its forward if it has one, or else its mailbox or alias.
//    A retired name is known too, and its mail goes no further.
// 3. The domain's catchall.
// 4. It's unknown.
// A forward or a catchall whose targets are all retired has lapsed, and is as if it weren't there.
pub fn Rules.lookup(self, address: Address) -> Step {
  spec first = @match_as_written(address)
  spec domain = address.name.domain
  spec is_known = any known, _ in @names { is_meant_for(address.name, known) }

  claim (result is :remote(_)) == (not @domains.has(domain))

  // A catchall never takes mail meant for a known name, tagged or not. It takes all the rest.
  claim (result is :catchall(_))
    == (not is_known and @catchalls.has(domain) and not @has_lapsed(:catchall(domain)))
  claim @can_occur(result)
  claim result == match first {
    :forward(name) if @has_lapsed(first) => :mailbox(name)
    :catchall(_) if @has_lapsed(first) => :unknown(address.name)
    else => first
  }

  step = @match_as_written(address)
  if @has_lapsed(step) { next_match(address, step) } else { step }
}

// Returns the step that an address takes in place of a forward or a catchall that has lapsed.
internal fn next_match(address: Address, lapsed: Step) -> Step {
  if lapsed is :forward(name) { :mailbox(name) } else { :unknown(address.name) }
}

// Whether a step is a forward or a catchall whose targets are all retired.
internal fn Rules.has_lapsed(self, step: Step) -> Bool {
  claim result
    == (step is :forward(_) | :catchall(_)
      and every target in @targets_of(step) { @passes_over(step, target) })

  step is :forward(_) | :catchall(_)
    and @targets_of(step).all(target => @target_match(step, target) is :retired(_))
}

// Like `match_as_written`, for a target of the rule at `step`. A forward that names its own mailbox
// delivers there, and doesn't run again. Retiring a tag of that mailbox doesn't stop it.
fn Rules.target_match(self, step: Step, target: Address) -> Step {
  spec is_target = @targets_of(step).has(target)

  claim if is_target {
    result
      == if step is :forward(name) and @is_kept_copy(step, target) {
        :mailbox(name)
      } else {
        @match_as_written(target)
      }
  }

  claim if is_target { (result is :retired(_)) == @passes_over(step, target) }

  if step is :forward(owner) and @is_own_address(owner, target.name) { return :mailbox(owner) }
  @match_as_written(target)
}

// Like `next_steps`, but leaves in the rules that have lapsed. Telling that one has can take a look
// at all of its targets, so a caller that may meet it many times should ask only once.
internal fn Rules.written_steps(self, step: Step) -> List<Step> {
  claim result.size == @targets_of(step).size
  claim every i, next in result {
    @next_steps(step)[i]
      == if @has_lapsed(next) { next_match(@targets_of(step)[i], next) } else { next }
  }

  claim @keeps_copy(step) == (step is :forward(name) and result.has(:mailbox(name)))

  @targets_of(step).map(target => @target_match(step, target))
}
