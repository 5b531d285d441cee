// Tries the library on random rules, from their text on. It's compared with the model, and with
// itself on rules that should mean the same.
import random
import ./helpers { address_of, describe_arrival }
import ./model { Model, RulesFile, first_spellings, hosted }
import ./recipients { Plan, Rules, expand_partial, plan_message }
import ./rules_file

const names: List<Text> = ["a@x.test", "b@x.test", "c@x.test", "a+t@x.test", "a@y.test"]

const addresses: List<Text> = names
  + ["A@X.test", "a+t+u@x.test", "b+t@x.test", "ab@x.test", "B@y.test", "a@sub.x.test"]
  + ["b+@x.test", "b+V@x.test", "c+w@x.test", "c+x+y@x.test", "a+z@y.test"]
  + ["a@far.test", "A@far.test", "a@FAR.test", "a+T@far.test", "A+t@far.test"]

fn random_file(seed: u64, may_retire: Bool) -> RulesFile {
  var rng = random.new(seed), lines = Map<Text, List<Text>>(), heads = List<Text>()
  for domain in hosted {
    lines["domain {domain}"] = []
    if rng.below(2) == 0 { heads.push("catchall {domain}") }
  }

  for name in names {
    kind = rng.below(6)
    if kind <= 2 { lines["mailbox {name}"] = [] }
    if kind <= 1 { heads.push("forward {name}") }
    if kind is 3 | 4 { heads.push("alias {name}") }
  }

  for head in heads {
    for _ in 0..=rng.below(3) {
      lines.get_or_insert(head, []).push(addresses[rng.below(addresses.size)])
    }
  }

  for name in names + ["ab@x.test", "b+t@x.test", "c+x@x.test", "b@y.test"] {
    is_in_use = lines.has("mailbox {name}") or lines.has("alias {name}")
    if may_retire and not is_in_use and rng.below(2) == 0 { lines["retired {name}"] = [] }
  }

  RulesFile { lines }
}

// The seed chooses the order of the lines.
fn rules_of(file: RulesFile, seed: u64 = 0) -> Rules { rules_file.parse(file.text(seed)) }

fn plan_for_every_address(file: RulesFile) -> Plan {
  plan_message(rules_of(file), addresses.map(text => address_of(text)))
}

fn expect_expansions_as_modeled(seed: u64, may_retire: Bool) {
  file = random_file(seed, may_retire)
  model = Model.new(file)
  rules = rules_of(file, seed)
  for start in addresses { expect_expansion_as_modeled(model, rules, start) }
}

fn expect_expansion_as_modeled(model: Model, rules: Rules, start: Str) {
  expansion = expand_partial(rules, address_of(start))
  first = model.first_step(start)
  reached = model.beyond(first, _ => true).union(Set.of([first])).keys()

  ends = model.ends_in_order(first)
  expect expansion.destinations.map(destination => "{destination}")
    == ends.filter(end => not end.starts_with("unknown"))
  expect expansion.unknown.map(name => "unknown {name}")
    == ends.filter(end => end.starts_with("unknown"))

  var reported = Set<Text>()
  for found in expansion.loops {
    path = found.path.map(step => "{step}")
    for i, step in path {
      expect reported.add(step) and reached.has(step) and not model.keeps_copy(step)
      expect model.sends_to(step).has(path[(i + 1) % path.size])
    }
  }

  // No circle is left once the reported rules, and those that keep a copy, are taken out.
  for step in reached {
    expect not model
      .beyond(step, via => not reported.has(via) and not model.keeps_copy(via))
      .has(step)
  }
}

fn expect_plan_as_modeled(seed: u64, may_retire: Bool) {
  file = random_file(seed, may_retire)
  model = Model.new(file)
  rules = rules_of(file, seed)
  var rng = random.new(~seed)
  given = List.filled_by(rng.below(12), _ => addresses[rng.below(addresses.size)])
  plan = plan_message(rules, given.map(text => address_of(text)))

  expect model.deliveries(given) == plan.deliveries.flat_map(delivery => {
    ["{delivery.destination}"] + delivery.arrivals.map(arrival => "for {describe_arrival(arrival)}")
  })

  // A recipient's problems are those that it has alone, which are compared with the model above.
  failing =
    first_spellings(given).filter(text => not expand_partial(rules, address_of(text)).is_complete())
  expect plan.failures.map(failure => "{failure.recipient}") == failing
  for failure in plan.failures {
    alone = expand_partial(rules, failure.recipient)
    expect failure.loops == alone.loops and failure.unknown == alone.unknown
    expect failure.is_partial == not model.destinations("{failure.recipient}").is_empty()
  }
}

// How mail that's sent straight to a mailbox arrives there, if it does.
fn own_arrival(file: RulesFile, name: Str) -> Text? {
  plan = plan_message(rules_of(file), [address_of(name)])
  delivery = try plan.deliveries.first_where(found => "{found.destination}" == "mailbox {name}")
  describe_arrival(delivery.arrivals[0])
}

test "every address expands as the model says" (seed: u64) {
  expect_expansions_as_modeled(seed, may_retire: each(false, true))
}

test "every address expands as the model says, under a fixed thousand sets of rules" {
  may_retire = each(false, true)
  for seed in 0..1000 { expect_expansions_as_modeled(u64(seed), may_retire) }
}

test "every message is planned as the model says" (seed: u64) {
  expect_plan_as_modeled(seed, may_retire: each(false, true))
}

test "a fixed thousand messages are planned as the model says" {
  may_retire = each(false, true)
  for seed in 0..1000 { expect_plan_as_modeled(u64(seed), may_retire) }
}

test "everyone else gets the message, with the same tag, as if no list named a retired address" {
  for seed in 0..1000 {
    file = random_file(u64(seed), may_retire: true)
    plan = plan_for_every_address(file)
    other = plan_for_every_address(file.without_retired_targets())
    expect plan.deliveries == other.deliveries
    expect plan.failures.map(failure => (failure.recipient, failure.is_partial, failure.loops))
      == other.failures.map(failure => (failure.recipient, failure.is_partial, failure.loops))
  }
}

test "a forward or catchall with only retired targets is as if its line weren't there" {
  for seed in 0..1000 {
    file = random_file(u64(seed), may_retire: true)
    expect plan_for_every_address(file) == plan_for_every_address(file.without_lapsed_rules())
  }
}

test "a mailbox keeps its copy, with the same tag, whichever names are retired" {
  for seed in 0..3000 {
    file = random_file(u64(seed), may_retire: true)
    earlier = file.without_retired_lines()
    model = Model.new(earlier)
    for name in names.filter(name => model.keeps_copy("forward {name}")) {
      expect own_arrival(file, name) is some(arrival) and arrival == own_arrival(earlier, name)
    }
  }
}
