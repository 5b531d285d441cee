// Compares the library, from the text of the rules on, with a slow model of the README's words.
// The model works on plain strings, and calls nothing of the library's.
import random
import ./helpers { address_of, describe_arrival }
import ./recipients { Address, expand_partial, plan_message }
import ./rules_file

const hosted: List<Text> = ["x.test", "y.test"]
const names: List<Text> = ["a@x.test", "b@x.test", "c@x.test", "a+t@x.test", "a@y.test"]

const addresses: List<Text> = names
  + ["A@X.test", "a+t+u@x.test", "b+t@x.test", "ab@x.test", "B@y.test", "a@sub.x.test"]
  + ["b+@x.test", "b+V@x.test", "c+w@x.test", "c+x+y@x.test", "a+z@y.test"]
  + ["a@far.test", "A@far.test", "a@FAR.test", "a+T@far.test", "A+t@far.test"]

// A rule's head is the first two words of its line, such as "alias a@x.test".
type Model { lines: Map<Text, List<Text>> }

fn random_model(seed: u64, may_retire: Bool) -> Model {
  var rng = random.new(seed), lines = Map<Text, List<Text>>(), heads = List<Text>()
  for domain in hosted {
    lines["domain {domain}"] = []
    if rng.below(2) == 0 { heads.push("catchall {domain}") }
  }

  for name in names {
    kind = rng.below(6)
    if kind <= 2 { lines["mailbox {name}"] = [] }
    if kind <= 1 { heads.push("forward {name}") }
    if kind is 3 | 4 { heads.push("alias {name}") }
  }

  for head in heads {
    for _ in 0..=rng.below(3) {
      lines.get_or_insert(head, []).push(addresses[rng.below(addresses.size)])
    }
  }

  for name in names + ["ab@x.test", "b+t@x.test", "c+x@x.test", "b@y.test"] {
    is_in_use = lines.has("mailbox {name}") or lines.has("alias {name}")
    if may_retire and not is_in_use and rng.below(2) == 0 { lines["retired {name}"] = [] }
  }

  Model { lines }
}

// The seed chooses the order of the lines.
fn Model.file(self, seed: u64) -> Text {
  var rng = random.new(seed)
  var lines = @lines.map((head, targets) => {
    if targets.is_empty() { "{head}" } else { "{head} -> {targets.join(", ")}" }
  })

  rng.shuffle(edit lines)
  lines.join("\n")
}

fn Model.first_step(self, address: Str, heeds_retired: Bool = true) -> Text {
  lower = address.lower_ascii()
  (local, some(domain)) = lower.cut('@') else panic("every address has an @")
  if not hosted.has(domain) { return "remote {address}" }
  pieces = local.split('+').list()
  for count in reverse 1..=pieces.size {
    for kind in ["forward", "mailbox", "alias"] {
      head = "{kind} {pieces[..count].join("+")}@{domain}"
      if @lines.has(head) { return head }
    }

    is_retired = @lines.has("retired {pieces[..count].join("+")}@{domain}")
    if heeds_retired and is_retired { return "retired {lower}" }
  }

  if @lines.has("catchall {domain}") { "catchall {domain}" } else { "unknown {lower}" }
}

// In a mailbox's own forward, a target that would be that mailbox without the retired lines is.
fn Model.target_step(self, step: Str, target: Str) -> Text {
  is_own = step.starts_with("forward") and @first_step(target, heeds_retired: false) == step
  if is_own { step } else { @first_step(target) }
}

fn Model.sends_to(self, step: Str) -> List<Text> {
  targets = @lines.get(step) else return []
  targets.map(target => @target_step(step, target))
}

fn Model.keeps_copy(self, step: Str) -> Bool {
  step.starts_with("forward") and @sends_to(step).has(step)
}

// Everything that's one or more hops from `start`.
fn Model.beyond(self, start: Str, may_pass: fn(Str) -> Bool) -> Set<Text> {
  var found = Set<Text>()
  for _ in @lines.keys() {
    for step in found.keys() + ["{start}"] {
      if may_pass(step) { found.extend(@sends_to(step)) }
    }
  }

  found
}

fn Model.meets_a_circle(self, first: Str) -> Bool {
  @beyond(first, _ => true).any(step => @beyond(step, _ => true).has(step))
}

// The place that mail ends up by each route from `step` that has no rule twice. A route says which
// target it takes at each rule.
fn Model.ends(self, step: Str, passed: List<Text>, route: List<Int>) -> List<(List<Int>, Text)> {
  if step.starts_with("forward") and passed.last() == step {
    return [(route, step.replace("forward", "mailbox"))]
  }

  if @sends_to(step).is_empty() { return [(route, step)] }
  if passed.has(step) { return [] }
  var ends = List<(List<Int>, Text)>()
  for i, next in @sends_to(step) { ends.append(@ends(next, passed + ["{step}"], route + [i])) }
  ends
}

// Nearest first, and then in the order that the targets were written. Of those that differ only in
// case, the first stays. Retired names are passed over, unless that would leave no line at all.
fn Model.ends_in_order(self, first: Str) -> List<Text> {
  routes = @ends(first, [], []).sorted_by(((route, _)) => (route.size, route))
  ends = first_spellings(routes.map(((_, end)) => end))
  others = ends.filter(end => not end.starts_with("retired"))
  if not others.is_empty() or @meets_a_circle(first) { return others }
  ends.map(end => end.replace("retired", "unknown"))
}

fn check(written: Model, seed: u64, start: Str) {
  model = written.in_force()
  address = Address.parse(start) else panic("a test's address is valid")
  expansion = expand_partial(rules_file.parse(written.file(seed)), address)
  first = model.first_step(start)
  reached = model.beyond(first, _ => true).union(Set.of([first])).keys()

  ends = model.ends_in_order(first)
  expect expansion.destinations.map(destination => "{destination}")
    == ends.filter(end => not end.starts_with("unknown"))
  expect expansion.unknown.map(name => "unknown {name}")
    == ends.filter(end => end.starts_with("unknown"))

  var reported = Set<Text>()
  for found in expansion.loops {
    path = found.path.map(step => "{step}")
    for i, step in path {
      expect reported.add(step) and reached.has(step) and not model.keeps_copy(step)
      expect model.sends_to(step).has(path[(i + 1) % path.size])
    }
  }

  // No circle is left once the reported rules, and those that keep a copy, are taken out.
  for step in reached {
    expect not model
      .beyond(step, via => not reported.has(via) and not model.keeps_copy(via))
      .has(step)
  }
}

test "every address expands as the model says" (seed: u64) {
  model = random_model(seed, may_retire: each(false, true))
  for start in addresses { check(model, seed, start) }
}

test "and so it does under a fixed thousand sets of rules" {
  may_retire = each(false, true)
  for seed in 0..1000 {
    model = random_model(u64(seed), may_retire)
    for start in addresses { check(model, u64(seed), start) }
  }
}

// Keeps the first of the texts that differ only in case.
fn first_spellings(texts: [Text]) -> List<Text> {
  var kept = List<Text>()
  for text in texts {
    if not kept.any(earlier => earlier.equals_no_case_ascii(text)) { kept.push(text) }
  }

  kept
}

fn Model.destinations(self, recipient: Str) -> List<Text> {
  @ends_in_order(@first_step(recipient)).filter(end => not end.starts_with("unknown"))
}

// What follows the known name and its plus sign, or "" if the address has no tag.
fn own_tag(address: Str, step: Str) -> Text {
  (kind, some(name)) = step.cut(' ') else panic("every step has a kind and a name")
  if kind is "remote" | "catchall" | "unknown" { return "" }
  known_pieces = name.split('+').count()
  address.lower_ascii().cut('@').0.split('+').list()[known_pieces..].join("+")
}

// Follows the best of all the routes to a destination, and keeps the last tag on the way.
fn Model.arrival(self, recipient: Str, destination: Str) -> Text {
  if destination.starts_with("remote") { return "for {recipient}" }
  routes = @ends(@first_step(recipient), [], []).filter(((_, end)) => end == destination)
  (best, _) = routes.min_by(((route, _)) => (route.size, route)) else panic("it leads there")
  var step = @first_step(recipient), tag = own_tag(recipient, step)
  for choice in best {
    target = @lines[step][choice]
    step = @target_step(step, target)
    if own_tag(target, step) != "" { tag = own_tag(target, step) }
  }

  if tag == "" { "for {recipient}" } else { "for {recipient} tag {tag}" }
}

// A destination as the first recipient that reaches it through a rule would spell it alone.
fn Model.spelled(self, given: [Text], destination: Str) -> Text {
  through_rules = given.filter(recipient => not @first_step(recipient).starts_with("remote"))
  ends = through_rules.flat_map(recipient => @destinations(recipient))
  ends.first_where(end => end.equals_no_case_ascii(destination)) else "{destination}"
}

// Each of a message's destinations, followed by the recipients that lead to it.
fn Model.deliveries(self, given: [Text]) -> List<Text> {
  var lines = List<Text>()
  for destination in first_spellings(given.flat_map(recipient => @destinations(recipient))) {
    lines.push(@spelled(given, destination))
    for recipient in first_spellings(given) {
      if @destinations(recipient).any(end => end.equals_no_case_ascii(destination)) {
        lines.push(@arrival(recipient, destination))
      }
    }
  }

  lines
}

fn check_message(seed: u64, may_retire: Bool) {
  written = random_model(seed, may_retire)
  model = written.in_force()
  rules = rules_file.parse(written.file(seed))
  var rng = random.new(~seed)
  given = List.filled_by(rng.below(12), _ => addresses[rng.below(addresses.size)])
  plan = plan_message(rules, given.map(text => address_of(text)))

  expect model.deliveries(given) == plan.deliveries.flat_map(delivery => {
    ["{delivery.destination}"] + delivery.arrivals.map(arrival => "for {describe_arrival(arrival)}")
  })

  // A recipient's problems are those that it has alone, which `check` compares with the model.
  failing =
    first_spellings(given).filter(text => not expand_partial(rules, address_of(text)).is_complete())
  expect plan.failures.map(failure => "{failure.recipient}") == failing
  for failure in plan.failures {
    alone = expand_partial(rules, failure.recipient)
    expect failure.loops == alone.loops and failure.unknown == alone.unknown
    expect failure.is_partial == not model.destinations("{failure.recipient}").is_empty()
  }
}

test "every message is planned as the model says" (seed: u64) {
  check_message(seed, may_retire: each(false, true))
}

test "and so are a fixed thousand messages" {
  may_retire = each(false, true)
  for seed in 0..1000 { check_message(u64(seed), may_retire) }
}

// The same rules, with retired names struck from each list that has anyone else.
fn Model.tidied(self) -> Model {
  var lines = Map<Text, List<Text>>()
  for head, targets in @lines {
    others = targets.filter(target => not @target_step(head, target).starts_with("retired"))
    lines[head] = if others.is_empty() { targets } else { others }
  }

  Model { lines }
}

test "everyone else gets the message, with the same tag, as if no list named a retired address" {
  given = addresses.map(text => address_of(text))
  for seed in 0..1000 {
    model = random_model(u64(seed), may_retire: true)
    plan = plan_message(rules_file.parse(model.file(0)), given)
    tidy_plan = plan_message(rules_file.parse(model.tidied().file(0)), given)
    expect plan.deliveries == tidy_plan.deliveries
    expect plan.failures.map(failure => (failure.recipient, failure.is_partial, failure.loops))
      == tidy_plan.failures.map(failure => (failure.recipient, failure.is_partial, failure.loops))
  }
}

// The same rules, without each forward and catchall whose targets are all retired.
fn Model.in_force(self) -> Model {
  var lines = @lines
  lines.retain((head, targets) => {
    may_lapse = head.starts_with("forward") or head.starts_with("catchall")
    not may_lapse or targets.any(target => not @target_step(head, target).starts_with("retired"))
  })

  Model { lines }
}

test "a forward or catchall with only retired targets is as if its line weren't there" {
  given = addresses.map(text => address_of(text))
  for seed in 0..1000 {
    model = random_model(u64(seed), may_retire: true)
    expect plan_message(rules_file.parse(model.file(0)), given)
      == plan_message(rules_file.parse(model.in_force().file(0)), given)
  }
}

fn Model.without_retired(self) -> Model {
  var lines = @lines
  lines.retain((head, _) => not head.starts_with("retired"))
  Model { lines }
}

// How mail that's sent straight to a mailbox arrives there, if it does.
fn own_arrival(model: Model, name: Str) -> Text? {
  plan = plan_message(rules_file.parse(model.file(0)), [address_of(name)])
  delivery = try plan.deliveries.first_where(found => "{found.destination}" == "mailbox {name}")
  describe_arrival(delivery.arrivals[0])
}

test "a mailbox keeps its copy, with the same tag, whichever names are retired" {
  for seed in 0..3000 {
    model = random_model(u64(seed), may_retire: true)
    earlier = model.without_retired()
    for name in names.filter(name => earlier.keeps_copy("forward {name}")) {
      expect own_arrival(model, name) is some(arrival) and arrival == own_arrival(earlier, name)
    }
  }
}
