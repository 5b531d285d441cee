// Compares the library, from the text of the rules on, with a slow model of the README's words.
// The model works on plain strings, and calls nothing of the library's.
import random
import ./recipients { Address, expand_partial }
import ./rules_file

const hosted: List<Text> = ["x.test", "y.test"]
const names: List<Text> = ["a@x.test", "b@x.test", "c@x.test", "a+t@x.test", "a@y.test"]

const addresses: List<Text> = names
  + ["A@X.test", "a+t+u@x.test", "b+t@x.test", "ab@x.test", "b@y.test", "a@far.test", "A@far.test"]

// A rule's head is the first two words of its line, such as "alias a@x.test".
type Model { lines: Map<Text, List<Text>> }

fn random_model(seed: u64) -> Model {
  var rng = random.new(seed), lines = Map<Text, List<Text>>(), heads = List<Text>()
  for domain in hosted {
    lines["domain {domain}"] = []
    if rng.below(2) == 0 { heads.push("catchall {domain}") }
  }

  for name in names {
    kind = rng.below(6)
    if kind <= 2 { lines["mailbox {name}"] = [] }
    if kind <= 1 { heads.push("forward {name}") }
    if kind is 3 | 4 { heads.push("alias {name}") }
  }

  for head in heads {
    for _ in 0..=rng.below(3) {
      lines.get_or_insert(head, []).push(addresses[rng.below(addresses.size)])
    }
  }

  Model { lines }
}

fn Model.file(self) -> Text {
  @lines
    .map((head, targets) => {
      if targets.is_empty() { "{head}" } else { "{head} -> {targets.join(", ")}" }
    })
    .reversed()
    .join("\n")
}

fn Model.first_step(self, address: Str) -> Text {
  lower = address.lower_ascii()
  (local, some(domain)) = lower.cut('@') else panic("every address has an @")
  if not hosted.has(domain) { return "remote {lower}" }
  pieces = local.split('+').list()
  for count in reverse 1..=pieces.size {
    for kind in ["forward", "mailbox", "alias"] {
      head = "{kind} {pieces[..count].join("+")}@{domain}"
      if @lines.has(head) { return head }
    }
  }

  if @lines.has("catchall {domain}") { "catchall {domain}" } else { "unknown {lower}" }
}

fn Model.sends_to(self, step: Str) -> List<Text> {
  targets = @lines.get(step) else return []
  targets.map(target => @first_step(target))
}

fn Model.keeps_copy(self, step: Str) -> Bool {
  step.starts_with("forward") and @sends_to(step).has(step)
}

// Everything that's one or more hops from `start`.
fn Model.beyond(self, start: Str, may_pass: fn(Str) -> Bool) -> Set<Text> {
  var found = Set<Text>()
  for _ in @lines.keys() {
    for step in found.keys() + ["{start}"] {
      if may_pass(step) { found.extend(@sends_to(step)) }
    }
  }

  found
}

fn check(model: Model, start: Str) {
  address = Address.parse(start) else panic("a test's address is valid")
  expansion = expand_partial(rules_file.parse(model.file()), address)
  first = model.first_step(start)
  reached = model.beyond(first, _ => true).union(Set.of([first])).keys()

  ends = reached.filter_map(step => {
    if model.keeps_copy(step) { return step.replace("forward", "mailbox") }
    if model.sends_to(step).is_empty() { "{step}" } else { none }
  })

  found_ends = expansion.destinations.map(destination => "{destination}".lower_ascii())
    + expansion.unknown.map(name => "unknown {name}")
  expect found_ends.sorted() == ends.sorted()

  var reported = Set<Text>()
  for found in expansion.loops {
    path = found.path.map(step => "{step}")
    for i, step in path {
      expect reported.add(step) and reached.has(step) and not model.keeps_copy(step)
      expect model.sends_to(step).has(path[(i + 1) % path.size])
    }
  }

  // No circle is left once the reported rules, and those that keep a copy, are taken out.
  for step in reached {
    expect not model
      .beyond(step, via => not reported.has(via) and not model.keeps_copy(via))
      .has(step)
  }
}

test "every address expands as the model says" (seed: u64) {
  model = random_model(seed)
  for start in addresses { check(model, start) }
}

test "and so it does under a fixed thousand sets of rules" {
  for seed in 0..1000 {
    check(random_model(u64(seed)), addresses[seed % addresses.size])
  }
}
