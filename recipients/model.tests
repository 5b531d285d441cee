// A slow model of the README's words, which random_rules.tests compares with the library. It works
// on plain strings, and calls nothing of the library's.
import random

pub const hosted: List<Text> = ["x.test", "y.test"]

// The rules as they're written, each with its targets. A rule's head is the first two words of its
// line, such as "alias a@x.test". A step is written as the command prints it, so a rule's step is
// its head.
pub data RulesFile { lines: Map<Text, List<Text>> }

// The seed chooses the order of the lines.
pub fn RulesFile.text(self, seed: u64) -> Text {
  var rng = random.new(seed)
  var lines = @lines.map((head, targets) => {
    if targets.is_empty() { "{head}" } else { "{head} -> {targets.join(", ")}" }
  })

  rng.shuffle(edit lines)
  lines.join("\n")
}

fn RulesFile.match_address(self, address: Str, heeds_retired: Bool = true) -> Text {
  lower = address.lower_ascii()
  (local, some(domain)) = lower.cut('@') else panic("every address has an @")
  if not hosted.has(domain) { return "remote {address}" }
  pieces = local.split('+').list()
  for count in reverse 1..=pieces.size {
    for kind in ["forward", "mailbox", "alias"] {
      head = "{kind} {pieces[..count].join("+")}@{domain}"
      if @lines.has(head) { return head }
    }

    is_retired = @lines.has("retired {pieces[..count].join("+")}@{domain}")
    if heeds_retired and is_retired { return "retired {lower}" }
  }

  if @lines.has("catchall {domain}") { "catchall {domain}" } else { "unknown {lower}" }
}

// In a mailbox's own forward, a target that would be that mailbox without the retired lines is.
fn RulesFile.match_target(self, step: Str, target: Str) -> Text {
  is_own = step.starts_with("forward") and @match_address(target, heeds_retired: false) == step
  if is_own { step } else { @match_address(target) }
}

// The same rules, without each forward and catchall whose targets are all retired.
pub fn RulesFile.without_lapsed_rules(self) -> RulesFile {
  var lines = @lines
  lines.retain((head, targets) => {
    may_lapse = head.starts_with("forward") or head.starts_with("catchall")
    not may_lapse or targets.any(target => not @match_target(head, target).starts_with("retired"))
  })

  RulesFile { lines }
}

// The same rules, with retired names struck from each list that has anyone else.
pub fn RulesFile.without_retired_targets(self) -> RulesFile {
  var lines = Map<Text, List<Text>>()
  for head, targets in @lines {
    others = targets.filter(target => not @match_target(head, target).starts_with("retired"))
    lines[head] = if others.is_empty() { targets } else { others }
  }

  RulesFile { lines }
}

// The same rules, as they were before any name was retired.
pub fn RulesFile.without_retired_lines(self) -> RulesFile {
  var lines = @lines
  lines.retain((head, _) => not head.starts_with("retired"))
  RulesFile { lines }
}

// Says what becomes of mail under a file's rules. It has only those that haven't lapsed.
pub type Model { in_force: RulesFile }

pub fn Model.new(file: RulesFile) -> Model { Model { in_force: file.without_lapsed_rules() } }

pub fn Model.first_step(self, address: Str) -> Text { @in_force.match_address(address) }

pub fn Model.sends_to(self, step: Str) -> List<Text> {
  targets = @in_force.lines.get(step) else return []
  targets.map(target => @in_force.match_target(step, target))
}

pub fn Model.keeps_copy(self, step: Str) -> Bool {
  step.starts_with("forward") and @sends_to(step).has(step)
}

// Everything that's one or more hops from `start`.
pub fn Model.beyond(self, start: Str, may_pass: fn(Str) -> Bool) -> Set<Text> {
  var found = Set<Text>()
  for _ in @in_force.lines.keys() {
    for step in found.keys() + ["{start}"] {
      if may_pass(step) { found.extend(@sends_to(step)) }
    }
  }

  found
}

fn Model.meets_a_circle(self, first: Str) -> Bool {
  @beyond(first, _ => true).any(step => @beyond(step, _ => true).has(step))
}

// The place that mail ends up by each route from `step` that has no rule twice. A route says which
// target it takes at each rule.
fn Model.ends(self, step: Str, passed: List<Text>, route: List<Int>) -> List<(List<Int>, Text)> {
  if step.starts_with("forward") and passed.last() == step {
    return [(route, step.replace("forward", "mailbox"))]
  }

  if @sends_to(step).is_empty() { return [(route, step)] }
  if passed.has(step) { return [] }
  var ends = List<(List<Int>, Text)>()
  for i, next in @sends_to(step) { ends.append(@ends(next, passed + ["{step}"], route + [i])) }
  ends
}

// Nearest first, and then in the order that the targets were written. Of those that differ only in
// case, the first stays. Retired names are passed over, unless that would leave no line at all.
pub fn Model.ends_in_order(self, first: Str) -> List<Text> {
  routes = @ends(first, [], []).sorted_by(((route, _)) => (route.size, route))
  ends = first_spellings(routes.map(((_, end)) => end))
  others = ends.filter(end => not end.starts_with("retired"))
  if not others.is_empty() or @meets_a_circle(first) { return others }
  ends.map(end => end.replace("retired", "unknown"))
}

pub fn Model.destinations(self, recipient: Str) -> List<Text> {
  @ends_in_order(@first_step(recipient)).filter(end => not end.starts_with("unknown"))
}

// Each of a message's destinations, followed by the recipients that lead to it.
pub fn Model.deliveries(self, given: [Text]) -> List<Text> {
  var lines = List<Text>()
  for destination in first_spellings(given.flat_map(recipient => @destinations(recipient))) {
    lines.push(@spelled(given, destination))
    for recipient in first_spellings(given) {
      if @destinations(recipient).any(end => end.equals_no_case_ascii(destination)) {
        lines.push(@arrival(recipient, destination))
      }
    }
  }

  lines
}

// A destination as the first recipient that reaches it through a rule would spell it alone.
fn Model.spelled(self, given: [Text], destination: Str) -> Text {
  through_rules = given.filter(recipient => not @first_step(recipient).starts_with("remote"))
  ends = through_rules.flat_map(recipient => @destinations(recipient))
  ends.first_where(end => end.equals_no_case_ascii(destination)) else "{destination}"
}

// Follows the best of all the routes to a destination, and keeps the last tag on the way.
fn Model.arrival(self, recipient: Str, destination: Str) -> Text {
  if destination.starts_with("remote") { return "for {recipient}" }
  routes = @ends(@first_step(recipient), [], []).filter(((_, end)) => end == destination)
  (best, _) = routes.min_by(((route, _)) => (route.size, route)) else panic("it leads there")
  var step = @first_step(recipient), tag = own_tag(recipient, step)
  for choice in best {
    target = @in_force.lines[step][choice]
    step = @in_force.match_target(step, target)
    if own_tag(target, step) != "" { tag = own_tag(target, step) }
  }

  if tag == "" { "for {recipient}" } else { "for {recipient} tag {tag}" }
}

// What follows the known name and its plus sign, or "" if the address has no tag.
fn own_tag(address: Str, step: Str) -> Text {
  (kind, some(name)) = step.cut(' ') else panic("every step has a kind and a name")
  if kind is "remote" | "catchall" | "unknown" { return "" }
  known_pieces = name.split('+').count()
  address.lower_ascii().cut('@').0.split('+').list()[known_pieces..].join("+")
}

// Keeps the first of the texts that differ only in case.
pub fn first_spellings(texts: [Text]) -> List<Text> {
  var kept = List<Text>()
  for text in texts {
    if not kept.any(earlier => earlier.equals_no_case_ascii(text)) { kept.push(text) }
  }

  kept
}
