// expand-recipients [--message] RULES ADDRESS...
import cli
import io
import recipients { Address, Expansion, Loop, Name, Rules }
import system
import recipients/rules_file

// Prints where mail for each address goes. Exits with 1 if any meets a loop or an unknown name.
data Options {
  rules: cli.File,       // the rules file
  addresses: Arguments,  // the addresses to expand
  message: Bool,         // plan one message to all of the addresses, with each destination once
}

type Arguments = List<Text> where it.size > 0

Options is cli.Cli { rules as "RULES", addresses as "ADDRESS" }

// A plan's text can be far larger than the plan, so it's printed in pieces of about this size.
const piece_bytes = 65_536

// Why the command stops early. Each case holds the message for the user.
type CommandError = bad_input(Text) | output_lost(Text)

fn load_rules(file: cli.File) -> Rules {
  text = io.read_text(file.path()) catch e { fail CommandError.bad_input("{e}") }
  rules_file.parse(text) catch bad_line { fail CommandError.bad_input("{bad_line}") }
}

fn parse_address(text: Str) -> Address {
  Address.parse(text) else fail CommandError.bad_input("'{text}' isn't an email address")
}

fn describe(address: Address, expansion: Expansion) -> Text {
  var text = "{address}\n"
  for destination in expansion.destinations { text.add("  {destination}\n") }
  text + describe_problems(expansion.loops, expansion.unknown)
}

fn describe_problems(loops: [Loop], unknown: [Name]) -> Text {
  var text = ""
  for found in loops { text.add("  loop {found}\n") }
  for name in unknown { text.add("  unknown {name}\n") }
  text
}

fn print(text: Str) {
  io.write_stdout(text) catch e {
    fail CommandError.output_lost("the output is incomplete: {e}")
  }
}

// Returns whether all of the mail can be delivered.
fn run(options: Options) -> Bool {
  addresses = options.addresses.map(text => parse_address(text))
  rules = load_rules(options.rules)
  if options.message { print_plan(rules, addresses) } else { print_expansions(rules, addresses) }
}

fn print_plan(rules: Rules, addresses: [Address]) -> Bool {
  plan = recipients.plan_message(rules, addresses)
  var text = ""
  for delivery in plan.deliveries {
    text.add("{delivery.destination}\n")
    for arrival in delivery.arrivals {
      text.add("  for {arrival.recipient}")
      if arrival.tag is some(tag) { text.add(" tag {tag}") }
      text.add("\n")
      print_if_full(edit text)
    }
  }

  for failure in plan.failures {
    outcome = if failure.is_partial { "partial" } else { "failed" }
    text.add("{outcome} {failure.recipient}\n{describe_problems(failure.loops, failure.unknown)}")
    print_if_full(edit text)
  }

  print(text)
  plan.failures.is_empty()
}

fn print_if_full(edit text: Text) {
  if text.size < piece_bytes { return }
  print(text)
  text.clear()
}

fn print_expansions(rules: Rules, addresses: [Address]) -> Bool {
  var is_complete = true
  for address in addresses {
    expansion = recipients.expand_partial(rules, address)
    if not expansion.is_complete() { is_complete = false }
    print(describe(address, expansion))
  }

  is_complete
}

fn report(exit_code: u8, message: Str) -> u8 {
  io.report(exit_code, "expand-recipients: {system.unquoted_line(message)}")
}

fn run_command_line() -> u8 {
  // cli would print the help with its own exit codes for lost output.
  options = cli.read<Options>("expand-recipients", prints_help: false) catch e {
    if e.reason is not :help { return cli.report(e) }
    for line in e.help { print("{line}\n") }
    return 0
  }

  if run(options) { 0 } else { 1 }
}

fn main() -> u8 {
  run_command_line() catch error {
    match error {
      :bad_input(message) => report(2, message)
      :output_lost(message) => report(3, message)
    }
  }
}
