// expand-recipients RULES ADDRESS...
import cli
import io
import recipients { Address, Expansion, Rules }
import system
import recipients/rules_file

// Prints where mail for each address goes. Exits with 1 if any meets a loop or an unknown name.
data Options {
  rules: cli.File,       // the rules file
  addresses: Arguments,  // the addresses to expand
}

type Arguments = List<Text> where it.size > 0

Options is cli.Cli { rules as "RULES", addresses as "ADDRESS" }

// Each holds the message for the user.
type Failure = bad_input(Text) | output_lost(Text)

fn load_rules(file: cli.File) -> Rules {
  text = io.read_text(file.path()) catch e { fail Failure.bad_input("{e}") }
  rules_file.parse(text) catch bad_line { fail Failure.bad_input("{bad_line}") }
}

fn parse_address(text: Str) -> Address {
  Address.parse(text) else fail Failure.bad_input("'{text}' isn't an email address")
}

fn describe(address: Address, expansion: Expansion) -> Text {
  var text = "{address}\n"
  for destination in expansion.destinations { text.add("  {destination}\n") }
  for found in expansion.loops { text.add("  loop {found}\n") }
  for name in expansion.unknown { text.add("  unknown {name}\n") }
  text
}

fn print(text: Str) {
  io.write_stdout(text) catch e { fail Failure.output_lost("the output is incomplete: {e}") }
}

// Returns whether all of the mail can be delivered.
fn run(options: Options) -> Bool {
  addresses = options.addresses.map(text => parse_address(text))
  rules = load_rules(options.rules)
  var is_complete = true
  for address in addresses {
    expansion = recipients.expand_partial(rules, address)
    if not expansion.is_complete() { is_complete = false }
    print(describe(address, expansion))
  }

  is_complete
}

fn report(exit_code: u8, message: Str) -> u8 {
  io.report(exit_code, "expand-recipients: {system.unquoted_line(message)}")
}

fn run_command_line() -> u8 {
  // cli would print the help with its own exit codes for lost output.
  options = cli.read<Options>("expand-recipients", prints_help: false) catch e {
    if e.reason is not :help { return cli.report(e) }
    for line in e.help { print("{line}\n") }
    return 0
  }

  if run(options) { 0 } else { 1 }
}

fn main() -> u8 {
  run_command_line() catch failure {
    match failure {
      :bad_input(message) => report(2, message)
      :output_lost(message) => report(3, message)
    }
  }
}
