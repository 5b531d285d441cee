// The command's output and exit codes. These tests run the real main on a simulated machine, as do
// those in tests/, which has a file for each group of rules.
import system { FakeStdout }
import server/scenarios { CommandResult, run_command, start_command }

const sample = """
  domain x.test
  mailbox ann@x.test
  forward ann@x.test -> ann@x.test, Ann@far.test
  alias a@x.test -> b@x.test, ann@x.test, ghost@x.test
  alias b@x.test -> a@x.test
  """

const ann_lines = "  mailbox ann@x.test\n  remote Ann@far.test"

// Runs the command on a machine where the file `rules` has this text. If the output is lost, the
// result has only the exit code.
pub fn run_on(file: Str, arguments: Str, loses_output: Bool = false) -> CommandResult {
  var ended: CommandResult? = none
  scenarios.run(main, autostart: false, files: [("rules", file)], () => {
    if loses_output {
      process = start_command(arguments)
      process.close_output()
      ended = process.wait_for_exit(1m).map(exit_code => CommandResult { exit_code })
    } else {
      ended = run_command(arguments)
    }
  })

  ended else panic("the command ends")
}

// The result of a run that prints just these lines.
pub fn printed(exit_code: u8, lines: Str) -> CommandResult {
  CommandResult { exit_code, stdout: "{lines}\n" }
}

pub fn refusal(message: Str) -> CommandResult {
  CommandResult { exit_code: 2, stderr: "expand-recipients: {message}\n" }
}

test "each address is followed by its destinations" with scenarios {
  expect run_on(sample, "rules ANN+x@x.test bo@far.test")
    == printed(0, "ANN+x@x.test\n{ann_lines}\nbo@far.test\n  remote bo@far.test")
}

test "a loop or an unknown name exits with 1, after all the addresses" with scenarios {
  problems = "  loop alias a@x.test -> alias b@x.test -> alias a@x.test\n  unknown ghost@x.test"
  expect run_on(sample, "rules a@x.test ann@x.test")
    == printed(1, "a@x.test\n{ann_lines}\n{problems}\nann@x.test\n{ann_lines}")

  expect run_on(sample, "rules cy@x.test") == printed(1, "cy@x.test\n  unknown cy@x.test")
}

test "a message's destinations are listed once, each with its recipients" with scenarios {
  plan = """
    remote Ann@far.test
      for ann@FAR.test
      for Ann@x.test
    mailbox ann@x.test
      for Ann@x.test
    """
  expect run_on(sample, "--message rules ann@FAR.test Ann@x.test ann@x.test") == printed(0, plan)
}

test "a message's failures follow its deliveries, and exit with 1" with scenarios {
  plan = """
    mailbox ann@x.test
      for b@x.test
    remote Ann@far.test
      for b@x.test
    failed Ghost@x.test
      unknown ghost@x.test
    partial b@x.test
      loop alias b@x.test -> alias a@x.test -> alias b@x.test
      unknown ghost@x.test
    """
  expect run_on(sample, "--message rules Ghost@x.test b@x.test") == printed(1, plan)
  expect run_on(sample, "--message rules b@x.test").exit_code == 1
}

test "bad input exits with 2, and nothing is expanded" with scenarios {
  option = each("", "--message ")
  expect run_on(sample, "{option}rules ann@x.test ann") == refusal("'ann' isn't an email address")
  expect run_on(sample, "{option}rules ann@x.test nobody")
    == refusal("'nobody' isn't an email address")
  expect run_on(sample, "{option}none ann@x.test") == refusal("\"none\": no such file or folder")
  expect run_on("domain x.test\nmailbox ann\u{1b}[2J", "{option}rules ann@x.test")
    == refusal("line 2: 'ann\\x1b[2J' isn't an email address")
  expect run_on(sample, "{option}rules").exit_code == 2
}

test "output that's lost exits with 3" with scenarios {
  expect run_on(sample, "{each("", "--message ")}rules ann@x.test", loses_output: true).exit_code
    == 3
}

test "help is printed, and exits with 3 if it's lost" with scenarios {
  help = run_on(sample, "--help")
  expect help.exit_code == 0 and help.stderr.is_empty()
  expect help.stdout.starts_with("usage: expand-recipients [options] RULES ADDRESS...\n")
  expect help.stdout.contains("\n  --message  ")
  expect help.stdout.ends_with("  -h, --help\n")
  expect run_on(sample, "--help", loses_output: true).exit_code == 3
}

test "a plan is never held as one text, whichever of its parts is long"
    with Stdout, Console = FakeStdout.new() {
  (kind, members, count) =
    each(("mailbox", 50, 50), ("mailbox", 1, 2000), ("# no mailbox", 1, 2000))
  names = List.filled_by(members, i => "m{i}@x.test")
  lines =
    ["domain x.test", "alias all@x.test -> {names.join(" ")}"] + names.map(name => "{kind} {name}")
  given = List.filled_by(count, i => parse_address("all+{i.zero_pad(230)}@x.test"))
  _ = print_plan(rules_file.parse(lines.join("\n")), given)
  sizes = Stdout.write_unbuffered.calls.map(call => call.args.data.size)
  expect sizes.sum() > 500_000 and sizes.all(size => size < 100_000)
}
