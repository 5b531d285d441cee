// These tests run the real main on a simulated machine.
import server/scenarios { CommandResult, run_command, start_command }

const rules = """
  domain x.test
  mailbox ann@x.test
  forward ann@x.test -> ann@x.test, Ann@far.test
  alias a@x.test -> b@x.test, ann@x.test, ghost@x.test
  alias b@x.test -> a@x.test
  """

const ann_lines = "  mailbox ann@x.test\n  remote Ann@far.test\n"

fn with_tool(scene: fn()) {
  files: [(Str, [u8])] = [
    ("rules", rules),
    ("literal", "domain [IPv6:::1]\nmailbox a@[IPv6:::1]"),
    ("bad", "domain x.test\nmailbox ann\u{1b}[2J"),
  ]

  scenarios.run(main, autostart: false, files: files, scene)
}

fn refusal(message: Str) -> CommandResult {
  CommandResult { exit_code: 2, stderr: "expand-recipients: {message}\n" }
}

test "each address is followed by its destinations" with scenarios {
  with_tool(() => {
    expect run_command("rules ANN+x@x.test bo@far.test")
      == CommandResult { stdout: "ANN+x@x.test\n{ann_lines}bo@far.test\n  remote bo@far.test\n" }
  })
}

test "a mailbox at an IPv6 literal can be asked for as it's printed" with scenarios {
  with_tool(() => {
    address = each("a@[IPv6:::1]", "a@[ipv6:::1]", "a@[IPv6:0::1]")
    expect run_command("literal {address}")
      == CommandResult { stdout: "{address}\n  mailbox a@[ipv6:::1]\n" }
  })
}

test "a loop or an unknown name exits with 1, after all the addresses" with scenarios {
  with_tool(() => {
    problems = "  loop alias a@x.test -> alias b@x.test -> alias a@x.test\n  unknown ghost@x.test\n"
    expect run_command("rules a@x.test ann@x.test") == CommandResult {
      exit_code: 1,
      stdout: "a@x.test\n{ann_lines}{problems}ann@x.test\n{ann_lines}",
    }

    expect run_command("rules cy@x.test")
      == CommandResult { exit_code: 1, stdout: "cy@x.test\n  unknown cy@x.test\n" }
  })
}

test "a message's destinations are listed once, each with its recipients" with scenarios {
  with_tool(() => {
    plan = """
      remote ann@FAR.test
        for ann@FAR.test
        for Ann@x.test
      mailbox ann@x.test
        for Ann@x.test
      """
    expect run_command("--message rules ann@FAR.test Ann@x.test ann@x.test")
      == CommandResult { stdout: "{plan}\n" }
  })
}

test "a message's failures follow its deliveries, and exit with 1" with scenarios {
  with_tool(() => {
    plan = """
      mailbox ann@x.test
        for b@x.test
      remote Ann@far.test
        for b@x.test
      failed Ghost@x.test
        unknown ghost@x.test
      partial b@x.test
        loop alias b@x.test -> alias a@x.test -> alias b@x.test
        unknown ghost@x.test
      """
    expect run_command("--message rules Ghost@x.test b@x.test")
      == CommandResult { exit_code: 1, stdout: "{plan}\n" }
    expect run_command("--message rules b@x.test").exit_code == 1
  })
}

test "bad input exits with 2, and nothing is expanded" with scenarios {
  with_tool(() => {
    option = each("", "--message ")
    expect run_command("{option}rules ann@x.test ann") == refusal("'ann' isn't an email address")
    expect run_command("{option}none ann@x.test") == refusal("\"none\": no such file or folder")
    expect run_command("{option}bad ann@x.test")
      == refusal("line 2: 'ann\\x1b[2J' isn't an email address")
    expect run_command("{option}rules").exit_code == 2
  })
}

test "output that's lost exits with 3" with scenarios {
  with_tool(() => {
    process = start_command("{each("", "--message ")}rules ann@x.test")
    process.close_output()
    expect process.wait_for_exit(1m) == 3
  })
}

test "help is printed, and exits with 3 if it's lost" with scenarios {
  with_tool(() => {
    help = run_command("--help")
    expect help.exit_code == 0 and help.stderr.is_empty()
    expect help.stdout.starts_with("usage: expand-recipients [options] RULES ADDRESS...\n")
    expect help.stdout.contains("\n  --message  ")
    expect help.stdout.ends_with("  -h, --help\n")

    process = start_command("--help")
    process.close_output()
    expect process.wait_for_exit(1m) == 3
  })
}
