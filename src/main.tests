// These tests run the real main on a simulated machine.
import system { FakeStdout }
import server/scenarios { CommandResult, run_command, start_command }

const sample = """
  domain x.test
  mailbox ann@x.test
  forward ann@x.test -> ann@x.test, Ann@far.test
  alias a@x.test -> b@x.test, ann@x.test, ghost@x.test
  alias b@x.test -> a@x.test
  """

const ann_lines = "  mailbox ann@x.test\n  remote Ann@far.test"

// Runs the command on a machine where the file `rules` has this text. If the output is lost, the
// result has only the exit code.
pub fn run_on(file: Str, arguments: Str, loses_output: Bool = false) -> CommandResult {
  var ended: CommandResult? = none
  scenarios.run(main, autostart: false, files: [("rules", file)], () => {
    if loses_output {
      process = start_command(arguments)
      process.close_output()
      ended = process.wait_for_exit(1m).map(exit_code => CommandResult { exit_code })
    } else {
      ended = run_command(arguments)
    }
  })

  ended else panic("the command ends")
}

// The result of a run that prints just these lines.
pub fn printed(exit_code: u8, lines: Str) -> CommandResult {
  CommandResult { exit_code, stdout: "{lines}\n" }
}

pub fn refusal(message: Str) -> CommandResult {
  CommandResult { exit_code: 2, stderr: "expand-recipients: {message}\n" }
}

test "each address is followed by its destinations" with scenarios {
  expect run_on(sample, "rules ANN+x@x.test bo@far.test")
    == printed(0, "ANN+x@x.test\n{ann_lines}\nbo@far.test\n  remote bo@far.test")
}

test "a mailbox at an IPv6 literal can be asked for as it's printed" with scenarios {
  address = each("a@[IPv6:::1]", "a@[ipv6:::1]", "a@[IPv6:0::1]")
  expect run_on("domain [IPv6:::1]\nmailbox a@[IPv6:::1]", "rules {address}")
    == printed(0, "{address}\n  mailbox a@[ipv6:::1]")
}

test "a loop or an unknown name exits with 1, after all the addresses" with scenarios {
  problems = "  loop alias a@x.test -> alias b@x.test -> alias a@x.test\n  unknown ghost@x.test"
  expect run_on(sample, "rules a@x.test ann@x.test")
    == printed(1, "a@x.test\n{ann_lines}\n{problems}\nann@x.test\n{ann_lines}")

  expect run_on(sample, "rules cy@x.test") == printed(1, "cy@x.test\n  unknown cy@x.test")
}

test "a message's destinations are listed once, each with its recipients" with scenarios {
  plan = """
    remote Ann@far.test
      for ann@FAR.test
      for Ann@x.test
    mailbox ann@x.test
      for Ann@x.test
    """
  expect run_on(sample, "--message rules ann@FAR.test Ann@x.test ann@x.test") == printed(0, plan)
}

test "a message's failures follow its deliveries, and exit with 1" with scenarios {
  plan = """
    mailbox ann@x.test
      for b@x.test
    remote Ann@far.test
      for b@x.test
    failed Ghost@x.test
      unknown ghost@x.test
    partial b@x.test
      loop alias b@x.test -> alias a@x.test -> alias b@x.test
      unknown ghost@x.test
    """
  expect run_on(sample, "--message rules Ghost@x.test b@x.test") == printed(1, plan)
  expect run_on(sample, "--message rules b@x.test").exit_code == 1
}

test "bad input exits with 2, and nothing is expanded" with scenarios {
  option = each("", "--message ")
  expect run_on(sample, "{option}rules ann@x.test ann") == refusal("'ann' isn't an email address")
  expect run_on(sample, "{option}rules ann@x.test nobody")
    == refusal("'nobody' isn't an email address")
  expect run_on(sample, "{option}none ann@x.test") == refusal("\"none\": no such file or folder")
  expect run_on("domain x.test\nmailbox ann\u{1b}[2J", "{option}rules ann@x.test")
    == refusal("line 2: 'ann\\x1b[2J' isn't an email address")
  expect run_on(sample, "{option}rules").exit_code == 2
}

test "output that's lost exits with 3" with scenarios {
  expect run_on(sample, "{each("", "--message ")}rules ann@x.test", loses_output: true).exit_code
    == 3
}

test "help is printed, and exits with 3 if it's lost" with scenarios {
  help = run_on(sample, "--help")
  expect help.exit_code == 0 and help.stderr.is_empty()
  expect help.stdout.starts_with("usage: expand-recipients [options] RULES ADDRESS...\n")
  expect help.stdout.contains("\n  --message  ")
  expect help.stdout.ends_with("  -h, --help\n")
  expect run_on(sample, "--help", loses_output: true).exit_code == 3
}

test "a message to a list with copies to its members reaches each once" with scenarios {
  file = """
    domain x.test
    mailbox ann@x.test
    mailbox bob@x.test
    mailbox cy@x.test
    forward ann@x.test -> ann@x.test, Ann@home.test
    alias team@x.test -> ann@x.test, bob@x.test
    """
  plan = """
    mailbox bob@x.test
      for team+News@x.test tag news
    mailbox ann@x.test
      for team+News@x.test tag news
      for ann+receipts@x.test tag receipts
    remote Ann@home.test
      for team+News@x.test
      for ann+receipts@x.test
      for ann@HOME.test
    mailbox cy@x.test
      for cy@x.test
    """
  addresses = "team+News@x.test cy@x.test ann+receipts@x.test ann@HOME.test"
  expect run_on(file, "--message rules {addresses}") == printed(0, plan)
}

test "a tag follows the longest known name, and an empty one is none" with scenarios {
  file = """
    domain x.test
    mailbox ann@x.test
    mailbox bob@x.test
    mailbox bob+work@x.test
    """
  plan = """
    mailbox ann@x.test
      for Ann+A@x.test tag a
      for ann+b@x.test tag b
      for ann+@x.test
      for ann+work+urgent@x.test tag work+urgent
    mailbox bob+work@x.test
      for bob+work@x.test
      for bob+work+urgent@x.test tag urgent
    remote dee+a@far.test
      for dee+a@far.test
    remote dee+b@far.test
      for dee+b@far.test
    """
  addresses = [
    "Ann+A@x.test", "ann+b@x.test", "ann+a@X.TEST", "ann+@x.test", "ann+work+urgent@x.test",
    "bob+work@x.test", "bob+work+urgent@x.test", "dee+a@far.test", "dee+b@far.test",
  ]
  expect run_on(file, "--message rules {addresses.join(" ")}") == printed(0, plan)
}

test "a tag is carried on until a target's own replaces it" with scenarios {
  file = """
    domain x.test
    mailbox ann@x.test
    mailbox ann+news@x.test
    mailbox bob@x.test
    mailbox cy@x.test
    mailbox dee@x.test
    forward cy@x.test -> cy+Kept@x.test, dee@x.test, cy+in@far.test
    alias team@x.test -> ann@x.test, bob+@x.test, cy+team@x.test
    """
  plan = """
    mailbox ann@x.test
      for team+news@x.test tag news
      for team@x.test
    mailbox bob@x.test
      for team+news@x.test tag news
      for team@x.test
    mailbox cy@x.test
      for team+news@x.test tag kept
      for team@x.test tag kept
    mailbox dee@x.test
      for team+news@x.test tag team
      for team@x.test tag team
    remote cy+in@far.test
      for team+news@x.test
      for team@x.test
    """
  expect run_on(file, "--message rules team+news@x.test team@x.test") == printed(0, plan)
}

test "the shortest route decides the tag, and then the earlier target" with scenarios {
  file = """
    domain x.test
    mailbox ann@x.test
    mailbox bob@x.test
    mailbox cy@x.test
    alias dev@x.test -> ann+dev@x.test, bob+dev@x.test
    alias ops@x.test -> cy@x.test, bob+ops@x.test
    alias all@x.test -> ops+first@x.test, dev@x.test, ops+second@x.test, ann@x.test
    """
  plan = """
    mailbox ann@x.test
      for all@x.test
      for dev@x.test tag dev
    mailbox cy@x.test
      for all@x.test tag first
    mailbox bob@x.test
      for all@x.test tag ops
      for dev@x.test tag dev
    """
  expect run_on(file, "--message rules all@x.test dev@x.test") == printed(0, plan)
}

test "a catchall finds no tag in a name, but carries one on" with scenarios {
  file = """
    domain x.test
    mailbox ann@x.test
    mailbox bob@x.test
    alias team@x.test -> gone+old@x.test
    catchall x.test -> ann@x.test, bob+stray@x.test
    """
  plan = """
    mailbox ann@x.test
      for nobody+shop@x.test
      for team+news@x.test tag news
    mailbox bob@x.test
      for nobody+shop@x.test tag stray
      for team+news@x.test tag stray
      for bob+shop@x.test tag shop
    """
  addresses = "nobody+shop@x.test team+news@x.test bob+shop@x.test"
  expect run_on(file, "--message rules {addresses}") == printed(0, plan)
}

test "each recipient that fails is listed, even with another's problems" with scenarios {
  file = """
    domain x.test
    mailbox ann@x.test
    alias help@x.test -> support@x.test
    alias support@x.test -> help@x.test
    alias team@x.test -> gone@x.test, help@x.test, ann@x.test
    """
  plan = """
    mailbox ann@x.test
      for team+news@x.test tag news
      for ann@x.test
    failed Help@x.test
      loop alias help@x.test -> alias support@x.test -> alias help@x.test
    partial team+news@x.test
      loop alias help@x.test -> alias support@x.test -> alias help@x.test
      unknown gone@x.test
    failed Gone@x.test
      unknown gone@x.test
    """
  addresses = "Help@x.test team+news@x.test ann@x.test Gone@x.test help@x.test"
  expect run_on(file, "--message rules {addresses}") == printed(1, plan)
}

test "two mailboxes that forward to each other keep their copies' tags" with scenarios {
  file = """
    domain x.test
    mailbox ann@x.test
    mailbox bob@x.test
    forward ann@x.test -> ann@x.test, bob+ann@x.test
    forward bob@x.test -> ann+bob@x.test, bob@x.test
    """
  plan = """
    mailbox ann@x.test
      for ann@x.test
      for bob+bills@x.test tag bob
    mailbox bob@x.test
      for ann@x.test tag ann
      for bob+bills@x.test tag bills
    """
  expect run_on(file, "--message rules ann@x.test bob+bills@x.test") == printed(0, plan)
}

test "mail sent straight to a retired name is unknown, even with a catchall" with scenarios {
  file = """
    retired Cy@x.test
    domain x.test
    mailbox ann@x.test
    catchall x.test -> ann@x.test
    retired cy@x.test
    """
  output = """
    cy@x.test
      unknown cy@x.test
    CY+News@x.test
      unknown cy+news@x.test
    cyril@x.test
      mailbox ann@x.test
    """
  expect run_on(file, "rules cy@x.test CY+News@x.test cyril@x.test") == printed(1, output)
}

test "the longest name wins, whether it's retired or not" with scenarios {
  file = """
    domain x.test
    mailbox ann@x.test
    retired ann+shop@x.test
    retired cy@x.test
    mailbox cy+work@x.test
    """
  output = """
    ann+shop@x.test
      unknown ann+shop@x.test
    ann+shop+sale@x.test
      unknown ann+shop+sale@x.test
    ann+shopping@x.test
      mailbox ann@x.test
    cy+work+urgent@x.test
      mailbox cy+work@x.test
    cy+home@x.test
      unknown cy+home@x.test
    """
  addresses = [
    "ann+shop@x.test", "ann+shop+sale@x.test", "ann+shopping@x.test", "cy+work+urgent@x.test",
    "cy+home@x.test",
  ]
  expect run_on(file, "rules {addresses.join(" ")}") == printed(1, output)
}

test "a retired name that's in use or isn't hosted is refused, with its line" with scenarios {
  (lines, message) = each(
    (
      "mailbox ann@x.test\nmailbox cy@x.test\nretired CY@x.test",
      "line 4: cy@x.test is still a mailbox or an alias, so it can't be retired",
    ),
    (
      "mailbox ann@x.test\nretired team@x.test\nalias team@x.test -> ann@x.test",
      "line 4: team@x.test is retired, so it can't be a mailbox or an alias",
    ),
    ("retired cy@far.test\nmailbox ann@x.test", "line 2: far.test isn't declared as a domain"),
  )

  expect run_on("domain x.test\n{lines}\n", "rules ann@x.test") == refusal(message)
}

test "a list passes over a retired name, and the catchall gets no copy" with scenarios {
  file = """
    domain x.test
    mailbox ann@x.test
    mailbox boss@x.test
    retired cy@x.test
    alias team@x.test -> cy@x.test, ann@x.test, Cy+team@x.test, cy@far.test
    catchall x.test -> boss@x.test
    """
  expect run_on(file, "rules team@x.test")
    == printed(0, "team@x.test\n  mailbox ann@x.test\n  remote cy@far.test")
}

test "a retired recipient fails, while a forward and a catchall pass over it" with scenarios {
  file = """
    domain x.test
    mailbox ann@x.test
    mailbox bob@x.test
    retired cy@x.test
    forward ann@x.test -> cy+ann@x.test, ann@x.test
    catchall x.test -> cy@x.test, bob+stray@x.test
    """
  plan = """
    mailbox ann@x.test
      for ann+bills@x.test tag bills
    mailbox bob@x.test
      for nobody@x.test tag stray
    failed Cy@x.test
      unknown cy@x.test
    """
  addresses = "ann+bills@x.test Cy@x.test nobody@x.test"
  expect run_on(file, "--message rules {addresses}") == printed(1, plan)
}

test "a retired name isn't among a list's problems, and hides none of them" with scenarios {
  file = """
    domain x.test
    mailbox ann@x.test
    retired cy@x.test
    alias help@x.test -> help@x.test
    alias dev@x.test -> cy@x.test, ann@x.test
    alias team@x.test -> cy@x.test, gone@x.test, help@x.test, dev@x.test
    """
  plan = """
    mailbox ann@x.test
      for team+news@x.test tag news
      for dev@x.test
    partial team+news@x.test
      loop alias help@x.test -> alias help@x.test
      unknown gone@x.test
    """
  expect run_on(file, "--message rules team+news@x.test dev@x.test") == printed(1, plan)
}

test "a list that has only retired names left exits with 1" with scenarios {
  file = "domain x.test\nretired cy@x.test\nalias sales@x.test -> cy@x.test"
  expect run_on(file, "rules sales@x.test") == printed(1, "sales@x.test\n  unknown cy@x.test")
  expect run_on(file, "--message rules sales@x.test")
    == printed(1, "failed sales@x.test\n  unknown cy@x.test")
}

test "a sender's spelling doesn't replace a forward's remote target" with scenarios {
  file = """
    domain x.test
    mailbox ann@x.test
    mailbox bob@x.test
    forward ann@x.test -> ann@x.test, boss@far.test
    """
  plan = """
    remote boss@far.test
      for bo\u{17f}s@far.test
      for ann@x.test
    mailbox ann@x.test
      for ann@x.test
    """
  expect run_on(file, "--message rules bo\u{17f}s@far.test ann@x.test") == printed(0, plan)
}

test "the first recipient that comes through a rule spells a remote address" with scenarios {
  file = """
    domain x.test
    mailbox ann@x.test
    mailbox bob@x.test
    alias team@x.test -> sam@far.test
    forward ann@x.test -> sam@xn--bcher-kva.test, Sam@far.test
    """
  plan = """
    remote Sam@far.test
      for SAM@far.test
      for ann@x.test
      for team@x.test
    remote sam@xn--bcher-kva.test
      for sam@bücher.test
      for ann@x.test
    remote DEE@far.test
      for DEE@far.test
    """
  addresses = "SAM@far.test sam@bücher.test DEE@far.test dee@far.test ann@x.test team@x.test"
  expect run_on(file, "--message rules {addresses}") == printed(0, plan)
}

test "a mailbox that forwards only to retired names gets its own mail" with scenarios {
  file = """
    domain x.test
    mailbox ann@x.test
    mailbox bob@x.test
    mailbox dee@x.test
    forward bob@x.test -> cy@x.test, Cy+old@x.test
    forward dee@x.test -> cy@x.test, ann@x.test
    alias team@x.test -> bob@x.test, ann@x.test
    retired cy@x.test
    """
  plan = """
    mailbox bob@x.test
      for team+news@x.test tag news
      for bob+bills@x.test tag bills
    mailbox ann@x.test
      for team+news@x.test tag news
      for dee@x.test
    """
  addresses = "team+news@x.test bob+bills@x.test dee@x.test"
  expect run_on(file, "--message rules {addresses}") == printed(0, plan)
}

test "a catchall with only retired targets takes nothing, but an alias stays" with scenarios {
  file = """
    domain x.test
    mailbox ann@x.test
    mailbox bob@x.test
    retired cy@x.test
    catchall x.test -> cy@x.test
    alias team@x.test -> ann@x.test, bbo@x.test
    alias sales@x.test -> cy@x.test
    alias all@x.test -> sales@x.test, ann@x.test
    forward bob@x.test -> sales@x.test
    """
  output = """
    team@x.test
      mailbox ann@x.test
      unknown bbo@x.test
    Nobody+shop@x.test
      unknown nobody+shop@x.test
    sales@x.test
      unknown cy@x.test
    all@x.test
      mailbox ann@x.test
    bob@x.test
      unknown cy@x.test
    """
  addresses = "team@x.test Nobody+shop@x.test sales@x.test all@x.test bob@x.test"
  expect run_on(file, "rules {addresses}") == printed(1, output)
}

test "a retired tag in a mailbox's own forward still keeps the copy" with scenarios {
  file = """
    domain x.test
    mailbox ann@x.test
    mailbox bob@x.test
    forward ann@x.test -> ann+shop@x.test, bob@x.test
    retired ann+shop@x.test
    alias team@x.test -> ann+shop@x.test, bob@x.test
    """
  plan = """
    mailbox ann@x.test
      for ann+bills@x.test tag shop
    mailbox bob@x.test
      for ann+bills@x.test tag bills
      for team@x.test
    failed ann+shop@x.test
      unknown ann+shop@x.test
    """
  addresses = "ann+bills@x.test ann+shop@x.test team@x.test"
  expect run_on(file, "--message rules {addresses}") == printed(1, plan)
}

test "only a target that would be the mailbox itself keeps the copy" with scenarios {
  file = """
    domain x.test
    mailbox ann@x.test
    mailbox bob@x.test
    mailbox bob+work@x.test
    retired ann+shop@x.test
    retired bob+work+old@x.test
    forward ann@x.test -> ann+shop+sale@x.test
    forward bob@x.test -> bob+work+old@x.test, bob@far.test
    """
  plan = """
    mailbox ann@x.test
      for ann@x.test tag shop+sale
    remote bob@far.test
      for bob+news@x.test
    """
  expect run_on(file, "--message rules ann@x.test bob+news@x.test") == printed(0, plan)
}

test "an international domain is its xn-- form in a recipient" with scenarios {
  file = """
    domain xn--embcd.ir
    mailbox ann@xn--embcd.ir
    domain xn--mgba0gys1lma.com
    mailbox ann@xn--mgba0gys1lma.com
    domain xn--mgbh0fb7l.com
    mailbox ann@xn--mgbh0fb7l.com
    domain xn--10cl1a0b660p.lk
    mailbox ann@xn--10cl1a0b660p.lk
    domain xn--f9dt7l.com
    mailbox ann@xn--f9dt7l.com
    """
  output = """
    ann@۱۲۳.ir
      mailbox ann@xn--embcd.ir
    ann@کالا۲۴.com
      mailbox ann@xn--mgba0gys1lma.com
    ann@مثال١.com
      mailbox ann@xn--mgbh0fb7l.com
    ann@ශ්\u{200d}රී.lk
      mailbox ann@xn--10cl1a0b660p.lk
    ann@ᏣᎳᎩ.com
      mailbox ann@xn--f9dt7l.com
    """
  addresses = "ann@۱۲۳.ir ann@کالا۲۴.com ann@مثال١.com ann@ශ්\u{200d}රී.lk ann@ᏣᎳᎩ.com"
  expect run_on(file, "rules {addresses}") == printed(0, output)
}

test "an international domain is its xn-- form in a rule" with scenarios {
  file = """
    domain ۱۲۳.ir
    mailbox ann@۱۲۳.ir
    forward ann@xn--embcd.ir -> ann@۱۲۳.ir, ann@کالا۲۴.com, ann@xn--mgba0gys1lma.com
    """
  output = """
    ann+news@xn--embcd.ir
      mailbox ann@xn--embcd.ir
      remote ann@کالا۲۴.com
    nobody@۱۲۳.ir
      unknown nobody@xn--embcd.ir
    """
  expect run_on(file, "rules ann+news@xn--embcd.ir nobody@۱۲۳.ir") == printed(1, output)
}

test "a plan is never held as one text, whichever of its parts is long"
    with Stdout, Console = FakeStdout.new() {
  (kind, members, count) =
    each(("mailbox", 50, 50), ("mailbox", 1, 2000), ("# no mailbox", 1, 2000))
  names = List.filled_by(members, i => "m{i}@x.test")
  lines =
    ["domain x.test", "alias all@x.test -> {names.join(" ")}"] + names.map(name => "{kind} {name}")
  given = List.filled_by(count, i => parse_address("all+{i.zero_pad(230)}@x.test"))
  _ = print_plan(rules_file.parse(lines.join("\n")), given)
  sizes = Stdout.write_unbuffered.calls.map(call => call.args.data.size)
  expect sizes.sum() > 500_000 and sizes.all(size => size < 100_000)
}

test "a forward that returns through an alias is a loop, as a catchall to itself is"
    with scenarios {
  file = """
    domain x.test
    domain y.test
    mailbox ann@x.test
    mailbox bob@x.test
    forward ann@x.test -> team@x.test
    alias team@x.test -> ann@x.test, bob@x.test
    catchall y.test -> lost@y.test
    """
  output = """
    ann@x.test
      mailbox bob@x.test
      loop forward ann@x.test -> alias team@x.test -> forward ann@x.test
    team@x.test
      mailbox bob@x.test
      loop alias team@x.test -> forward ann@x.test -> alias team@x.test
    who@y.test
      loop catchall y.test -> catchall y.test
    """
  expect run_on(file, "rules ann@x.test team@x.test who@y.test") == printed(1, output)
}

test "lapsed rules hide no loop or unknown name, and lose no tag" with scenarios {
  file = """
    domain x.test
    mailbox ann@x.test
    mailbox bob@x.test
    retired cy@x.test
    forward bob@x.test -> cy@x.test
    catchall x.test -> cy+stray@x.test
    alias dev@x.test -> bob+dev@x.test, gone@x.test, team@x.test, ann@x.test
    alias team@x.test -> dev@x.test, typo+a@x.test, bob+team@x.test
    """
  plan = """
    mailbox bob@x.test
      for team+news@x.test tag team
      for dev@x.test tag dev
    mailbox ann@x.test
      for team+news@x.test tag news
      for dev@x.test
    partial team+news@x.test
      loop alias team@x.test -> alias dev@x.test -> alias team@x.test
      unknown typo+a@x.test
      unknown gone@x.test
    partial dev@x.test
      loop alias dev@x.test -> alias team@x.test -> alias dev@x.test
      unknown gone@x.test
      unknown typo+a@x.test
    """
  expect run_on(file, "--message rules team+news@x.test dev@x.test") == printed(1, plan)
}

test "a circle on which a copy is kept under a retired tag isn't a loop" with scenarios {
  file = """
    domain x.test
    mailbox ann@x.test
    mailbox bob@x.test
    retired ann+shop@x.test
    forward ann@x.test -> bob@x.test, ann+shop@x.test
    forward bob@x.test -> ann@x.test, bob@far.test
    """
  plan = """
    remote bob@far.test
      for bob+news@x.test
      for ann@x.test
    mailbox ann@x.test
      for bob+news@x.test tag shop
      for ann@x.test tag shop
    """
  expect run_on(file, "--message rules bob+news@x.test ann@x.test") == printed(0, plan)
}

test "a second forward is refused, even if the first has lapsed" with scenarios {
  file = """
    domain x.test
    retired cy@x.test
    mailbox bob@x.test
    forward bob@x.test -> cy@x.test

    forward Bob@x.test -> bob@far.test
    """
  expect run_on(file, "rules bob@x.test") == refusal("line 6: bob@x.test already has a forward")
}

test "an untidy file is read, and a star in it is an ordinary name" with scenarios {
  lines = [
    "\u{feff}# The office",
    "alias *@x.test -> ann@x.test bob@far.test,cy@far.test # not a catchall",
    "",
    "\tmailbox Ann@X.test",
    "domain x.test",
    "domain X.TEST",
    "mailbox ann@x.test",
  ]

  output = """
    *@x.test
      mailbox ann@x.test
      remote bob@far.test
      remote cy@far.test
    dee@x.test
      unknown dee@x.test
    Ann+x@sub.x.test
      remote Ann+x@sub.x.test
    """
  addresses = "*@x.test dee@x.test Ann+x@sub.x.test"
  expect run_on(lines.join("\r\n"), "rules {addresses}") == printed(1, output)
}

test "an IP address is hosted in any spelling, but IPv4 isn't its IPv6 form" with scenarios {
  file = """
    domain [192.0.2.1]
    domain [IPv6:2001:DB8::1]
    mailbox ann@[192.0.2.1]
    mailbox ann@[IPv6:2001:db8::0001]
    """
  output = """
    Ann+x@[192.0.2.1]
      mailbox ann@[192.0.2.1]
    ann@[ipv6:2001:db8:0:0:0:0:0:1]
      mailbox ann@[ipv6:2001:db8::1]
    ann@[IPv6:::ffff:192.0.2.1]
      remote ann@[IPv6:::ffff:192.0.2.1]
    """
  addresses = "Ann+x@[192.0.2.1] ann@[ipv6:2001:db8:0:0:0:0:0:1] ann@[IPv6:::ffff:192.0.2.1]"
  expect run_on(file, "rules {addresses}") == printed(0, output)
}

test "a catchall takes a misspelled target and a near spelling, but no other case" with scenarios {
  file = """
    domain x.test
    mailbox josé@x.test
    mailbox straße@x.test
    mailbox ann@x.test
    mailbox boss@x.test
    forward ann@x.test -> anm@x.test, ann@home.test
    catchall x.test -> boss@x.test
    """
  plan = """
    mailbox josé@x.test
      for JOSE\u{301}+CAFÉ@x.test tag café
    mailbox straße@x.test
      for STRAßE@x.test
    mailbox boss@x.test
      for STRASSE@x.test
      for ann+bills@x.test tag bills
    remote ann@home.test
      for ann+bills@x.test
    """
  addresses = [
    "JOSE\u{301}+CAFÉ@x.test",
    "josé+café@x.test",
    "STRAßE@x.test",
    "STRASSE@x.test",
    "ann+bills@x.test",
  ]
  expect run_on(file, "--message rules {addresses.join(" ")}") == printed(0, plan)
}

test "an empty rules file makes every address remote" with scenarios {
  plan = """
    remote Ann+x@x.test
      for Ann+x@x.test
    remote sam@xn--embcd.BÜCHER.test
      for sam@xn--embcd.BÜCHER.test
    """
  addresses = "Ann+x@x.test sam@xn--embcd.BÜCHER.test sam@۱۲۳.xn--bcher-kva.test"
  expect run_on("", "--message rules {addresses}") == printed(0, plan)
}
