// Which rules files are read, and which are refused.
import server/scenarios
import ../main { printed, refusal, run_on }

with scenarios

test "an untidy file is read, and a star in it is an ordinary name" {
  lines = [
    "\u{feff}# The office",
    "alias *@x.test -> ann@x.test bob@far.test,cy@far.test # not a catchall",
    "",
    "\tmailbox Ann@X.test",
    "domain x.test",
    "domain X.TEST",
    "mailbox ann@x.test",
  ]

  output = """
    *@x.test
      mailbox ann@x.test
      remote bob@far.test
      remote cy@far.test
    dee@x.test
      unknown dee@x.test
    Ann+x@sub.x.test
      remote Ann+x@sub.x.test
    """
  addresses = "*@x.test dee@x.test Ann+x@sub.x.test"
  expect run_on(lines.join("\r\n"), "rules {addresses}") == printed(1, output)
}

test "an empty rules file makes every address remote" {
  plan = """
    remote Ann+x@x.test
      for Ann+x@x.test
    remote sam@xn--embcd.BÜCHER.test
      for sam@xn--embcd.BÜCHER.test
    """
  addresses = "Ann+x@x.test sam@xn--embcd.BÜCHER.test sam@۱۲۳.xn--bcher-kva.test"
  expect run_on("", "--message rules {addresses}") == printed(0, plan)
}

test "a retired name that's in use or isn't hosted is refused, with its line" {
  (lines, message) = each(
    (
      "mailbox ann@x.test\nmailbox cy@x.test\nretired CY@x.test",
      "line 4: cy@x.test is still a mailbox or an alias, so it can't be retired",
    ),
    (
      "mailbox ann@x.test\nretired team@x.test\nalias team@x.test -> ann@x.test",
      "line 4: team@x.test is retired, so it can't be a mailbox or an alias",
    ),
    ("retired cy@far.test\nmailbox ann@x.test", "line 2: far.test isn't declared as a domain"),
  )

  expect run_on("domain x.test\n{lines}\n", "rules ann@x.test") == refusal(message)
}

test "a second forward is refused, even if the first has lapsed" {
  file = """
    domain x.test
    retired cy@x.test
    mailbox bob@x.test
    forward bob@x.test -> cy@x.test

    forward Bob@x.test -> bob@far.test
    """
  expect run_on(file, "rules bob@x.test") == refusal("line 6: bob@x.test already has a forward")
}
