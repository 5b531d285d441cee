// Telling a kept copy apart from a loop.
import server/scenarios
import ../main { printed, run_on }

with scenarios

test "two mailboxes that forward to each other keep their copies' tags" {
  file = """
    domain x.test
    mailbox ann@x.test
    mailbox bob@x.test
    forward ann@x.test -> ann@x.test, bob+ann@x.test
    forward bob@x.test -> ann+bob@x.test, bob@x.test
    """
  plan = """
    mailbox ann@x.test
      for ann@x.test
      for bob+bills@x.test tag bob
    mailbox bob@x.test
      for ann@x.test tag ann
      for bob+bills@x.test tag bills
    """
  expect run_on(file, "--message rules ann@x.test bob+bills@x.test") == printed(0, plan)
}

test "a forward that returns through an alias is a loop, as a catchall to itself is" {
  file = """
    domain x.test
    domain y.test
    mailbox ann@x.test
    mailbox bob@x.test
    forward ann@x.test -> team@x.test
    alias team@x.test -> ann@x.test, bob@x.test
    catchall y.test -> lost@y.test
    """
  output = """
    ann@x.test
      mailbox bob@x.test
      loop forward ann@x.test -> alias team@x.test -> forward ann@x.test
    team@x.test
      mailbox bob@x.test
      loop alias team@x.test -> forward ann@x.test -> alias team@x.test
    who@y.test
      loop catchall y.test -> catchall y.test
    """
  expect run_on(file, "rules ann@x.test team@x.test who@y.test") == printed(1, output)
}

test "a retired tag in a mailbox's own forward still keeps the copy" {
  file = """
    domain x.test
    mailbox ann@x.test
    mailbox bob@x.test
    forward ann@x.test -> ann+shop@x.test, bob@x.test
    retired ann+shop@x.test
    alias team@x.test -> ann+shop@x.test, bob@x.test
    """
  plan = """
    mailbox ann@x.test
      for ann+bills@x.test tag shop
    mailbox bob@x.test
      for ann+bills@x.test tag bills
      for team@x.test
    failed ann+shop@x.test
      unknown ann+shop@x.test
    """
  addresses = "ann+bills@x.test ann+shop@x.test team@x.test"
  expect run_on(file, "--message rules {addresses}") == printed(1, plan)
}

test "only a target that would be the mailbox itself keeps the copy" {
  file = """
    domain x.test
    mailbox ann@x.test
    mailbox bob@x.test
    mailbox bob+work@x.test
    retired ann+shop@x.test
    retired bob+work+old@x.test
    forward ann@x.test -> ann+shop+sale@x.test
    forward bob@x.test -> bob+work+old@x.test, bob@far.test
    """
  plan = """
    mailbox ann@x.test
      for ann@x.test tag shop+sale
    remote bob@far.test
      for bob+news@x.test
    """
  expect run_on(file, "--message rules ann@x.test bob+news@x.test") == printed(0, plan)
}

test "a circle on which a copy is kept under a retired tag isn't a loop" {
  file = """
    domain x.test
    mailbox ann@x.test
    mailbox bob@x.test
    retired ann+shop@x.test
    forward ann@x.test -> bob@x.test, ann+shop@x.test
    forward bob@x.test -> ann@x.test, bob@far.test
    """
  plan = """
    remote bob@far.test
      for bob+news@x.test
      for ann@x.test
    mailbox ann@x.test
      for bob+news@x.test tag shop
      for ann@x.test tag shop
    """
  expect run_on(file, "--message rules bob+news@x.test ann@x.test") == printed(0, plan)
}
