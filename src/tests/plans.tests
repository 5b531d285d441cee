// A message's deliveries, their spelling and its failures.
import server/scenarios
import ../main { printed, run_on }

with scenarios

test "a message to a list with copies to its members reaches each once" {
  file = """
    domain x.test
    mailbox ann@x.test
    mailbox bob@x.test
    mailbox cy@x.test
    forward ann@x.test -> ann@x.test, Ann@home.test
    alias team@x.test -> ann@x.test, bob@x.test
    """
  plan = """
    mailbox bob@x.test
      for team+News@x.test tag news
    mailbox ann@x.test
      for team+News@x.test tag news
      for ann+receipts@x.test tag receipts
    remote Ann@home.test
      for team+News@x.test
      for ann+receipts@x.test
      for ann@HOME.test
    mailbox cy@x.test
      for cy@x.test
    """
  addresses = "team+News@x.test cy@x.test ann+receipts@x.test ann@HOME.test"
  expect run_on(file, "--message rules {addresses}") == printed(0, plan)
}

test "each recipient that fails is listed, even with another's problems" {
  file = """
    domain x.test
    mailbox ann@x.test
    alias help@x.test -> support@x.test
    alias support@x.test -> help@x.test
    alias team@x.test -> gone@x.test, help@x.test, ann@x.test
    """
  plan = """
    mailbox ann@x.test
      for team+news@x.test tag news
      for ann@x.test
    failed Help@x.test
      loop alias help@x.test -> alias support@x.test -> alias help@x.test
    partial team+news@x.test
      loop alias help@x.test -> alias support@x.test -> alias help@x.test
      unknown gone@x.test
    failed Gone@x.test
      unknown gone@x.test
    """
  addresses = "Help@x.test team+news@x.test ann@x.test Gone@x.test help@x.test"
  expect run_on(file, "--message rules {addresses}") == printed(1, plan)
}

test "a sender's spelling doesn't replace a forward's remote target" {
  file = """
    domain x.test
    mailbox ann@x.test
    mailbox bob@x.test
    forward ann@x.test -> ann@x.test, boss@far.test
    """
  plan = """
    remote boss@far.test
      for bo\u{17f}s@far.test
      for ann@x.test
    mailbox ann@x.test
      for ann@x.test
    """
  expect run_on(file, "--message rules bo\u{17f}s@far.test ann@x.test") == printed(0, plan)
}

test "the first recipient that comes through a rule spells a remote address" {
  file = """
    domain x.test
    mailbox ann@x.test
    mailbox bob@x.test
    alias team@x.test -> sam@far.test
    forward ann@x.test -> sam@xn--bcher-kva.test, Sam@far.test
    """
  plan = """
    remote Sam@far.test
      for SAM@far.test
      for ann@x.test
      for team@x.test
    remote sam@xn--bcher-kva.test
      for sam@bücher.test
      for ann@x.test
    remote DEE@far.test
      for DEE@far.test
    """
  addresses = "SAM@far.test sam@bücher.test DEE@far.test dee@far.test ann@x.test team@x.test"
  expect run_on(file, "--message rules {addresses}") == printed(0, plan)
}
