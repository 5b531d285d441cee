// Mail that meets a retired name.
import server/scenarios
import ../main { printed, run_on }

with scenarios

test "mail sent straight to a retired name is unknown, even with a catchall" {
  file = """
    retired Cy@x.test
    domain x.test
    mailbox ann@x.test
    catchall x.test -> ann@x.test
    retired cy@x.test
    """
  output = """
    cy@x.test
      unknown cy@x.test
    CY+News@x.test
      unknown cy+news@x.test
    cyril@x.test
      mailbox ann@x.test
    """
  expect run_on(file, "rules cy@x.test CY+News@x.test cyril@x.test") == printed(1, output)
}

test "the longest name wins, whether it's retired or not" {
  file = """
    domain x.test
    mailbox ann@x.test
    retired ann+shop@x.test
    retired cy@x.test
    mailbox cy+work@x.test
    """
  output = """
    ann+shop@x.test
      unknown ann+shop@x.test
    ann+shop+sale@x.test
      unknown ann+shop+sale@x.test
    ann+shopping@x.test
      mailbox ann@x.test
    cy+work+urgent@x.test
      mailbox cy+work@x.test
    cy+home@x.test
      unknown cy+home@x.test
    """
  addresses = [
    "ann+shop@x.test", "ann+shop+sale@x.test", "ann+shopping@x.test", "cy+work+urgent@x.test",
    "cy+home@x.test",
  ]
  expect run_on(file, "rules {addresses.join(" ")}") == printed(1, output)
}

test "a list passes over a retired name, and the catchall gets no copy" {
  file = """
    domain x.test
    mailbox ann@x.test
    mailbox boss@x.test
    retired cy@x.test
    alias team@x.test -> cy@x.test, ann@x.test, Cy+team@x.test, cy@far.test
    catchall x.test -> boss@x.test
    """
  expect run_on(file, "rules team@x.test")
    == printed(0, "team@x.test\n  mailbox ann@x.test\n  remote cy@far.test")
}

test "a retired recipient fails, while a forward and a catchall pass over it" {
  file = """
    domain x.test
    mailbox ann@x.test
    mailbox bob@x.test
    retired cy@x.test
    forward ann@x.test -> cy+ann@x.test, ann@x.test
    catchall x.test -> cy@x.test, bob+stray@x.test
    """
  plan = """
    mailbox ann@x.test
      for ann+bills@x.test tag bills
    mailbox bob@x.test
      for nobody@x.test tag stray
    failed Cy@x.test
      unknown cy@x.test
    """
  addresses = "ann+bills@x.test Cy@x.test nobody@x.test"
  expect run_on(file, "--message rules {addresses}") == printed(1, plan)
}

test "a retired name isn't among a list's problems, and hides none of them" {
  file = """
    domain x.test
    mailbox ann@x.test
    retired cy@x.test
    alias help@x.test -> help@x.test
    alias dev@x.test -> cy@x.test, ann@x.test
    alias team@x.test -> cy@x.test, gone@x.test, help@x.test, dev@x.test
    """
  plan = """
    mailbox ann@x.test
      for team+news@x.test tag news
      for dev@x.test
    partial team+news@x.test
      loop alias help@x.test -> alias help@x.test
      unknown gone@x.test
    """
  expect run_on(file, "--message rules team+news@x.test dev@x.test") == printed(1, plan)
}

test "a list that has only retired names left exits with 1" {
  file = "domain x.test\nretired cy@x.test\nalias sales@x.test -> cy@x.test"
  expect run_on(file, "rules sales@x.test") == printed(1, "sales@x.test\n  unknown cy@x.test")
  expect run_on(file, "--message rules sales@x.test")
    == printed(1, "failed sales@x.test\n  unknown cy@x.test")
}
