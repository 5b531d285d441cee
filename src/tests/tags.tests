// Which tag mail brings to a mailbox.
import server/scenarios
import ../main { printed, run_on }

with scenarios

test "a tag follows the longest known name, and an empty one is none" {
  file = """
    domain x.test
    mailbox ann@x.test
    mailbox bob@x.test
    mailbox bob+work@x.test
    """
  plan = """
    mailbox ann@x.test
      for Ann+A@x.test tag a
      for ann+b@x.test tag b
      for ann+@x.test
      for ann+work+urgent@x.test tag work+urgent
    mailbox bob+work@x.test
      for bob+work@x.test
      for bob+work+urgent@x.test tag urgent
    remote dee+a@far.test
      for dee+a@far.test
    remote dee+b@far.test
      for dee+b@far.test
    """
  addresses = [
    "Ann+A@x.test", "ann+b@x.test", "ann+a@X.TEST", "ann+@x.test", "ann+work+urgent@x.test",
    "bob+work@x.test", "bob+work+urgent@x.test", "dee+a@far.test", "dee+b@far.test",
  ]
  expect run_on(file, "--message rules {addresses.join(" ")}") == printed(0, plan)
}

test "a tag is carried on until a target's own replaces it" {
  file = """
    domain x.test
    mailbox ann@x.test
    mailbox ann+news@x.test
    mailbox bob@x.test
    mailbox cy@x.test
    mailbox dee@x.test
    forward cy@x.test -> cy+Kept@x.test, dee@x.test, cy+in@far.test
    alias team@x.test -> ann@x.test, bob+@x.test, cy+team@x.test
    """
  plan = """
    mailbox ann@x.test
      for team+news@x.test tag news
      for team@x.test
    mailbox bob@x.test
      for team+news@x.test tag news
      for team@x.test
    mailbox cy@x.test
      for team+news@x.test tag kept
      for team@x.test tag kept
    mailbox dee@x.test
      for team+news@x.test tag team
      for team@x.test tag team
    remote cy+in@far.test
      for team+news@x.test
      for team@x.test
    """
  expect run_on(file, "--message rules team+news@x.test team@x.test") == printed(0, plan)
}

test "the shortest route decides the tag, and then the earlier target" {
  file = """
    domain x.test
    mailbox ann@x.test
    mailbox bob@x.test
    mailbox cy@x.test
    alias dev@x.test -> ann+dev@x.test, bob+dev@x.test
    alias ops@x.test -> cy@x.test, bob+ops@x.test
    alias all@x.test -> ops+first@x.test, dev@x.test, ops+second@x.test, ann@x.test
    """
  plan = """
    mailbox ann@x.test
      for all@x.test
      for dev@x.test tag dev
    mailbox cy@x.test
      for all@x.test tag first
    mailbox bob@x.test
      for all@x.test tag ops
      for dev@x.test tag dev
    """
  expect run_on(file, "--message rules all@x.test dev@x.test") == printed(0, plan)
}

test "a catchall finds no tag in a name, but carries one on" {
  file = """
    domain x.test
    mailbox ann@x.test
    mailbox bob@x.test
    alias team@x.test -> gone+old@x.test
    catchall x.test -> ann@x.test, bob+stray@x.test
    """
  plan = """
    mailbox ann@x.test
      for nobody+shop@x.test
      for team+news@x.test tag news
    mailbox bob@x.test
      for nobody+shop@x.test tag stray
      for team+news@x.test tag stray
      for bob+shop@x.test tag shop
    """
  addresses = "nobody+shop@x.test team+news@x.test bob+shop@x.test"
  expect run_on(file, "--message rules {addresses}") == printed(0, plan)
}
