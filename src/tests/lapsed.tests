// A forward or a catchall whose targets are all retired.
import server/scenarios
import ../main { printed, run_on }

with scenarios

test "a mailbox that forwards only to retired names gets its own mail" {
  file = """
    domain x.test
    mailbox ann@x.test
    mailbox bob@x.test
    mailbox dee@x.test
    forward bob@x.test -> cy@x.test, Cy+old@x.test
    forward dee@x.test -> cy@x.test, ann@x.test
    alias team@x.test -> bob@x.test, ann@x.test
    retired cy@x.test
    """
  plan = """
    mailbox bob@x.test
      for team+news@x.test tag news
      for bob+bills@x.test tag bills
    mailbox ann@x.test
      for team+news@x.test tag news
      for dee@x.test
    """
  addresses = "team+news@x.test bob+bills@x.test dee@x.test"
  expect run_on(file, "--message rules {addresses}") == printed(0, plan)
}

test "a catchall with only retired targets takes nothing, but an alias stays" {
  file = """
    domain x.test
    mailbox ann@x.test
    mailbox bob@x.test
    retired cy@x.test
    catchall x.test -> cy@x.test
    alias team@x.test -> ann@x.test, bbo@x.test
    alias sales@x.test -> cy@x.test
    alias all@x.test -> sales@x.test, ann@x.test
    forward bob@x.test -> sales@x.test
    """
  output = """
    team@x.test
      mailbox ann@x.test
      unknown bbo@x.test
    Nobody+shop@x.test
      unknown nobody+shop@x.test
    sales@x.test
      unknown cy@x.test
    all@x.test
      mailbox ann@x.test
    bob@x.test
      unknown cy@x.test
    """
  addresses = "team@x.test Nobody+shop@x.test sales@x.test all@x.test bob@x.test"
  expect run_on(file, "rules {addresses}") == printed(1, output)
}

test "lapsed rules hide no loop or unknown name, and lose no tag" {
  file = """
    domain x.test
    mailbox ann@x.test
    mailbox bob@x.test
    retired cy@x.test
    forward bob@x.test -> cy@x.test
    catchall x.test -> cy+stray@x.test
    alias dev@x.test -> bob+dev@x.test, gone@x.test, team@x.test, ann@x.test
    alias team@x.test -> dev@x.test, typo+a@x.test, bob+team@x.test
    """
  plan = """
    mailbox bob@x.test
      for team+news@x.test tag team
      for dev@x.test tag dev
    mailbox ann@x.test
      for team+news@x.test tag news
      for dev@x.test
    partial team+news@x.test
      loop alias team@x.test -> alias dev@x.test -> alias team@x.test
      unknown typo+a@x.test
      unknown gone@x.test
    partial dev@x.test
      loop alias dev@x.test -> alias team@x.test -> alias dev@x.test
      unknown gone@x.test
      unknown typo+a@x.test
    """
  expect run_on(file, "--message rules team+news@x.test dev@x.test") == printed(1, plan)
}
