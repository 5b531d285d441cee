// Which rules are refused.
import ./helpers { addresses_of, domain_of, name_of }

// matching.tests uses these too.
fn rules_of_each_kind() -> Rules {
  var rules = Rules.new()
  for domain in ["example.com", "strict.example"] { rules.add_domain(domain_of(domain)) }
  for name in ["ann", "bob", "cy@strict.example"] { rules.add_mailbox(name_of(name)) }
  for name in ["team", "ann+work", "c++"] { rules.add_alias(name_of(name), addresses_of("bob")) }
  rules.add_forward(name_of("bob"), addresses_of("bob@far.example"))
  rules.add_catchall(domain_of("example.com"), addresses_of("ann"))
  rules
}

test "a rule needs a hosted domain" {
  var rules = rules_of_each_kind()
  far = name_of("ann@far.example")
  expect rules.add_mailbox(far) fails :not_hosted(_)
  expect rules.add_retired(far) fails :not_hosted(_)
  expect rules.add_alias(far, addresses_of("ann")) fails :not_hosted(_)
  expect rules.add_forward(far, addresses_of("ann")) fails :not_hosted(_)
  expect rules.add_catchall(far.domain, addresses_of("ann")) fails :not_hosted(_)
}

test "a rule can't replace another" {
  var rules = rules_of_each_kind()
  targets = addresses_of("x@far.example")
  expect rules.add_alias(name_of(each("ann", "bob")), targets) fails :already_a_mailbox(_)
  expect rules.add_alias(name_of("Team"), targets) fails :already_an_alias(_)
  expect rules.add_mailbox(name_of("team")) fails :already_an_alias(_)
  expect rules.add_forward(name_of("bob"), targets) fails :already_forwarded(_)
  expect rules.add_catchall(domain_of("example.com"), targets) fails :already_has_catchall(_)
  rules.add_mailbox(name_of("bob"))
  expect rules == rules_of_each_kind()
}

test "only a mailbox can have a forward" {
  var rules = rules_of_each_kind()
  name = name_of(each("team", "nobody", "ann+news"))
  expect rules.add_forward(name, addresses_of("bob")) fails :not_a_mailbox(_)
}

test "a rule needs a target" {
  var rules = rules_of_each_kind()
  expect rules.add_alias(name_of("void"), []) fails :no_targets
  expect rules.add_forward(name_of("ann"), []) fails :no_targets
  expect rules.add_catchall(domain_of("strict.example"), []) fails :no_targets
}

test "a name can't be both retired and in use, whichever comes first" {
  var rules = rules_of_each_kind()
  dee = name_of("dee")
  rules.add_retired(dee)
  before = rules
  expect rules.add_retired(name_of(each("Ann", "bob", "team"))) fails :still_in_use(_)
  expect rules.add_mailbox(dee) fails :already_retired(_)
  expect rules.add_alias(dee, addresses_of("ann")) fails :already_retired(_)
  expect rules.add_forward(dee, addresses_of("ann")) fails :not_a_mailbox(_)
  rules.add_retired(name_of("DEE"))
  expect rules == before
}
