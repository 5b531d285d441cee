import ./helpers { addresses_of, domain_of, name_of }

const sample = """
  domain   example.com
  mailbox  ann@example.com
  forward  ann@example.com  -> ann@example.com, ann@home.example  # keeps a copy
  alias    team@example.com -> ann@example.com,b#b@far.example cy@far.example
  retired  Cy@example.com

  #alias old@example.com -> ann@example.com
  catchall Example.COM      -> team@example.com  # ask ann@example.com
  """

fn sample_rules() -> Rules {
  var rules = Rules.new()
  rules.add_domain(domain_of("example.com"))
  rules.add_mailbox(name_of("ann"))
  rules.add_forward(name_of("ann"), addresses_of("ann ann@home.example"))
  rules.add_alias(name_of("team"), addresses_of("ann b#b@far.example cy@far.example"))
  rules.add_catchall(domain_of("example.com"), addresses_of("team"))
  rules.add_retired(name_of("cy"))
  rules
}

// Returns the message for lines that follow the two that host a@x.test.
fn complaint(lines: Str) -> Text {
  _ = parse("domain x.test\nmailbox a@x.test\n{lines}") catch bad_line { return "{bad_line}" }
  "accepted"
}

fn is_accepted(text: Str) -> Bool {
  _ = parse(text) catch _ { return false }
  true
}

test "each kind of rule is read, and comments aren't" {
  expect parse(sample) == sample_rules()
  expect parse("") == Rules.new()
}

test "tabs, Windows line endings and a byte-order mark make no difference" {
  expect parse("\u{feff}{sample.replace("\n", "\r\n").replace(" ", "\t")}") == sample_rules()
}

test "a comment doesn't swallow the rules after a lone carriage return" {
  expect parse("# office\rdomain x.test\rmailbox a@x.test\r") fails BadLine { number: 1, .. }
}

// All that Unicode counts as ending a line.
table Ending          | spelling: Str {
  lf                  | "\n"
  cr_lf               | "\r\n"
  cr                  | "\r"
  vertical_tab        | "\u{b}"
  form_feed           | "\u{c}"
  next_line           | "\u{85}"
  line_separator      | "\u{2028}"
  paragraph_separator | "\u{2029}"
}

test "every rule is read, or the first line whose end is in doubt is named" (
  gaps: [(Bool, Ending); 3],
) {
  lines = ["domain x.test", "mailbox a@x.test", "mailbox b@x.test", "mailbox c@x.test"]
  var text = "{lines[0]}"
  for i, (has_comment, ending) in gaps {
    text.add("{if has_comment { " # a note" } else { "" }}{ending.spelling}{lines[i + 1]}")
  }

  if gaps.find_where(((_, ending)) => ending is not :lf | :cr_lf) is some(at) {
    expect parse(text) fails BadLine { number, .. } and number == at + 1
  } else {
    expect parse(text) == parse(lines.join("\n"))
  }
}

test "a line break with nothing to hide is harmless" {
  ending = each(Ending.all).spelling
  expect parse("{sample}{ending}\n\u{c}\n\u{c}# page two\r\r\n") == sample_rules()
}

test "the order of the lines makes no difference" (swaps: List<(u8, u8)>) {
  var lines = sample.lines()
  for (a, b) in swaps { lines.swap(Int(a) % lines.size, Int(b) % lines.size) }
  expect parse(lines.join("\n")) == sample_rules()
}

test "a file is refused for just the reasons that README.md gives, in any order of its lines" {
  choices: List<Text> = [
    "domain x.test",
    "domain y.test",
    "mailbox a@x.test",
    "forward a@x.test -> b@far.test",
    "alias a@x.test -> b@far.test",
    "alias b@y.test -> a@x.test",
    "catchall x.test -> b@far.test",
    "retired a@x.test",
  ]

  for code in 0..8 * 8 * 8 * 8 {
    lines = [1, 8, 64, 512].map(place => choices[code / place % 8])
    [x, y, mailbox, forward, alias, other_alias, catchall, retired] =
      choices.map(choice => lines.count(line => line == choice)) else panic("there are eight")
    is_hosted =
      (x > 0 or mailbox + forward + alias + catchall + retired == 0) and (y > 0 or other_alias == 0)
    is_repeated = [forward, alias, other_alias, catchall].any(count => count > 1)
    fits_mailbox = if mailbox > 0 { alias == 0 } else { forward == 0 }
    fits_retired = retired == 0 or mailbox + alias == 0
    expect is_accepted(lines.join("\n"))
      == (is_hosted and not is_repeated and fits_mailbox and fits_retired)
  }
}

test "a line that can't be read is named" {
  expect complaint("\nAlias b@x.test -> a@x.test")
    == "line 4: 'Alias' isn't domain, mailbox, forward, alias, catchall or retired"
  expect complaint("alias b@x.test a@x.test") == "line 3: expected 'alias ADDRESS -> ADDRESS, ...'"
  expect complaint("mailbox b@x.test c@x.test") == "line 3: expected 'mailbox ADDRESS'"
  expect complaint("retired b@x.test -> a@x.test") == "line 3: expected 'retired ADDRESS'"
  expect complaint("domain") == "line 3: expected 'domain DOMAIN'"
  expect complaint("alias b@x.test -> a") == "line 3: 'a' isn't an email address"
  expect complaint("catchall @x.test -> a@x.test") == "line 3: '@x.test' isn't a domain"
  expect complaint("alias b@x.test -> a@x.test, #c@x.test")
    == "line 3: '#c@x.test' could be an address; to make it a comment, write '# '"
  expect complaint("# b\u{2028}mailbox b@x.test")
    == "line 3: it has a line break that isn't LF or CR LF"
}

test "a rule that's refused is named by its own line" {
  expect complaint("mailbox a@y.test") == "line 3: y.test isn't declared as a domain"
  expect complaint("alias b@x.test ->") == "line 3: a rule needs at least one address to send to"
  expect complaint("forward b@x.test -> a@x.test")
    == "line 3: b@x.test isn't a mailbox, so it can't have a forward"
  expect complaint("alias b@x.test -> a@x.test\nmailbox B@x.test")
    == "line 3: b@x.test is a mailbox, so use a forward to redirect it"
  expect complaint("alias b@x.test -> a@x.test\nalias b@x.test -> a@x.test")
    == "line 4: b@x.test is already an alias"
}

test "damaged text is read or refused, with a line that exists" (position: u16, inserted: Text) {
  at = Int(position) % sample.size
  text = "{sample[..at]}{inserted}{sample[at + 1..]}"
  _ = parse(text) catch bad_line { expect 1 <= bad_line.number <= text.lines().size }
}
