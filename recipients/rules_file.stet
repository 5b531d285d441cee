// Reads rules from text that has one on each line, in any order:
//
//     domain   example.com
//     mailbox  ann@example.com
//     forward  ann@example.com  -> ann@example.com, ann@home.example  # keeps a copy
//     alias    team@example.com -> ann@example.com, bob@far.example
//     catchall example.com      -> team@example.com
//     retired  cy@example.com

pub module

must not panic

import unicode
import ./recipients { Address, Domain, Name, Refusal, Rules }
import ./rules { Rule }

// `stage` puts each rule after those that it needs.
pub table Keyword | stage: Int | form: Str {
  domain          | 0          | "domain DOMAIN"
  mailbox         | 1          | "mailbox ADDRESS"
  retired         | 1          | "retired ADDRESS"
  forward         | 2          | "forward ADDRESS -> ADDRESS, ..."
  alias           | 2          | "alias ADDRESS -> ADDRESS, ..."
  catchall        | 2          | "catchall DOMAIN -> ADDRESS, ..."
}

pub type Problem =
  | unknown_keyword(Text)
  | wrong_form(Keyword)
  | bad_address(Text)
  | bad_domain(Text)
  | unclear_comment(Text)
  | unclear_line_break
  | refused(Refusal)

pub Problem is Shown {
  fn text(self) -> Text {
    match self {
      :unknown_keyword(word) =>
        "'{word}' isn't domain, mailbox, forward, alias, catchall or retired"
      :wrong_form(keyword) => "expected '{keyword.form}'"
      :bad_address(word) => "'{word}' isn't an email address"
      :bad_domain(word) => "'{word}' isn't a domain"
      :unclear_comment(word) => "'{word}' could be an address; to make it a comment, write '# '"
      :unclear_line_break => "it has a line break that isn't LF or CR LF"
      :refused(refusal) => "{refusal}"
    }
  }
}

// Lines are numbered from 1.
pub data BadLine { number: Int, problem: Problem }

pub BadLine is Shown {
  fn text(self) -> Text { "line {@number}: {@problem}" }
}

type Line { number: Int, stage: Int, rule: Rule }

// One bad line refuses the whole text, since mail would go astray under the rest.
pub fn parse(text: Str) -> Rules fails BadLine {
  spec texts = text.trim_prefix("\u{feff}").lines()

  // No line is skipped, and the rules in force are exactly those that the lines give.
  claim if succeeds {
    every index, line in texts { parse_line(line, index + 1) succeeds }
  }

  claim if succeeds {
    every rule: Rule { result.has(rule) == is_given(texts, rule) }
  }

  var lines = List<Line>()
  for index, line in text.trim_prefix("\u{feff}").lines() {
    invariant every at in 0..index { parse_line(texts[at], at + 1) succeeds }
    invariant every rule: Rule {
      is_given(texts[..index], rule) == any found in lines { found.rule == rule }
    }

    number = index + 1
    parsed = parse_line(line, number) catch problem { fail BadLine { number, problem } }
    if take parsed is some(found) { lines.push(found) }
  }

  rules_of(lines)
}

fn rules_of(take lines: List<Line>) -> Rules fails BadLine {
  // Every line's rule is in force, wherever the line stands, and no other is.
  claim if succeeds {
    every rule: Rule {
      result.has(rule) == any line in old lines { line.rule == rule }
    }
  }

  lines.sort_by_int(line => line.stage)
  var rules = Rules.new()
  for at, line in lines {
    invariant every rule: Rule {
      rules.has(rule) == any earlier in lines[..at] { earlier.rule == rule }
    }

    add(edit rules, line.rule) catch refusal {
      fail BadLine { number: line.number, problem: :refused(refusal) }
    }
  }

  rules
}

// Returns none for a line with no rule.
fn parse_line(text: Str, number: Int) -> Line? {
  // Editors disagree on whether these end a line, so a comment could hide a rule or let one out.
  if unicode.trim(text).chars.any(is_line_break) { fail Problem.unclear_line_break }

  spaced = text.replace(",", " ")
  words = words_before_comment(spaced)
  first = try words.first()
  keyword = Keyword.from_name(first) else fail Problem.unknown_keyword(first)
  Line { number, stage: keyword.stage, rule: parse_rule(keyword, words[1..]) }
}

fn is_line_break(c: Char) -> Bool {
  c is '\r' | '\u{b}' | '\u{c}' | '\u{85}' | '\u{2028}' | '\u{2029}'
}

fn words_before_comment(line: Str) -> List<Str> {
  var words = List<Str>()
  for word in line.words() {
    if word.starts_with("#") {
      // An address can begin with #, and a wrong guess would lose its mail or send it elsewhere.
      if not words.is_empty() and word.has('@') { fail Problem.unclear_comment(word) }
      break
    }

    words.push(word)
  }

  words
}

fn parse_rule(keyword: Keyword, words: [Str]) -> Rule {
  match (keyword, words) {
    (:domain, [domain]) => :domain(parse_domain(domain))
    (:mailbox, [name]) => :mailbox(parse_address(name).name)
    (:forward, [name, "->", ..]) => :forward(parse_address(name).name, parse_targets(words[2..]))
    (:alias, [name, "->", ..]) => :alias(parse_address(name).name, parse_targets(words[2..]))
    (:catchall, [domain, "->", ..]) => :catchall(parse_domain(domain), parse_targets(words[2..]))
    (:retired, [name]) => :retired(parse_address(name).name)
    else => fail Problem.wrong_form(keyword)
  }
}

fn parse_targets(words: [Str]) -> List<Address> { words.map(word => parse_address(word)) }

fn parse_address(word: Str) -> Address { Address.parse(word) else fail Problem.bad_address(word) }

fn parse_domain(word: Str) -> Domain { Domain.parse(word) else fail Problem.bad_domain(word) }

fn add(edit rules: Rules, rule: Rule) {
  claim if succeeds { rules.adds_only(rule, old rules) }

  match rule {
    :domain(domain) => rules.add_domain(domain)
    :mailbox(name) => rules.add_mailbox(name)
    :forward(name, targets) => rules.add_forward(name, targets)
    :alias(name, targets) => rules.add_alias(name, targets)
    :catchall(domain, targets) => rules.add_catchall(domain, targets)
    :retired(name) => rules.add_retired(name)
  }
}

spec fn is_given(texts: [Str], rule: Rule) -> Bool {
  any index, text in texts {
    parse_line(text, index + 1) returns some(line) and line.rule == rule
  }
}
