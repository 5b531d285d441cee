#!/bin/sh
# Adds the library to a new project, as README.md says to. That project has to pass its own proofs,
# even if it demands that nothing panics and that every loop ends.
set -eu

library=$(cd "$(dirname "$0")/../recipients" && pwd)
stet new server tool empty
cd server
stet add "$library" mail/recipients > added 2>&1
if grep -E 'panic|guard' added; then exit 1; fi

rm -f src/*.tests
cat > src/main.stet <<'END'
import mail/recipients { Address }
import mail/recipients/rules_file

fn main() -> u8 {
  var rules = rules_file.parse("domain x.test\nmailbox a@x.test") catch _ { return 2 }
  leaver = Address.parse("cy@x.test") else return 2
  rules.add_retired(leaver.name) catch _ { return 2 }
  address = Address.parse("a+news@x.test") else return 2
  _ = recipients.expand(rules, address) catch _ { return 1 }
  if recipients.plan_message(rules, [address]).failures.is_empty() { 0 } else { 1 }
}
END
stet prove --thorough

{ printf 'must not panic\nmust terminate\n\n'; cat src/main.stet; } > strict
mv strict src/main.stet
stet prove --thorough
