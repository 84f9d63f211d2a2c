// How a script checks a rule. It can't use `expect`, since it's a program and not a test.

pub data Broken { rule: Text }

pub fn check(holds: Bool, rule: Str) {
  if not holds { fail Broken { rule } }
}
