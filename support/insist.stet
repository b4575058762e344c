// What a script uses in place of `expect`, which only tests have.

pub data Unmet { expectation: Text }

pub fn insist(is_met: Bool, expectation: Str) {
  if not is_met { fail Unmet { expectation } }
}
