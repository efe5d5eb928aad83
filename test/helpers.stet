// What the scripts share. It has no `main`, so it isn't run as one.

// A script isn't a test, so it can't use `expect`.
pub fn ensure(holds: Bool, rule: Literal) {
  if not holds { panic(rule) }
}
