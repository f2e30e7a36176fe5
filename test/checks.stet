// How every script fails.

// Ends the script, unless something holds.
pub fn confirm(holds: Bool, what: Str) {
  if holds { return }
  Log.line("it isn't so that {what}")
  panic("a check failed")
}
