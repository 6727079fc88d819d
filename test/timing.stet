// What the scripts in this folder share.
import ruby

// Prints how long a check took. It panics if the check doesn't pass, or takes longer than `limit`.
pub fn check(
  name: Str,
  passes: fn() -> Bool fails ruby.ParseError | ruby.WriteError | ruby.AlignError,
  limit: Duration = 30s,
) {
  started = Clock.monotonic()
  if not passes() { panic("{name}: wrong answer") }

  elapsed = Clock.monotonic() - started
  Console.print("{name}: {elapsed}")
  if elapsed > limit { panic("{name}: too slow") }
}
