// What the scripts in this folder use to check and time their calls.

pub data Wrong { what: Text }

pub fn check(what: Str, is_right: Bool) {
  if not is_right { fail Wrong { what } }
}

// Makes a call, and prints how long it took.
pub fn timed<T: Owned, E>(name: Str, call: fn() -> T fails E) -> T fails E {
  start = Clock.monotonic()
  answer = call()
  Console.print("{name}: {(Clock.monotonic() - start).ms()} ms")
  answer
}
