// What the two timing scripts share. It has no main, so it isn't run as a script.
import impact { Change }

pub data TooSlow { about: Text }
pub data WrongAnswer { about: Text }

// Prints how long the work takes, and fails if that's over the limit.
pub fn timed<T, E>(about: Str, work: fn() -> T fails E, limit: Duration? = none) -> T
    fails E | TooSlow {
  start = Clock.monotonic()
  answer = work()
  elapsed = Clock.monotonic() - start
  Console.print("{about}: {elapsed.ms()} ms")
  if limit is some(longest) and elapsed > longest { fail TooSlow { about } }
  answer
}

pub fn check(is_right: Bool, about: Str) {
  if not is_right { fail WrongAnswer { about } }
}

pub fn change(component: Str, path: Str, before: Int = 1, after: Int = 2) -> Change {
  Change { component, path, before: :int(before), after: :int(after) }
}
