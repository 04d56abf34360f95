// How the programs in test/ and slow/ say that something is wrong.

import unix

pub data Wrong { what: Text }

pub fn check(what: Str, is_right: Bool) {
  if not is_right { fail Wrong { what } }
}

// The most memory that this process has held so far.
pub fn peak_bytes() -> Int {
  :ok(_, _, bytes) = Process.resource_usage() else fail Wrong { what: "the peak is unknown" }
  bytes
}
