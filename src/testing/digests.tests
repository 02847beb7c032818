// Helps tests to compare long runs with those of earlier versions of the program. A change here
// would spoil the digests that were recorded from those.
import random

pub fn add_text(edit digest: Int, text: Str) {
  for byte in text.bytes { digest = (digest * 257 + byte) % 1_000_000_007 }
}

// This leaves out the row of keys at the bottom.
pub fn add_screen(edit digest: Int, screen: Str) {
  add_text(edit digest, screen.lines()[..23].join("\n"))
}

// The keys for a random job in about a third of the draws, and otherwise a space.
pub fn job_or_wait(edit rng: random.Rng) -> Text {
  if rng.below(3) > 0 { return " " }
  if rng.below(8) == 0 { return "f" }
  across = ["h", "l"][rng.below(2)].repeat(rng.below(6))
  along = ["j", "k"][rng.below(2)].repeat(rng.below(5))
  "{1 + rng.below(7)}{across}{along}\r"
}
