// Exact numbers that involve the golden ratio, φ = (1 + √5) / 2.

// The number `ones + phis × φ`.
pub data Golden { ones: Int, phis: Int }

pub fn Golden.is_below(self, other: Golden) -> Bool {
  // Twice the difference is `whole + roots × √5`. Where those two parts pull in opposite
  // directions, their squares say which one wins, and nothing has to be rounded.
  roots = other.phis - @phis
  whole = 2 * (other.ones - @ones) + roots
  if whole <= 0 and roots <= 0 { return false }
  if whole >= 0 and roots >= 0 { return true }
  if whole > 0 { whole * whole > 5 * roots * roots } else { whole * whole < 5 * roots * roots }
}
