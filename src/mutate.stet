// Chooses odd values for a field, inside its declared range.

import random { Rng }
import ./protocol { Field }

// `repeat` matters as much as the rest, since many bugs need two messages with the same id.
type Mutation = repeat | nudge | flip_bit | edge | power_of_two | anything

// The value in a field's range that's nearest to zero.
pub fn simplest_value(field: Field) -> Int {
  require field.low <= field.high
  claim field.low <= result <= field.high

  0.clamp(field.low, field.high)
}

// Returns a field's next value, given an earlier one that needn't be in its range.
pub fn mutated(field: Field, earlier: Int, edit rng: Rng) -> Int {
  require field.low <= field.high
  claim field.low <= result <= field.high

  proposed = proposal(field, earlier, edit rng)
  if field.low <= proposed <= field.high { Int(proposed) } else { any_value(field, edit rng) }
}

// This may be outside the range, or even outside an Int's.
fn proposal(field: Field, earlier: Int, edit rng: Rng) -> i128 {
  match Mutation.all[rng.below(Mutation.all.size)] {
    :repeat => earlier
    :nudge => i128(earlier) + any_sign(edit rng) * (1 + rng.below(4))
    :flip_bit => i128(earlier) ^ any_bit(field, edit rng)
    :edge => [
      i128(field.low),
      i128(field.low) + 1,
      0,
      i128(field.high) - 1,
      i128(field.high),
    ][rng.below(5)]
    :power_of_two => any_sign(edit rng) * any_bit(field, edit rng) + rng.below(3) - 1
    :anything => any_value(field, edit rng)
  }
}

fn any_sign(edit rng: Rng) -> i128 {
  if rng.below(2) == 0 { 1 } else { -1 }
}

// A power of two that's no wider than the field's values are.
fn any_bit(field: Field, edit rng: Rng) -> i128 {
  width = max(magnitude_bits(field.low), magnitude_bits(field.high))
  i128(1) << rng.below(max(width, 1))
}

// How many bits a value has, apart from its sign.
pub fn magnitude_bits(value: Int) -> Int {
  claim 0 <= result <= 64

  u64(max(i128(value), -i128(value))).bit_width()
}

// This doesn't use `Rng.between`, which can't span the whole of an Int.
fn any_value(field: Field, edit rng: Rng) -> Int {
  require field.low <= field.high
  claim field.low <= result <= field.high

  count = i128(field.high) - field.low + 1
  Int(field.low + i128(rng.next()) % count)
}
