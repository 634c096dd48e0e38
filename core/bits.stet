// Facts about masks, for the proofs of loops that visit their bits.

import masks

// Returns a mask without its first `count` bits.
internal spec fn without_first(bits: u64, count: Int) -> u64 {
  decreases count

  if count <= 0 { bits } else { masks.clear_first_set_bit(without_first(bits, count - 1)) }
}

// Returns the position of a mask's nth bit, counting from 0, or 64 if it hasn't that many.
internal spec fn nth_bit(bits: u64, n: Int) -> Int { masks.first_set_bit(without_first(bits, n)) }

proof fn clearing_takes_one(bits: u64) {
  claim masks.clear_first_set_bit(bits).count_ones() == max(0, bits.count_ones() - 1)
  claim (bits == 0) == (bits.count_ones() == 0)
}

internal proof fn what_is_left(bits: u64, count: Int) {
  require count >= 0
  claim without_first(bits, count).count_ones() == max(0, bits.count_ones() - count)
  claim (without_first(bits, count) == 0) == (count >= bits.count_ones())
  claim (without_first(bits, count) & bits) == without_first(bits, count)
  decreases count

  if count > 0 {
    what_is_left(bits, count - 1)
    clearing_takes_one(without_first(bits, count - 1))
  }

  clearing_takes_one(without_first(bits, count))
}

internal proof fn bits_come_in_order(bits: u64, n: Int) {
  require 0 <= n < bits.count_ones()
  claim has_bit(bits, nth_bit(bits, n)) and nth_bit(bits, n) < nth_bit(bits, n + 1)

  what_is_left(bits, n)
}

internal proof fn a_part_has_fewer(part: u64, whole: u64) {
  require (part & whole) == part
  claim part.count_ones() <= whole.count_ones()
}
