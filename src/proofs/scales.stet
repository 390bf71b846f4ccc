part of scales

pub proof fn ticks_keep_order(less: Int, more: Int, parts: Int) {
  require parts > 0
  claim if less <= more { tick_of(less, parts) <= tick_of(more, parts) }
}

// Two odd ticks each stand for a stretch, so what they add up to is only known to within a tick.
pub proof fn ticks_add_up(one: Int, other: Int, parts: Int) {
  require parts > 0

  spec (first, second) = (tick_of(one, parts), tick_of(other, parts))
  spec error = tick_of(one + other, parts) - first - second
  claim if first % 2 == 0 or second % 2 == 0 { error == 0 } else { -1 <= error <= 1 }

  below = 2 * first.floor_div(2) + 2 * second.floor_div(2)
  tick_is_exact(one + other, parts, below)
  tick_is_exact(one + other, parts, below + 4)
}

pub proof fn even_ticks_carry_over(even: Int, rest: Int, parts: Int) {
  require parts > 0, even % 2 == 0
  claim tick_of(even * parts + rest, parts) == even + tick_of(rest, parts)

  // It's the case of adding ticks in which one is even.
  ticks_add_up(even * parts, rest, parts)
}

pub proof fn ticks_divide_in_turn(total: Int, parts: Int, count: Int) {
  require parts > 0, count > 0
  claim tick_of(total, parts * count) == tick_of(tick_of(total, parts), count)

  below = 2 * tick_of(total, parts * count).floor_div(2)
  tick_is_exact(total, parts * count, below)
  tick_is_exact(total, parts, below * count)
  tick_is_exact(total, parts, (below + 2) * count)
  tick_is_exact(tick_of(total, parts), count, below)
}

pub proof fn equal_fractions_share_a_tick(a: Int, b: Int, c: Int, d: Int) {
  require b > 0, d > 0, a * d == c * b
  claim tick_of(a, b) == tick_of(c, d)

  below = 2 * tick_of(a, b).floor_div(2)
  tick_is_exact(a, b, below)
  tick_is_exact(a, b, below + 2)
  tick_is_exact(c, d, below + 2)
}
