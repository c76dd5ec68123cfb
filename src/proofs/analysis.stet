// Why `ranked` puts the largest swing first, though being equal within rounding isn't transitive.
part of analysis

spec fn Swing.is_in_range(self) -> Bool { 0.0 <= @low <= 1.0 and 0.0 <= @high <= 1.0 }

proof fn keeps_order(in_order: [Swing], position: Int, next: Swing) {
  require 0 <= position <= in_order.size, is_largest_first(in_order)
  require next.is_in_range(), every it in in_order { it.is_in_range() }
  require every it in in_order[..position] { not next.is_larger_than(it) }
  require position == in_order.size or next.is_larger_than(in_order[position])
  claim every it in in_order[..position] { next.may_follow(it) } by { compares(it, next, next) }
  claim every it in in_order[position..] { it.may_follow(next) } by {
    compares(in_order[position], it, next)
  }
}

proof fn compares(middle: Swing, later: Swing, next: Swing) {
  require middle.is_in_range(), later.is_in_range(), next.is_in_range()
  claim middle.may_follow(middle)
  claim next.is_larger_than(middle) != next.may_follow(middle)
  claim if next.is_larger_than(middle) and later.may_follow(middle) { later.may_follow(next) }
}
