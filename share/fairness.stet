// What makes a trade even. The server decides by this, and the page explains by it.
import ./minutes { max_minutes }

pub const max_gap = 10

pub type Balance = even | one_sided | too_long | uneven

// Weighs the minutes of work that each of two people would do.
pub fn balance(first: Int, second: Int) -> Balance {
  claim (result is :even)
    == (0 < first <= 240
      and 0 < second <= 240
      and -10 <= first - second <= 10
      and 4 * first >= 3 * second
      and 4 * second >= 3 * first)

  // Nobody works for nothing or for half of what they give, and equal work is never called uneven.
  claim if result is :even { first < 2 * second and second < 2 * first }
  claim if first == second { result is not :uneven }

  (shorter, longer) = (min(first, second), max(first, second))
  if shorter <= 0 { return :one_sided }
  if longer > max_minutes { return :too_long }
  if longer - shorter <= min(max_gap, longer / 4) { :even } else { :uneven }
}

pub table Balance.explanation(self) -> Str {
  :even      => "That's an even trade."
  :one_sided => "Choose at least one job for each of you."
  :too_long  => "That's more than four hours for one of you. Save some for another trade."
  :uneven    => "That isn't even yet. The sides can differ by 10 minutes, or by a quarter in a short trade."
}

test "the sides of a trade may differ by ten minutes, or by a quarter if that's less" {
  expect balance(60, each(50, 60, 70)) is :even and balance(60, each(49, 71)) is :uneven
  expect balance(20, 15) is :even and balance(20, 14) is :uneven and balance(5, 10) is :uneven
  expect balance(0, each(0, 5)) is :one_sided
  expect balance(240, 240) is :even and balance(240, 241) is :too_long
}
