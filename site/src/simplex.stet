// Finds the amounts that are worth the most within some limits, by the simplex method.

// The amounts that it `covers` may add up to `most`.
pub data Limit { covers: List<Bool>, most: Int }

// An equation over the amounts, and after those, what's left of each limit. It gives the `value` of
// the unknown at `solves_for`, while those that no equation solves for are zero.
data Equation { factors: List<Int>, value: Int, solves_for: Size }

// `worths` has what one unit of each amount is worth. This works in whole numbers, so it's only for
// limits that never call for a division, and it panics if they do.
pub fn best_amounts(worths: [Int], limits: [Limit]) -> List<Int> {
  var gains = worths + List.filled(limits.size, 0), equations = List<Equation>()
  for index, limit in limits {
    left_over = List.filled_by(limits.size, other => Int(other == index))
    factors = limit.covers.map(is_covered => Int(is_covered)) + left_over
    equations.push(Equation { factors, value: limit.most, solves_for: worths.size + index })
  }

  // Ties go to the first unknown, which is Bland's rule, so this can't go round in circles.
  loop {
    raised = gains.find_where(gain => gain > 0) else break
    in_the_way = equations.filter(it => it.factors[raised] > 0)
    if in_the_way.any(it => it.factors[raised] != 1) { panic("these limits need no fractions") }
    tightest =
      in_the_way.min_by(it => (it.value, it.solves_for)) else panic("each amount has a limit")
    cancel(edit gains, raised, tightest.factors)
    for edit equation in equations {
      if equation.solves_for == tightest.solves_for {
        equation.solves_for = raised
      } else {
        equation.value -= equation.factors[raised] * tightest.value
        cancel(edit equation.factors, raised, tightest.factors)
      }
    }
  }

  List.filled_by(worths.size, at => equations.first_where(it => it.solves_for == at)?.value else 0)
}

// Subtracts as many times `other` as leaves a zero at this column, where `other` has a one.
fn cancel(edit factors: List<Int>, column: Size, other: [Int]) {
  times = factors[column]
  for at in 0..factors.size { factors[at] -= times * other[at] }
}

test "an amount is taken back when two others are worth more together" {
  limits = [
    Limit { covers: [true, true, false], most: 5 },
    Limit { covers: [true, false, true], most: 7 },
  ]

  expect best_amounts([3, 2, 2], limits) == [0, 5, 7]
  expect best_amounts([5, 2, 2], limits) == [5, 0, 2]
}
