// The count, sum and extremes of one or more values.

pub data Totals { count: Int, sum: i128, min: Int, max: Int }

pub fn Totals.of(value: Int) -> Totals { Totals { count: 1, sum: value, min: value, max: value } }

pub fn Totals.plus(self, other: Totals) -> Totals {
  Totals {
    count: @count + other.count,
    sum: @sum + other.sum,
    min: min(@min, other.min),
    max: max(@max, other.max),
  }
}

expect Totals.of(3).plus(Totals.of(-5)) == Totals { count: 2, sum: -2, min: -5, max: 3 }
