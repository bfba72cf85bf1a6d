// Square roots and the lengths of vectors, in integers. Callers scale their numbers up first, so
// rounding to an integer costs them next to nothing.

// The square root, rounded up.
pub spec fn root(square: Int) -> Int {
  opaque

  claim result >= 0 and square <= result * result
  claim result == 0 or (result - 1) * (result - 1) < square

  if square <= 0 { return 0 }
  before = root(square - 1)
  if square <= before * before { before } else { before + 1 }
}

pub spec fn length(x: Int, y: Int) -> Int { root(x * x + y * y) }

pub proof fn root_is_at_most(square: Int, limit: Int) {
  require limit >= 0, square <= limit * limit
  claim root(square) <= limit
}

pub proof fn root_is_at_least(square: Int, limit: Int) {
  require limit <= 0 or limit * limit <= square
  claim root(square) >= limit
}

// Adding a vector to another changes that one's length by no more than its own.
pub proof fn triangle(x: Int, y: Int, dx: Int, dy: Int) {
  claim (length(x + dx, y + dy) - length(x, y)).abs() <= length(dx, dy)

  sum_is_no_longer(x, y, dx, dy)
  sum_is_no_longer(x + dx, y + dy, -dx, -dy)
}

proof fn sum_is_no_longer(x: Int, y: Int, dx: Int, dy: Int) {
  claim length(x + dx, y + dy) <= length(x, y) + length(dx, dy)

  a = length(x, y)
  b = length(dx, dy)
  along = x * dx + y * dy
  across = x * dy - y * dx

  // By Lagrange's identity, `along` is at most the product of the lengths.
  prove along * along + across * across == (x * x + y * y) * (dx * dx + dy * dy)
  product_grows(x * x + y * y, dx * dx + dy * dy, a * a, b * b)
  square_is_positive(across)
  smaller_square(along, a * b)
}

// Scaling a vector's two parts scales its length by something between the two factors.
pub proof fn stretch(x: Int, y: Int, a: Int, b: Int, least: Int, most: Int) {
  require -most <= least, least <= a <= most, least <= b <= most
  claim length(x * a, y * b) <= most * length(x, y)
  claim if least >= 0 { length(x * a, y * b) >= least * (length(x, y) - 1) }

  size = length(x, y)
  square = (x * a) * (x * a) + (y * b) * (y * b)
  square_is_positive(x)
  square_is_positive(y)

  // Each part's square grows by at most `most` squared, and at least `least` squared.
  smaller_square(a, most)
  smaller_square(b, most)
  mul_monotonic(a * a, most * most, x * x)
  mul_monotonic(b * b, most * most, y * y)                // As for x.
  mul_monotonic(x * x + y * y, size * size, most * most)  // So does their sum.
  root_is_at_most(square, most * size)
  if least >= 0 and size > 0 {
    smaller_square(least, a)
    smaller_square(least, b)
    mul_monotonic(least * least, a * a, x * x)  // The least goes the same way.
    mul_monotonic(least * least, b * b, y * y)  // As for x.
    mul_monotonic((size - 1) * (size - 1), x * x + y * y, least * least)
    root_is_at_least(square, least * (size - 1))  // The 1 is for rounding the length up.
  }
}

pub proof fn square_is_positive(n: Int) { claim n * n >= 0 }

pub proof fn smaller_square(n: Int, limit: Int) {
  require limit >= 0
  claim (n * n <= limit * limit) == (-limit <= n <= limit)
}

pub proof fn product_is_within(a: Int, b: Int, most_a: Int, most_b: Int) {
  require -most_a <= a <= most_a, -most_b <= b <= most_b
  claim -(most_a * most_b) <= a * b <= most_a * most_b
}
