// Setting low sounds aside is linear, and makes no signal over 1.25 times as loud.
//
// The build finds a second table of weights whose output makes up the first one's energy to 1.55
// times the input's, whatever that is. No energy is negative, so that limits the first one's.

import ../lows { Row, one, widened }
import ./fourier { dot, dot_to }

import ./signals { blend, dot_of_blend, energy, energy_is_positive }
import ./tones { product_is_under_squares }

type Table = [Row; 80]

spec fn apply(table: Table, x: [Int]) -> [Int] {
  opaque

  claim result.size == 80 and every at in 0..80 { result[at] == dot(widened(table[at]), x) }

  range_list(0, 80).map(at => dot(widened(table[at]), x))
}

// What's left of a signal, exactly, times `one`.
pub spec fn exactly_left(x: [Int]) -> [Int] {
  opaque

  claim result.size == 80
  claim every at in 0..80 { result[at] == dot(widened(lows.weights.rows[at]), x) }

  apply(lows.weights.rows, x)
}

pub proof fn left_of_blend(p: Int, a: [Int], q: Int, b: [Int]) {
  require a.size == 80, b.size == 80
  claim every at in 0..80 {
    exactly_left(blend(p, a, q, b))[at] == p * exactly_left(a)[at] + q * exactly_left(b)[at]
  } by {
    dot_of_blend(p, a, q, b, widened(lows.weights.rows[at]))
  }
}

pub proof fn gain_is_limited(x: [Int]) {
  require x.size == 80
  claim 16 * energy(exactly_left(x)) <= 25 * one * one * energy(x)

  use_complement(complement, x)
}

const whole = 1_787_000_000_000_000_000  // 1.55 times `one` squared
const slip = one * one / 100_000

spec fn column(table: Table, at: Int) -> [Int] {
  opaque

  require 0 <= at < 80
  claim result.size == 80 and every row in 0..80 { result[row] == table[row][at] }

  range_list(0, 80).map(row => Int(table[row][at]))
}

// Whether the two tables' columns j and k overlap by `whole` in all if they're the same column, and
// by nothing if they aren't.
spec fn makes_up(first: Table, second: Table, j: Int, k: Int) -> Bool {
  require 0 <= j < 80, 0 <= k < 80

  overlap = dot(column(first, j), column(first, k)) + dot(column(second, j), column(second, k))
  (overlap - if j == k { whole } else { 0 }).abs() <= slip
}

spec fn are_complements(first: Table, second: Table) -> Bool {
  opaque

  every j in 0..80 {
    every k in 0..80 { makes_up(first, second, j, k) }
  }
}

// Only a table that has passed the check can be made into one of these.
type Complement { first: Table, second: Table }
  claim are_complements(@first, @second) and @first == lows.weights.rows

const complement = check(lows.weights.rows, cholesky(lows.weights.rows))
  else panic("setting low sounds aside makes some signal too loud")

// Factors what the table's columns lack. This needs no proof, since `check` checks its answer.
fn cholesky(table: Table) -> Table {
  var factor = [[0.0; 80]; 80], rounded: Table = [[0; 80]; 80]
  for j in 0..80 {
    for k in j..80 {
      var rest = if j == k { F64(whole) } else { 0.0 }
      for row in 0..80 { rest -= F64(table[row][j]) * F64(table[row][k]) }
      for row in 0..j { rest -= factor[row][j] * factor[row][k] }
      factor[j][k] = if j == k { rest.sqrt() } else { rest / factor[j][j] }
      rounded[j][k] = i32(factor[j][k].round().to_int() else panic("a gain is too large"))
    }
  }

  rounded
}

fn check(first: Table, second: Table) -> Complement? {
  require first == lows.weights.rows

  passes = every j in 0..80 {
    every k in 0..80 { check_columns(first, second, j, k) }
  }

  if passes { Complement { first, second } } else { none }
}

type Position = Int where 0 <= it < 80

fn check_columns(first: Table, second: Table, j: Position, k: Position) -> Bool {
  claim result == makes_up(first, second, j, k)

  error = overlap_of(first, j, k) + overlap_of(second, j, k) - if j == k { whole } else { 0 }
  -slip <= error <= slip
}

fn overlap_of(table: Table, j: Position, k: Position) -> i128 {
  claim result == dot(column(table, j), column(table, k))

  var sum: i128 = 0
  for row in 0..80 { sum += i128(table[row][j]) * table[row][k] }

  sum
}

// The sum of the first `count` rows, each times its factor.
spec fn combine(table: Table, factors: [Int], count: Int) -> [Int] {
  require factors.size == 80, 0 <= count <= 80
  claim result.size == 80

  if count == 0 { return range_list(0, 80).map(_ => 0) }
  blend(1, combine(table, factors, count - 1), factors[count - 1], widened(table[count - 1]))
}

// A double sum is the same in either order.
proof fn sums_swap(table: Table, factors: [Int], x: [Int], count: Int) {
  require factors.size == 80, x.size == 80, 0 <= count <= 80
  claim dot(combine(table, factors, count), x) == dot_to(factors, apply(table, x), count)

  if count > 0 {
    sums_swap(table, factors, x, count - 1)
    before = combine(table, factors, count - 1)
    dot_of_blend(1, before, factors[count - 1], widened(table[count - 1]), x)
  }
}

proof fn combine_by_columns(table: Table, factors: [Int], at: Int, count: Int) {
  require factors.size == 80, 0 <= at < 80, 0 <= count <= 80
  claim combine(table, factors, count)[at] == dot_to(factors, column(table, at), count)

  if count > 0 { combine_by_columns(table, factors, at, count - 1) }
}

// A signal that has been through a table and then back through its transpose.
spec fn echo(table: Table, x: [Int]) -> [Int] { combine(table, apply(table, x), 80) }

proof fn echo_is_input(first: Table, second: Table, x: [Int], j: Int) {
  require are_complements(first, second), x.size == 80, 0 <= j < 80
  claim 2 * (x[j] * (echo(first, x)[j] + echo(second, x)[j]))
    <= (2 * whole + 80 * slip) * (x[j] * x[j]) + slip * energy(x)

  (a, b) = (combine(first, column(first, j), 80), combine(second, column(second, j), 80))
  echo_by_columns(first, x, j)  // Each table's echo is a sum over x.
  echo_by_columns(second, x, j)
  dot_of_blend(1, a, 1, b, x)
  overlaps = blend(1, a, 1, b)
  prove every k in 0..80 {
    (overlaps[k] - if j == k { whole } else { 0 }).abs() <= slip
  } by {
    prove makes_up(first, second, j, k)
    combine_by_columns(first, column(first, j), k, 80)
    combine_by_columns(second, column(second, j), k, 80)  // As for the first table.
  }

  slips_add_little(overlaps, x, j, 80)
}

proof fn echo_by_columns(table: Table, x: [Int], j: Int) {
  require x.size == 80, 0 <= j < 80
  claim echo(table, x)[j] == dot(combine(table, column(table, j), 80), x)

  combine_by_columns(table, apply(table, x), j, 80)
  sums_swap(table, column(table, j), x, 80)
}

proof fn slips_add_little(overlaps: [Int], x: [Int], j: Int, count: Int) {
  require overlaps.size == 80, x.size == 80, 0 <= j < 80, 0 <= count <= 80
  require every k in 0..80 {
    (overlaps[k] - if j == k { whole } else { 0 }).abs() <= slip
  }

  claim 2 * (x[j] * dot_to(overlaps, x, count))
    <= (count * slip + if j < count { 2 * whole } else { 0 }) * (x[j] * x[j])
      + slip * dot_to(x, x, count)

  if count > 0 {
    k = count - 1
    slips_add_little(overlaps, x, j, k)
    product_is_under_squares(x[k], x[j], overlaps[k] - if j == k { whole } else { 0 }, slip)
  }
}

proof fn echoes_add_up(first: Table, second: Table, x: [Int], count: Int) {
  require are_complements(first, second), x.size == 80, 0 <= count <= 80
  claim 2 * (dot_to(echo(first, x), x, count) + dot_to(echo(second, x), x, count))
    <= (2 * whole + 80 * slip) * dot_to(x, x, count) + count * slip * energy(x)

  if count > 0 {
    echoes_add_up(first, second, x, count - 1)
    echo_is_input(first, second, x, count - 1)
  }
}

proof fn use_complement(tables: Complement, x: [Int]) {
  require x.size == 80
  claim 16 * energy(apply(lows.weights.rows, x)) <= 25 * one * one * energy(x)

  (first, second) = (tables.first, tables.second)
  echoes_add_up(first, second, x, 80)
  sums_swap(first, apply(first, x), x, 80)
  sums_swap(second, apply(second, x), x, 80)
  energy_is_positive(apply(second, x), 80)
}
