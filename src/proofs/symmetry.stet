// Why a centered stencil for an even derivative is exact for one more degree than it's solved for.
//
// The polynomial x (x^2 - 1) (x^2 - 4) … (x^2 - r^2) is 0 on all the points from -r to r, so any
// weights give 0 for it. It's x^(2r + 1) plus lower odd powers, and the stencil gives 0 for those.
part of stencil

// (x^2 - 1) (x^2 - 4) … (x^2 - roots^2)
spec fn with_roots(roots: Int, x: Int) -> Int {
  claim if x != 0 and -roots <= x <= roots { result == 0 }

  if roots <= 0 { 1 } else { (x * x - roots * roots) * with_roots(roots - 1, x) }
}

// What the first `count` weights give for x^k times that polynomial.
spec fn rooted_moment(weights: [Integer], count: Int, first: Int, roots: Int, k: Int) -> Int {
  if count <= 0 { return 0 }
  x = first + count - 1
  rooted_moment(weights, count - 1, first, roots, k)
    + value_at(weights, count - 1) * power(x, k) * with_roots(roots, x)
}

proof fn no_roots(weights: [Integer], count: Int, first: Int, k: Int) {
  claim rooted_moment(weights, count, first, 0, k) == partial_moment(weights, count, first, k)

  if count > 0 { no_roots(weights, count - 1, first, k) }
}

proof fn one_more_root(weights: [Integer], count: Int, first: Int, roots: Int, k: Int) {
  require roots >= 1, k >= 0
  claim rooted_moment(weights, count, first, roots, k)
    == rooted_moment(weights, count, first, roots - 1, k + 2)
      - roots * roots * rooted_moment(weights, count, first, roots - 1, k)

  if count > 0 {
    one_more_root(weights, count - 1, first, roots, k)
    x = first + count - 1
    prove power(x, k + 2) == x * x * power(x, k)
  }
}

proof fn all_roots(weights: [Integer], count: Int, reach: Int) {
  require count <= 2 * reach + 1
  claim rooted_moment(weights, count, -reach, reach, 1) == 0

  if count > 0 { all_roots(weights, count - 1, reach) }
}

// Only the highest power counts, when the odd moments below it are 0.
proof fn highest_power_remains(weights: [Integer], reach: Int, roots: Int, k: Int) {
  require roots >= 0, k >= 0, k % 2 == 1, k + 2 * roots <= 2 * reach + 1
  require every low in 0..=2 * reach {
    if low % 2 == 1 { moment_of(weights, -reach, low) == 0 }
  }

  claim rooted_moment(weights, weights.size, -reach, roots, k)
    == moment_of(weights, -reach, k + 2 * roots)

  if roots == 0 {
    no_roots(weights, weights.size, -reach, k)
  } else {
    one_more_root(weights, weights.size, -reach, roots, k)
    highest_power_remains(weights, reach, roots - 1, k + 2)
    highest_power_remains(weights, reach, roots - 1, k)
  }
}

proof fn next_odd_moment_vanishes(weights: [Integer], reach: Int) {
  require weights.size == 2 * reach + 1
  require every low in 0..=2 * reach {
    if low % 2 == 1 { moment_of(weights, -reach, low) == 0 }
  }

  claim moment_of(weights, -reach, weights.size) == 0

  all_roots(weights, weights.size, reach)
  highest_power_remains(weights, reach, reach, 1)
}
