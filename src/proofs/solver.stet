// Why the bounds test and the GCD test never rule out a real solution.

part of solver

spec fn is_multiple(n: Int, of: Int) -> Bool {
  if of == 0 { n == 0 } else { n % of == 0 }
}

spec fn is_among(value: Int, least: Int, most: Int, spacing: Int) -> Bool {
  least <= value <= most and is_multiple(value - least, spacing)
}

proof fn multiple_of(k: Int, d: Int) {
  require d > 0
  claim (k * d) % d == 0
}

proof fn multiples_add(a: Int, b: Int, k: Int, d: Int) {
  require d >= 0, is_multiple(a, d), is_multiple(b, d)
  claim is_multiple(a + b * k, d)

  if d > 0 {
    prove a == a / d * d and b == b / d * d
    prove a + b * k == (a / d + b / d * k) * d
    multiple_of(a / d + b / d * k, d)
  }
}

proof fn multiple_of_multiple(n: Int, large: Int, small: Int) {
  require large >= 0, small >= 0, is_multiple(n, large), is_multiple(large, small)
  claim is_multiple(n, small)

  if large > 0 {
    prove n == large * (n / large)
    multiples_add(0, large, n / large, small)
  }
}

proof fn adding_a_term(
  value: Int,
  least: Int,
  most: Int,
  spacing: Int,
  step: Int,
  x: Int,
  span: Span,
  finer: Int,
) {
  require spacing >= 0,
    finer >= 0,
    is_among(value, least, most, spacing),
    span.low <= x <= span.high
  require is_multiple(spacing, finer), span.low == span.high or is_multiple(step, finer)
  claim is_among(
    value + step * x,
    least + step * if step < 0 { span.high } else { span.low },
    most + step * if step < 0 { span.low } else { span.high },
    finer,
  )

  multiple_of_multiple(value - least, spacing, finer)
  if span.low < span.high {
    multiples_add(value - least, step, x - if step < 0 { span.high } else { span.low }, finer)
  }
}

proof fn remainder_is_the_least_gap(multiple: Int, limit: Int, d: Int) {
  require d > 0, 0 <= multiple <= limit, multiple % d == 0
  claim limit % d <= limit - multiple

  prove multiple == multiple / d * d and limit == limit / d * d + limit % d
  prove multiple / d <= limit / d
}
