// Algebra about the lengths of vectors, with no square roots or division. Only proofs use it.

// Whether the vector x / scale, y / scale is shorter than half the square root of `bound`.
pub spec fn is_short(x: Int, y: Int, scale: Int, bound: Int) -> Bool {
  opaque
  scale > 0 and 4 * (x * x + y * y) < bound * scale * scale
}

pub proof fn short_if_scaled(x: Int, y: Int, scale: Int, bound: Int, factor: Int) {
  require factor > 0, scale > 0
  claim is_short(factor * x, factor * y, factor * scale, bound) == is_short(x, y, scale, bound)
}

pub proof fn zero_is_short(x: Int, scale: Int, other_scale: Int, bound: Int) {
  require is_short(x, 0, scale, bound), other_scale > 0
  claim is_short(0, 0, other_scale, bound)
}

// A disc is convex.
pub proof fn short_if_mixed(
  m: Int,
  a: Int,
  b: Int,
  s: Int,
  n: Int,
  c: Int,
  d: Int,
  t: Int,
  bound: Int,
) {
  require is_short(a, b, s, bound), is_short(c, d, t, bound), m >= 0, n >= 0, m + n > 0
  claim is_short(m * a + n * c, m * b + n * d, m * s + n * t, bound)

  if m > 0 and n > 0 {
    short_if_added(m * a, m * b, m * s, n * c, n * d, n * t, bound)
  }
}

proof fn short_if_added(a: Int, b: Int, s: Int, c: Int, d: Int, t: Int, bound: Int) {
  require is_short(a, b, s, bound), is_short(c, d, t, bound)
  claim is_short(a + c, b + d, s + t, bound)

  scaling_keeps_order(4 * (a * a + b * b), bound * s * s, t * t)
  is_square(a * t - c * s)
  is_square(b * t - d * s)
  scaling_keeps_order(4 * (a * c + b * d), bound * s * t, s * t)
}

// Like `is_short`, but it may be exactly that long.
pub spec fn is_in_reach(x: Int, y: Int, scale: Int, bound: Int) -> Bool {
  opaque
  scale > 0 and 4 * (x * x + y * y) <= bound * scale * scale
}

pub proof fn in_reach_if_scaled(x: Int, y: Int, scale: Int, bound: Int, factor: Int) {
  require factor > 0, is_in_reach(x, y, scale, bound)
  claim is_in_reach(factor * x, factor * y, factor * scale, bound)
}

// A disc is convex with its border too.
pub proof fn in_reach_if_added(a: Int, b: Int, s: Int, c: Int, d: Int, t: Int, bound: Int) {
  require is_in_reach(a, b, s, bound), is_in_reach(c, d, t, bound)
  claim is_in_reach(a + c, b + d, s + t, bound)

  scaling_keeps_order(4 * (a * a + b * b), bound * s * s, t * t)
  scaling_keeps_order(4 * (c * c + d * d), bound * t * t, s * s)
  is_square(a * t - c * s)
  is_square(b * t - d * s)
  scaling_keeps_order(4 * (a * c + b * d), bound * s * t, s * t)
}

// The gap straight across from a line to x, y, scaled by the line's squared length.
pub proof fn in_reach_across(dx: Int, dy: Int, x: Int, y: Int, bound: Int) {
  spec (length, along, offset) = (dx * dx + dy * dy, dx * x + dy * y, dx * y - dy * x)

  require length > 0, 4 * offset * offset <= bound * length

  claim is_in_reach(length * x - dx * along, length * y - dy * along, length, bound)
}

pub proof fn is_square(n: Int) {
  claim n * n >= 0
  claim (n * n == 0) == (n == 0)
}

// A weight for x, y that's so great that mixing in p / 2, q / 2 hardly moves it.
pub spec fn outweighing(x: Int, y: Int, p: Int, q: Int) -> Int {
  claim result > 0

  8 * max(x * p + y * q, 0) + 4 * (p * p + q * q) + 1
}

// A disc with no border has some room around each of its points.
pub proof fn short_if_nudged(x: Int, y: Int, scale: Int, bound: Int, p: Int, q: Int, weight: Int) {
  require is_short(x, y, scale, bound), bound >= 0, weight == outweighing(x, y, p, q)
  claim is_short(weight * x + p, weight * y + q, weight * scale + 2, bound)
}

// Whether `part` is between 0 and `whole`, and isn't `whole` unless that's 0.
pub spec fn falls_short(part: Int, whole: Int) -> Bool {
  0 <= part < whole or whole < part <= 0 or (part == 0 and whole == 0)
}

pub proof fn square_grows(part: Int, whole: Int) {
  require 0 <= part <= whole or whole <= part <= 0
  claim part * part <= whole * whole
  claim part == whole or part * part < whole * whole
}

pub proof fn short_if_closer(x: Int, y: Int, p: Int, q: Int, scale: Int, bound: Int) {
  require falls_short(x, p), falls_short(y, q), scale > 0, bound > 0
  require 4 * (p * p + q * q) <= bound * scale * scale
  claim is_short(x, y, scale, bound)
}

// A point that's behind the start of a line is closest to that start.
pub proof fn short_if_behind(dx: Int, dy: Int, x: Int, y: Int, along: Int, scale: Int, bound: Int) {
  require dx * x + dy * y <= 0, along >= 0, is_short(x - dx * along, y - dy * along, scale, bound)
  claim is_short(x, y, scale, bound)
}

// No point of a line is closer than the one that's straight across.
pub proof fn short_across(dx: Int, dy: Int, x: Int, y: Int, along: Int, scale: Int, bound: Int) {
  spec length = dx * dx + dy * dy
  spec is_near_point = is_short(x - dx * along, y - dy * along, scale, bound)
  spec is_near_line = is_short(dx * y - dy * x, 0, scale, bound * length)

  require length > 0

  claim if is_near_point { is_near_line }
  claim if is_near_line and dx * x + dy * y == length * along { is_near_point }

  is_square(dx * x + dy * y - length * along)
}

pub proof fn has_sign(a: Int, b: Int) {
  claim (a * b > 0) == ((a > 0 and b > 0) or (a < 0 and b < 0))
  claim (a * b == 0) == (a == 0 or b == 0)
}
