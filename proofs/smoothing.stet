// Halving two numbers before adding them leaves no way to overflow.

part of smoothing

proof fn halves_add_up(a: F64, b: F64) {
  claim if a.is_finite() and b.is_finite() { (a * 0.5 + b * 0.5).is_finite() }

  most = F64.max_value()
  if a.is_finite() and b.is_finite() {
    prove -most <= a <= most and -most <= b <= most
    prove -most * 0.5 <= a * 0.5 <= most * 0.5
    prove -most * 0.5 <= b * 0.5 <= most * 0.5
    prove -most * 0.5 + -most * 0.5 <= a * 0.5 + -most * 0.5 <= a * 0.5 + b * 0.5
    prove a * 0.5 + b * 0.5 <= a * 0.5 + most * 0.5 <= most * 0.5 + most * 0.5
  }
}
