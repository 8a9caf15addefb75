part of verdict

proof fn products_rise(a: F64, b: F64, c: F64) {
  claim if 0.0 < a <= b <= 2.0 and 0.0 < c <= 1.0 { c * a <= c * b }
}
