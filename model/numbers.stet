// Small helpers for floats.

// Unlike min and max, these are one instruction each, since they don't look out for a NaN.
pub inline fn lesser(a: F32, b: F32) -> F32 {
  if a < b { a } else { b }
}

pub inline fn greater(a: F32, b: F32) -> F32 {
  if a > b { a } else { b }
}

// Rounds to the nearest millisecond.
pub fn whole_ms(ms: F64) -> Int {
  claim if ms.abs() <= 1e7 {
    (F64(result) - ms).abs() <= 0.501 and result.abs() <= 20_000_000
  }

  ms.round().to_int() else panic("a pulse's period is finite")
}
