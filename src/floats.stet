// Keeps the rounding of floats out of the figures that are shown.
import printf

pub type NonNegative = F64 where it.is_finite() and it >= 0.0, "must be zero or more"

// The significant digits that a report shows. The forecast decides by as many, so that it agrees
// with its own figures.
pub const shown_digits = 10

// The significant digits that any float holds.
pub const held_digits = 15

pub fn to_digits(amount: F64, digits: Size) -> F64 {
  printf.format_double(amount, 'g', digits).to_float() else F64.infinity()
}

// Subtracts the decimals that two numbers are written as. If they're close, subtracting the floats
// would bring their rounding up into the digits that are shown.
pub fn difference(high: NonNegative, low: NonNegative) -> NonNegative {
  require low <= high

  if high >= 2.0 * low { return high - low }
  (high_digits, high_exponent) = high.decimal_digits() else panic("it's finite")
  (low_digits, low_exponent) = low.decimal_digits() else panic("it's finite")
  exponent = min(high_exponent, low_exponent)
  F64.from_decimal(
    high_digits * 10.pow(high_exponent - exponent) - low_digits * 10.pow(low_exponent - exponent),
    exponent,
  )
}
